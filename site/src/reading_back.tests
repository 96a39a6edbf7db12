// Reads the drawing back, for the page tests.
import test_tabs { BrowserTab, css }

// The links that are drawn with this class, written as "7-10" and sorted as text.
pub fn links_drawn(tab: BrowserTab, look: Str) -> List<Text> {
  var found = List<Text>()
  for place in 1..=tab.count(css(".wire")) {
    wire = ".wire:nth-child({place})"
    if tab.count(css("{wire} .{look}")) == 0 { continue }
    found.push(tab.attribute(css(wire), "data-link") else panic("every wire names its link"))
  }

  found.sorted()
}
