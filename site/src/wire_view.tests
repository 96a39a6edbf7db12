import test_tabs { BrowserTab, css, open_tab }
import ./buildings
import ./steps { store_sheet }

with test_tabs

// Presses Tab until it comes to a link. Returns false if it never does.
fn tab_to_link(tab: BrowserTab) -> Bool {
  tab.focus("Help")
  for _ in 0..40 {
    tab.press("tab")
    if tab.count(css(".wire:focus")) == 1 { return true }
  }

  false
}

test "a link's evidence can be read without a pointer" {
  tab = open_tab("/")
  expect tab_to_link(tab)
  tab.press(each("enter", "space"))
  expect tab.texts(css(".note p")) == ["1 → 6 Not proved. No current result has come this way."]
}

test "the keys go round every link that a pointer can select, in any building" {
  set_time_limit(2m)
  drawn = buildings.inspected(each(2, 3))
  (mode, key) = each(("Test", "down"), ("Edit", "left"))
  tab = open_tab("/")
  store_sheet(tab, drawn)
  tab.click(mode)
  expect tab_to_link(tab)
  var reached = Set<Text?>()
  for _ in drawn.wiring.links {
    tab.press(key)
    reached.add(tab.attribute(css(".wire.selected:focus"), "data-link"))
  }

  expect reached == Set.of(drawn.wiring.links.map(link => some("{link.from}-{link.to}")))

  // However many there are, one press gets past them.
  tab.press("tab")
  expect tab.count(css(".part :focus")) == 1
}
