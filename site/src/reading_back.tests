// Reads back what the page shows and keeps, for the page tests. steps.tests has what she does.
import test_tabs { BrowserTab, css }
import ./sample
import ./saved
import ./sheet { Sheet }

// The sheet that a reload would open.
pub fn kept(tab: BrowserTab) -> Sheet {
  text = tab.stored(:unsent, "sheet") else return sample.library()
  saved.read(text) else panic("the page stored a sheet that it can't read")
}

// The links that are drawn with this class, written as "7-10" and sorted as text.
pub fn links_drawn(tab: BrowserTab, look: Str) -> List<Text> {
  links_among(tab, ".wire", " .{look}")
}

pub fn links_traced(tab: BrowserTab) -> List<Text> { links_among(tab, ".trace", "") }

fn links_among(tab: BrowserTab, siblings: Str, inside: Str) -> List<Text> {
  var found = List<Text>()
  for place in 1..=tab.count(css(siblings)) {
    wire = "{siblings}:nth-child({place})"
    if tab.count(css("{wire}{inside}")) == 0 { continue }
    found.push(tab.attribute(css(wire), "data-link") else panic("every wire names its link"))
  }

  found.sorted()
}

// What's stamped beside each piece of equipment, in the order of their numbers.
pub fn stamps(tab: BrowserTab) -> Text { tab.texts(css(".stamp")).join(" ").lower_ascii() }

pub fn checklist(tab: BrowserTab) -> List<Text> {
  readings = tab.texts(css("#checklist .reading"))
  names = tab.texts(css("#checklist .part-name"))
  List.filled_by(names.size, i => "{names[i]}: {readings[i].lower_ascii()}")
}

pub fn verdict(tab: BrowserTab) -> Text { tab.texts(css(".verdict"))[0] }
pub fn next_test(tab: BrowserTab) -> Text { tab.texts(css("#next p"))[0] }

// What she's told that she'll lose, if she's being asked about a sheet, a part or a repair.
pub fn question(tab: BrowserTab) -> Text? { tab.texts(css("#loss")).first() }

pub fn statuses(tab: BrowserTab) -> List<Text> {
  tab.texts(css("#repairs b")).map(status => status.upper_ascii())
}

// Each row of a table that has this many columns, with a bar between its cells.
pub fn table_rows(tab: BrowserTab, table: Str, width: Int) -> List<Text> {
  tab.texts(css("{table} tbody td")).chunks(width).map(cells => cells.join(" | ").lower_ascii())
}

// Each row of Table 3, as its date, subject, note and failures.
pub fn repairs_listed(tab: BrowserTab) -> List<List<Text>> {
  tab.texts(css("#repairs tbody td:nth-child(-n+4)")).chunks(4).map(cells => cells.list())
}

// What each detector's button shows, or "" if it shows nothing.
pub fn progress(tab: BrowserTab) -> List<Text> {
  List.filled_by(tab.count(css(".detectors button")), i => {
    badge = css(".detectors button:nth-child({i + 1}) .progress")
    if tab.is_visible(badge) { tab.name_of(badge) } else { "" }
  })
}

// The numbers of the equipment that says that it failed for another detector.
pub fn failed_elsewhere(tab: BrowserTab) -> List<Text> {
  tab.texts(css(".part:has(.elsewhere) .balloon"))
}

// What the "Same as…" menu lists, or none if its button is disabled. It's left closed.
pub fn same_as_listed(tab: BrowserTab) -> Text? {
  if tab.is_disabled("Same as…") { return none }
  tab.click("Same as…")
  listed = tab.texts(css("[role=menuitem]")).join("; ")
  tab.press("escape")
  listed
}
