import test_tabs { BrowserTab, css, open_tab }
import ./reading_back { stamps }

with test_tabs

fn note_on(tab: BrowserTab, from: Int, to: Int) -> Text {
  tab.press_in("Link from {from} to {to}", "enter")
  tab.texts(css(".note p"))[0]
}

test "each link gives its evidence" {
  tab = open_tab("/")
  tab.click("Test Stair head (5)")
  tab.click("Stair fan (20) worked")
  expect note_on(tab, 11, 19)
    == "11 → 19 Suspect. "
      + "West fire door (19) failed for Corridor (3), and no success has proved this link."
  expect note_on(tab, 9, 16)
    == "9 → 16 Proved. "
      + "Landing bell (16) worked for Corridor (3), and the signal had no other route."
  expect note_on(tab, 8, 12)
    == "8 → 12 Not proved. "
      + "Stair fan (20) worked for Stair head (5), but the signal had another route."
  expect note_on(tab, 1, 6) == "1 → 6 Not proved. No current result has come this way."
}

test "a lead picks out its link, which can be removed and brought back" {
  tab = open_tab("/")
  tab.click("Edit")
  tab.click(css("#findings li:nth-child(3) .lead"))
  expect tab.attribute(css(".wire.selected"), "data-link") == "11-18"
  tab.click("Remove link")
  expect stamps(tab) == "worked worked untested stale failed untested"
  tab.click("Undo")
  expect stamps(tab) == "worked worked untested failed failed untested"
}
