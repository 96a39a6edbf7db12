import test_tabs { BrowserTab, css, open_tab }
import ./buildings
import ./reading_back { stamps }
import ./steps { store_sheet }

with test_tabs

fn note_on(tab: BrowserTab, from: Int, to: Int) -> Text {
  tab.press_in("Link from {from} to {to}", "enter")
  tab.texts(css(".note p"))[0]
}

test "each link gives its evidence" {
  tab = open_tab("/")
  tab.click("Test Stair head (5)")
  tab.click("Stair fan (20) worked")
  expect note_on(tab, 11, 19)
    == "11 → 19 Suspect. "
      + "West fire door (19) failed for Corridor (3), and no success has proved this link."
  expect note_on(tab, 9, 16)
    == "9 → 16 Proved. "
      + "Landing bell (16) worked for Corridor (3), and the signal had no other route."
  expect note_on(tab, 8, 12)
    == "8 → 12 Not proved. "
      + "Stair fan (20) worked for Stair head (5), but the signal had another route."
  expect note_on(tab, 1, 6) == "1 → 6 Not proved. No current result has come this way."
}

test "a lead picks out its link, which can be removed and brought back" {
  tab = open_tab("/")
  tab.click("Edit")
  tab.click(css("#findings li:nth-child(3) .lead"))
  expect tab.attribute(css(".wire.selected"), "data-link") == "11-18"
  tab.click("Remove link")
  expect stamps(tab) == "worked worked untested stale failed untested"
  tab.click("Undo")
  expect stamps(tab) == "worked worked untested failed failed untested"
}

test "a click on a wire selects it" {
  tab = open_tab("/")
  tab.point_at(css("[data-link='11-19'] .reach"), 10.0, 8.0)
  tab.pointer_down()
  tab.pointer_up()
  expect tab.attribute(css(".wire.selected"), "data-link") == "11-19"
}

// Presses Tab until it comes to a link. Returns false if it never does.
fn tab_to_link(tab: BrowserTab) -> Bool {
  tab.focus("Help")
  for _ in 0..40 {
    tab.press("tab")
    if tab.count(css(".wire:focus")) == 1 { return true }
  }

  false
}

test "a link's evidence can be read without a pointer" {
  tab = open_tab("/")
  expect tab_to_link(tab)
  tab.press(each("enter", "space"))
  expect tab.texts(css(".note p")) == ["1 → 6 Not proved. No current result has come this way."]
}

test "the keys go round every link that a pointer can select, in any building" {
  set_time_limit(2m)
  drawn = buildings.inspected(each(2, 3))
  (mode, key) = each(("Test", "down"), ("Edit", "left"))
  tab = open_tab("/")
  store_sheet(tab, drawn)
  tab.click(mode)
  expect tab_to_link(tab)
  var reached = Set<Text?>()
  for _ in drawn.wiring.links {
    tab.press(key)
    reached.add(tab.attribute(css(".wire.selected:focus"), "data-link"))
  }

  expect reached == Set.of(drawn.wiring.links.map(link => some("{link.from}-{link.to}")))

  // However many there are, one press gets past them.
  tab.press("tab")
  expect tab.count(css(".part :focus")) == 1
}
