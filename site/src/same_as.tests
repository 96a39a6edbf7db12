import test_tabs { BrowserTab, css, open_tab }
import ./buildings
import ./logbook { Check }
import ./reading_back { checklist, kept, links_drawn, progress, same_as_listed }
import ./sample
import ./sheet { Sheet }
import ./steps { menu_item, opened, part, pick_from, remove_part, store_sheet }

with test_tabs

fn readings(tab: BrowserTab) -> Text {
  tab.texts(css("#checklist .reading")).join(" ").lower_ascii()
}

test "the reading room takes the corridor's four marks, in one step for Undo" {
  set_time_limit(2m)
  tab = open_tab("/")
  tab.click("Test Reading room (4)")
  expect same_as_listed(tab) == "3 Corridor · 4 marks"
  pick_from(tab, "Same as…", "3 Corridor · 4 marks")
  expect readings(tab) == "worked worked untested failed failed"
  expect tab.has_text(css(".toasts"), "Marked 2 as worked and 2 as failed.")
  expect tab.name_of(css(".detectors [aria-pressed=true]")) == "Test Reading room (4)"
  expect links_drawn(tab, "proved") == ["3-7", "4-7", "7-9", "9-15", "9-16"]
  expect links_drawn(tab, "hatching") == ["10-11", "11-18", "11-19", "7-10"]
  expect tab.texts(css("#findings small"))[0] == "explains 4 of 4"
  expect tab.is_disabled("Same as…")
  tab.click("Undo")
  expect readings(tab) == "untested untested untested untested untested"
  expect kept(tab) == sample.library() and tab.is_disabled("Undo")
  tab.click("Redo")
  expect readings(tab) == "worked worked untested failed failed"
}

test "a detector in another zone takes marks only for what's wired to it" {
  set_time_limit(2m)
  tab = open_tab("/")
  tab.click("Test Kitchen (1)")
  expect same_as_listed(tab) == "3 Corridor · 2 marks"
  pick_from(tab, "Same as…", "3 Corridor · 2 marks")
  expect checklist(tab) == ["15 Lobby bell: worked", "16 Landing bell: worked"]
  expect tab.has_text(css(".toasts"), "Marked 2 as worked and 0 as failed.")
  expect progress(tab)[0] == "Done"
  expect links_drawn(tab, "proved") == ["1-6", "3-7", "6-9", "7-9", "9-15", "9-16"]
  expect tab.texts(css("#matrix tbody td"))[..7].join(" ").lower_ascii()
    == "1 kitchen worked worked – – – –"
  tab.click("Test Lobby (2)")
  expect same_as_listed(tab) == "1 Kitchen · 2 marks; 3 Corridor · 2 marks"
}

test "what she has already marked stays, and so do the other detector's results" {
  tab = open_tab("/")
  for step in ["Test Stair head (5)", "East fire door (18) worked", "Landing bell (16) failed"] {
    tab.click(step)
  }

  expect same_as_listed(tab) == "3 Corridor · 2 marks"
  pick_from(tab, "Same as…", "3 Corridor · 2 marks")
  expect checklist(tab) == [
    "15 Lobby bell: worked",
    "16 Landing bell: failed",
    "18 East fire door: worked",
    "19 West fire door: failed",
    "20 Stair fan: untested",
  ]
  tab.click("Test Corridor (3)")
  expect readings(tab) == "worked worked untested failed failed"
}

test "the new marks outlast changes to the other detector, and its removal" {
  set_time_limit(2m)
  tab = open_tab("/")
  tab.click("Test Reading room (4)")
  pick_from(tab, "Same as…", "3 Corridor · 4 marks")
  for step in [
    "Test Corridor (3)",
    "Lobby bell (15) wasn't observed",
    "West fire door (19) worked",
  ] {
    tab.click(step)
  }

  expect same_as_listed(tab) == "4 Reading room · 1 mark"
  tab.click("Edit")
  remove_part(tab, 3)
  tab.click("Go ahead")
  tab.reload()
  expect not tab.is_visible("Test Corridor (3)")
  tab.click("Test Reading room (4)")
  expect readings(tab) == "worked worked untested failed failed"
}

test "the button is disabled until another detector would fill in a mark" {
  set_time_limit(2m)
  tab = open_tab("/")
  expect tab.is_disabled("Same as…")
  for step in ["Edit", "Add a detector", "Test", "Test Detector (21)"] { tab.click(step) }
  expect tab.is_disabled("Same as…")
  for step in ["Edit", part(21)] { tab.click(step) }
  pick_from(tab, "Link to…", "7 First floor")
  tab.click("Test")
  expect same_as_listed(tab) == "3 Corridor · 4 marks"
}

test "nothing is marked if another tab has just changed what the marks would be" {
  set_time_limit(2m)
  tab = open_tab("/")
  tab.click("Test Reading room (4)")
  var theirs = sample.library()

  // These make one mark fewer, one more, and one different.
  (detector, equipment) = each((4, 15), (3, 17), (3, 15))
  theirs.mark(Check { detector, equipment }, :failed)
  store_sheet(tab, theirs, is_heard: false)
  pick_from(tab, "Same as…", "3 Corridor · 4 marks")
  expect kept(tab) == theirs
  expect tab.has_text(css(".toasts"), "Another tab has changed the sheet")
  expect not tab.has_text(css(".toasts"), "Marked")
}

test "nor if another tab has just changed the drawing" {
  tab = open_tab("/")
  tab.click("Test Reading room (4)")
  var theirs = sample.library()
  theirs.rename(3, "Boiler room")
  store_sheet(tab, theirs, is_heard: false)
  pick_from(tab, "Same as…", "3 Corridor · 4 marks")
  expect kept(tab) == theirs
  expect tab.has_text(css(".toasts"), "Another tab has changed the drawing")
  expect not tab.has_text(css(".toasts"), "Marked")
}

test "two tabs that have the menu open for different detectors keep each other's marks" {
  set_time_limit(2m)
  (first, second) = (open_tab("/"), open_tab("/"))
  for step in ["Test Reading room (4)", "Same as…"] { first.click(step) }
  for step in ["Test Kitchen (1)", "Same as…"] { second.click(step) }
  first.click(menu_item("3 Corridor · 4 marks"))
  second.click(menu_item("3 Corridor · 2 marks"))
  expect kept(first).log.observations.size == 10
}

test "the menu closes if another tab removes the chosen detector, so no other takes its marks" {
  tab = open_tab("/")
  for step in ["Test Reading room (4)", "Same as…"] { tab.click(step) }
  expect tab.is_visible(css("[role=menu]"))
  var theirs = sample.library()
  theirs.remove_part(4)
  store_sheet(tab, theirs)
  expect not tab.is_visible(css("[role=menu]"))
}

// Thirty detectors feed one zone and one bell, which worked for the first 28 and failed for the
// next.
fn thirty_heads(name: Str) -> Sheet {
  var drawn = buildings.one_zone(List.filled_by(30, _ => "{name}"), :bell, ["Bell"])
  for detector in 1..=29 {
    drawn.mark(Check { detector, equipment: 32 }, if detector == 29 { :failed } else { :worked })
  }

  drawn
}

fn is_on_phone_screen(tab: BrowserTab, selector: Str) -> Bool {
  box = tab.bounding_box(css(selector))
  box.x >= 0.0 and box.y >= 0.0 and box.x + box.width <= 390.0 and box.y + box.height <= 844.0
}

test "a menu of 29 detectors fits a phone, and works by keyboard" {
  set_time_limit(3m)
  name: Text = each("Head", "W".repeat(60))
  tab = opened(thirty_heads(name))
  tab.resize(390, 844)
  for step in ["Test {name} (30)", "Same as…"] { tab.click(step) }
  expect tab.texts(css("[role=menuitem]")) == List.filled_by(29, i => "{i + 1} {name} · 1 mark")
  expect is_on_phone_screen(tab, "[role=menu]")
  expect not tab.overflows_horizontally(css("[role=menu]"))
  expect not tab.overflows_horizontally(css("html"))
  tab.press("escape")
  expect not tab.is_visible(css("[role=menu]")) and tab.is_focused("Same as…")
  expect readings(tab) == "untested" and tab.is_disabled("Undo")

  for key in ["enter", "end"] { tab.press(key) }
  expect is_on_phone_screen(tab, "[role=menuitem]:focus")
  tab.press("enter")
  expect readings(tab) == "failed" and tab.is_visible(css("#checklist:focus-within"))
}

test "the focus goes back to the button while it has more to offer" {
  tab = open_tab("/")
  for step in ["Test Kitchen (1)", "Lobby bell (15) failed", "Test Reading room (4)"] {
    tab.click(step)
  }

  tab.press_in("Same as…", "enter")
  tab.press("enter")
  expect readings(tab) == "failed untested untested untested untested"
  expect tab.is_focused("Same as…") and same_as_listed(tab) == "3 Corridor · 3 marks"
}

test "an open menu closes if another tab leaves it nothing to offer" {
  tab = open_tab("/")
  for step in ["Test Reading room (4)", "Same as…"] { tab.click(step) }
  var theirs = sample.library()
  theirs.clear_results()
  store_sheet(tab, theirs)
  expect tab.is_disabled("Same as…") and not tab.is_visible(css("[role=menu]"))
  expect tab.is_focused(css("#checklist"))
}

test "the button, the open menu and the notice aren't printed" {
  tab = open_tab("/")
  tab.click("Test Kitchen (1)")
  pick_from(tab, "Same as…", "3 Corridor · 2 marks")
  for step in ["Test Lobby (2)", "Same as…"] { tab.click(step) }
  shown: List<Text> = ["Same as…", css("[role=menu]"), "Marked 2 as worked and 0 as failed."]
  for target in shown { expect tab.is_visible(target) }
  tab.set_printing(true)
  for target in shown { expect not tab.is_visible(target) }
}
