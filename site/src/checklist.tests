import test_tabs { css, open_tab }
import ./buildings
import ./reading_back { checklist, links_drawn, links_traced, progress, stamps }
import ./steps { opened, part, repair_part }

with test_tabs

test "the corridor's test is on show, and the fan that nobody watched is untested" {
  tab = open_tab("/")
  expect checklist(tab) == [
    "15 Lobby bell: worked",
    "16 Landing bell: worked",
    "17 Smoke fan: untested",
    "18 East fire door: failed",
    "19 West fire door: failed",
  ]
  expect stamps(tab) == "worked worked untested failed failed untested"
  expect tab.texts(css(".part:has(.operated) .name")) == ["Lobby bell", "Landing bell"]
}

test "choosing a detector traces just what it operates, with none of another's results" {
  tab = open_tab("/")
  tab.click(part(2))
  expect links_traced(tab) == ["2-6", "6-9", "9-15", "9-16"]
  expect tab.texts(css(".traced .balloon")) == ["2", "6", "9", "15", "16"]
  expect checklist(tab) == ["15 Lobby bell: untested", "16 Landing bell: untested"]
  expect stamps(tab) == "untested untested untested failed failed untested"
}

test "a success from another detector takes the hatching off the link that it proves" {
  tab = open_tab("/")
  tab.click("Test Stair head (5)")
  tab.click(css("[data-part='18'] .tick-box.worked"))
  expect links_drawn(tab, "hatching") == ["10-11", "11-19", "7-10"]
}

test "the boxes on the drawing and the buttons in the list mark and show the same result" {
  tab = open_tab("/")
  for outcome in ["failed", "worked"] {
    tab.click(css("[data-part='17'] .tick-box.{outcome}"))
    expect checklist(tab)[2] == "17 Smoke fan: {outcome}"
    expect tab.name_of(css("#checklist li:nth-child(3) [aria-pressed=true]"))
      == "Smoke fan (17) {outcome}"
    expect tab.count(css("[data-part='17'] .ticked")) == 1
    expect tab.count(css("[data-part='17'] .ticked.{outcome}")) == 1
  }
}

test "the stair fan's success proves neither its duty relay nor its standby" {
  tab = open_tab("/")
  tab.click("Test Stair head (5)")
  tab.click("Stair fan (20) worked")
  expect links_drawn(tab, "proved") == ["14-20", "3-7", "5-8", "7-9", "9-15", "9-16"]
}

test "a result that's rubbed out is untested again" {
  tab = open_tab("/")
  tab.click("East fire door (18) wasn't observed")
  expect stamps(tab) == "worked worked untested untested failed untested"
  expect links_drawn(tab, "hatching") == ["10-11", "11-19", "7-10"]
}

test "rubbing out a result keeps what that door did for another detector" {
  tab = open_tab("/")
  tab.click("Test Stair head (5)")
  tab.click("East fire door (18) worked")
  tab.click("East fire door (18) wasn't observed")
  expect checklist(tab)[2] == "18 East fire door: untested"
  expect links_drawn(tab, "hatching") == ["10-11", "11-18", "11-19", "7-10"]
  tab.click("Test Corridor (3)")
  expect checklist(tab)[3] == "18 East fire door: failed"
}

test "marking twice is one step to undo and to redo" {
  tab = open_tab("/")
  tab.double_click("Smoke fan (17) failed")
  tab.click("Undo")
  expect tab.is_disabled("Undo") and checklist(tab)[2] == "17 Smoke fan: untested"
  tab.click("Redo")
  expect checklist(tab)[2] == "17 Smoke fan: failed"
}

test "each detector's button shows whether it's done, has a failure or has more to do" {
  set_time_limit(2m)
  shown = progress(opened(buildings.long_round()))
  expect shown[..2] == ["Done", "Has a failure"] and shown.count(it => it == "More to do") == 14
}

test "a retest is more to do, and a detector that's been cut off shows nothing" {
  set_time_limit(2m)
  tab = open_tab("/")
  tab.click("Smoke fan (17) worked")
  repair_part(tab, 11)
  expect progress(tab)[2] == "More to do"
  for step in ["Edit", part(11), "Unlink Floor relay (10)", "Test"] { tab.click(step) }
  expect progress(tab)[2] == "Done"
  for step in ["Edit", part(3), "Unlink First floor (7)", "Test"] { tab.click(step) }
  expect progress(tab)[2] == ""
}
