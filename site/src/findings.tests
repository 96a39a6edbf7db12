import test_tabs { BrowserTab, css, open_tab }
import ./logbook { Check }
import ./parts { Cell }
import ./paths { Link }
import ./reading_back { checklist, links_drawn, next_test, stamps, verdict }
import ./sample
import ./steps { repair_part, store_sheet }

with test_tabs

test "the links that both doors share are listed first" {
  tab = open_tab("/")
  expect verdict(tab) == "4 links are in doubt after 2 failures."
  expect tab.texts(css(".lead")) == [
    "7 First floor → 10 Floor relay",
    "10 Floor relay → 11 Door relay",
    "11 Door relay → 18 East fire door",
    "11 Door relay → 19 West fire door",
  ]
  expect tab.texts(css("#findings small"))
    == ["explains 2 of 2", "explains 2 of 2", "explains 1 of 2", "explains 1 of 2"]
}

test "following two suggestions narrows the fault to one link" {
  tab = open_tab("/")
  expect next_test(tab)
    .starts_with("Trip Stair head (5), and watch East fire door (18) and West fire door (19).")
  expect tab.texts(css(".part:has(.next-flag) .name")) == ["Stair head"]
  tab.click(css("#next button"))
  tab.click("East fire door (18) worked")
  tab.click("West fire door (19) worked")
  expect links_drawn(tab, "hatching") == ["10-11", "7-10"]

  expect next_test(tab).starts_with("Trip Corridor (3), and watch Smoke fan (17).")
  tab.click(css("#next button"))
  tab.click("Smoke fan (17) worked")
  expect links_drawn(tab, "hatching") == ["10-11"]
  expect verdict(tab) == "One link is left. Check it, and the part at each end."
  expect next_test(tab).starts_with("Carry on with the inspection. Trip Kitchen (1)")
}

test "the reading room isn't offered as narrowing when it's bound to fail as the corridor did" {
  tab = open_tab("/")
  tab.click("Smoke fan (17) failed")
  tab.click("Test Stair head (5)")
  tab.click("East fire door (18) worked")
  tab.click("West fire door (19) worked")
  expect links_drawn(tab, "hatching") == ["10-11", "10-17", "7-10"]
  expect next_test(tab).starts_with("No test that's left can tell the hatched links apart")
}

test "marking the failed doors as worked clears the hatching" {
  tab = open_tab("/")
  tab.click("East fire door (18) worked")
  tab.click("West fire door (19) worked")
  expect links_drawn(tab, "hatching").is_empty() and tab.count(css(".lead")) == 0
  expect verdict(tab) == "No current result is a failure, so nothing is hatched."
}

test "two separate faults aren't passed off as one" {
  tab = open_tab("/")
  tab.click("Lobby bell (15) failed")
  expect tab.texts(css(".verdict")) == [
    "5 links are in doubt, but no one break explains every failure.",
    "Look for more than one fault.",
  ]
}

test "if the doors fail by both of its feeds, the door relay itself is named" {
  tab = open_tab("/")
  tab.click("Test Stair head (5)")
  tab.click("East fire door (18) failed")
  tab.click("West fire door (19) failed")
  expect tab.is_visible("One dead part would. Check Door relay (11) first.")
}

test "a part that has passed a signal on isn't named as dead" {
  tab = open_tab("/")
  tab.click("Test Stair head (5)")
  tab.click("East fire door (18) failed")
  expect tab.texts(css(".verdict"))[1] == "One dead part would. Check Door relay (11) first."
  tab.click("West fire door (19) worked")
  expect tab.texts(css(".verdict"))[1] == "Look for more than one fault."
}

test "a failure on a proved route is pointed out, and doesn't just vanish" {
  tab = open_tab("/")
  tab.click("Test Reading room (4)")
  tab.click("East fire door (18) worked")
  tab.click("West fire door (19) worked")
  expect verdict(tab) == "No broken link fits these results."
  cautions = tab.texts(css(".caution"))
  expect cautions.size == 2
    and cautions[0].starts_with("East fire door (18) failed for Corridor (3)")
}

// The stair head rang a bell, but didn't start the stair fan by either of its relays. A second
// detector on the stairwell hasn't been tried.
fn stair_fan_failed() -> BrowserTab {
  var drawn = sample.library()
  drawn.clear_results()
  expect drawn.add_part(:detector, "Stair foot", Cell { column: 0, row: 5 }) == 21
  expect drawn.connect(Link { from: 21, to: 8 }) is none
  drawn.mark(Check { detector: 5, equipment: 15 }, :worked)
  drawn.mark(Check { detector: 5, equipment: 20 }, :failed)
  tab = open_tab("/")
  store_sheet(tab, drawn)
  tab
}

test "a test that needs the same two branches as a failure isn't offered as narrowing" {
  expect next_test(stair_fan_failed())
    .starts_with("No test that's left can tell the hatched links apart")
}

test "a success over the same two branches contradicts a failure" {
  tab = stair_fan_failed()
  tab.click("Test Stair foot (21)")
  tab.click("Stair fan (20) worked")
  expect tab.texts(css(".verdict")) == ["No broken link fits these results."]
  expect tab.has_text(css(".caution"), "Stair fan (20) failed for Stair head (5)")

  // Neither branch has been proved.
  expect links_drawn(tab, "hatching") == ["12-14", "13-14", "8-12", "8-13"]
}

test "a zone's repair sets aside its successes too, and they're retested first" {
  set_time_limit(2m)
  tab = open_tab("/")
  for step in ["Test Stair head (5)", "Lobby bell (15) worked", "East fire door (18) worked"] {
    tab.click(step)
  }

  repair_part(tab, 7)
  expect stamps(tab) == "worked untested untested worked untested untested"
  expect links_drawn(tab, "proved") == ["11-18", "5-8", "8-11", "8-9", "9-15"]
  expect next_test(tab)
    == "Retest after the repair. Trip Corridor (3), and watch Lobby bell (15), "
      + "Landing bell (16), East fire door (18) and West fire door (19)."
  tab.click(css("#next button"))
  expect checklist(tab).map(row => row.ends_with("retest")) == [true, true, false, true, true]
  tab.set_printing(true)
  expect stamps(tab) == "worked retest untested retest retest untested"
}

test "another detector's success on a mended link contradicts nothing" {
  tab = open_tab("/")
  repair_part(tab, 10)
  for step in [
    "Test Reading room (4)",
    "East fire door (18) worked",
    "West fire door (19) worked",
  ] {
    tab.click(step)
  }

  expect verdict(tab) == "No current result is a failure, so nothing is hatched."
  expect tab.texts(css(".caution"))
    == ["2 results need a retest after a repair, and won't count until then."]
}
