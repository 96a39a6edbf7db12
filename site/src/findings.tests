import test_tabs { css, open_tab }
import ./reading_back { links_drawn, next_test, verdict }

with test_tabs

test "the links that both doors share are listed first" {
  tab = open_tab("/")
  expect verdict(tab) == "4 links are in doubt after 2 failures."
  expect tab.texts(css(".lead")) == [
    "7 First floor → 10 Floor relay",
    "10 Floor relay → 11 Door relay",
    "11 Door relay → 18 East fire door",
    "11 Door relay → 19 West fire door",
  ]
  expect tab.texts(css("#findings small"))
    == ["explains 2 of 2", "explains 2 of 2", "explains 1 of 2", "explains 1 of 2"]
}

test "following two suggestions narrows the fault to one link" {
  tab = open_tab("/")
  expect next_test(tab)
    .starts_with("Trip Stair head (5), and watch East fire door (18) and West fire door (19).")
  expect tab.texts(css(".part:has(.next-flag) .name")) == ["Stair head"]
  tab.click(css("#next button"))
  tab.click("East fire door (18) worked")
  tab.click("West fire door (19) worked")
  expect links_drawn(tab, "hatching") == ["10-11", "7-10"]

  expect next_test(tab).starts_with("Trip Corridor (3), and watch Smoke fan (17).")
  tab.click(css("#next button"))
  tab.click("Smoke fan (17) worked")
  expect links_drawn(tab, "hatching") == ["10-11"]
  expect verdict(tab) == "One link is left. Check it, and the part at each end."
  expect next_test(tab).starts_with("Carry on with the inspection. Trip Kitchen (1)")
}

test "the reading room isn't offered as narrowing when it's bound to fail as the corridor did" {
  tab = open_tab("/")
  tab.click("Smoke fan (17) failed")
  tab.click("Test Stair head (5)")
  tab.click("East fire door (18) worked")
  tab.click("West fire door (19) worked")
  expect links_drawn(tab, "hatching") == ["10-11", "10-17", "7-10"]
  expect next_test(tab).starts_with("No test that's left can tell the hatched links apart")
}

test "after the repair, a good test clears the hatching" {
  tab = open_tab("/")
  tab.click("East fire door (18) worked")
  tab.click("West fire door (19) worked")
  expect links_drawn(tab, "hatching").is_empty() and tab.count(css(".lead")) == 0
  expect verdict(tab) == "No current result is a failure, so nothing is hatched."
}

test "two separate faults aren't passed off as one" {
  tab = open_tab("/")
  tab.click("Lobby bell (15) failed")
  expect tab.texts(css(".verdict")) == [
    "5 links are in doubt, but no one break explains every failure.",
    "Look for more than one fault.",
  ]
}

test "if the doors fail by both of its feeds, the door relay itself is named" {
  tab = open_tab("/")
  tab.click("Test Stair head (5)")
  tab.click("East fire door (18) failed")
  tab.click("West fire door (19) failed")
  expect tab.is_visible("One dead part would. Check Door relay (11) first.")
}

test "a part that has passed a signal on isn't named as dead" {
  tab = open_tab("/")
  tab.click("Test Stair head (5)")
  tab.click("East fire door (18) failed")
  expect tab.texts(css(".verdict"))[1] == "One dead part would. Check Door relay (11) first."
  tab.click("West fire door (19) worked")
  expect tab.texts(css(".verdict"))[1] == "Look for more than one fault."
}

test "a failure on a proved route is pointed out, and doesn't just vanish" {
  tab = open_tab("/")
  tab.click("Test Reading room (4)")
  tab.click("East fire door (18) worked")
  tab.click("West fire door (19) worked")
  expect verdict(tab) == "No broken link fits these results."
  cautions = tab.texts(css(".caution"))
  expect cautions.size == 2
    and cautions[0].starts_with("East fire door (18) failed for Corridor (3)")
}
