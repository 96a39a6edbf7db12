import test_tabs { BrowserTab, css, open_tab }
import ./logbook { Check }
import ./reading_back { kept, part, question }

with test_tabs

fn chosen_in(tab: BrowserTab) -> Text {
  tab.texts(css(".detectors [aria-pressed=true] .part-name")).join("")
}

test "each tab keeps its own detector through a reload, until that detector goes" {
  set_time_limit(2m)
  first = open_tab("/")
  first.click("Test Stair head (5)")
  first.reload()
  expect chosen_in(first) == "5 Stair head" and first.is_disabled("Undo")
  first.click("East fire door (18) worked")
  expect kept(first).reading(Check { detector: 5, equipment: 18 }) == :worked
  expect kept(first).reading(Check { detector: 3, equipment: 18 }) == :failed

  second = open_tab("/")
  second.click("Test Lobby (2)")
  for tab in [first, second] { tab.reload() }
  expect (chosen_in(first), chosen_in(second)) == ("5 Stair head", "2 Lobby")

  for step in ["Edit", part(5), "Remove part", "Go ahead"] { first.click(step) }
  first.reload()
  expect chosen_in(first) == "1 Kitchen"
}

test "choosing a detector leaves the example untouched" {
  tab = open_tab("/")
  tab.click("Test Kitchen (1)")
  tab.reload()
  expect chosen_in(tab) == "1 Kitchen"
  for step in ["Sheet", "Start a blank sheet"] { tab.click(step) }
  expect question(tab) is none and kept(tab).parts.is_empty()
}
