import test_tabs { BrowserTab, css, open_tab }
import ./reading_back { kept, part, question, stamps }
import ./sample

with test_tabs

test "Backspace asks before it takes a detector's failures, and going ahead is one step" {
  set_time_limit(2m)
  tab = open_tab("/")
  for step in ["Test Stair head (5)", "East fire door (18) worked", "Edit", part(3)] {
    tab.click(step)
  }

  before = kept(tab)
  tab.press("backspace")
  expect kept(tab) == before
  expect question(tab) == "Corridor (3) will go, with its 4 results, including 2 failures."
  expect tab.is_focused("Cancel")
  tab.press(each("escape", "enter"))
  expect question(tab) is none and kept(tab) == before

  tab.press("delete")
  tab.click("Go ahead")
  expect question(tab) is none and not kept(tab).parts.has(3)
  expect stamps(tab) == "untested untested untested worked untested untested"
  tab.press("ctrl+z")
  expect kept(tab) == before and stamps(tab) == "worked worked untested failed failed untested"
  tab.click("Undo")
  expect kept(tab) == sample.library() and tab.is_disabled("Undo")
}
