// Removing a part on the page, and the question first if it has results of its own.
import test_tabs { BrowserTab, css, open_tab }
import ./buildings
import ./logbook { Check }
import ./reading_back { kept, question, stamps }
import ./sample
import ./steps { opened, part, remove_part, store_sheet }

with test_tabs

test "Backspace asks before it takes a detector's failures, and going ahead is one step" {
  set_time_limit(2m)
  tab = open_tab("/")
  for step in ["Test Stair head (5)", "East fire door (18) worked", "Edit", part(3)] {
    tab.click(step)
  }

  before = kept(tab)
  tab.press("backspace")
  expect kept(tab) == before
  expect question(tab) == "Corridor (3) will go, with its 4 results, including 2 failures."
  expect tab.is_focused("Cancel")
  tab.press(each("escape", "enter"))
  expect question(tab) is none and kept(tab) == before

  tab.press("delete")
  tab.click("Go ahead")
  expect question(tab) is none and not kept(tab).parts.has(3)
  expect stamps(tab) == "untested untested untested worked untested untested"
  tab.press("ctrl+z")
  expect kept(tab) == before and stamps(tab) == "worked worked untested failed failed untested"
  tab.click("Undo")
  expect kept(tab) == sample.library() and tab.is_disabled("Undo")
}

test "a stale failure counts, and a mark in another tab calls off the removal" {
  set_time_limit(2m)
  tab = open_tab("/")
  tab.click("Edit")
  for number in [1, 17, 10] {
    remove_part(tab, number)
    expect question(tab) is none and not kept(tab).parts.has(number)
  }

  expect stamps(tab) == "worked worked stale stale untested"
  remove_part(tab, 18)
  expect question(tab) == "East fire door (18) will go, with its 1 result, including 1 failure."
  second = open_tab("/")
  for step in ["Test Stair head (5)", "East fire door (18) worked"] { second.click(step) }
  theirs = kept(second)
  tab.click("Go ahead")
  expect question(tab) is none and kept(tab) == theirs
  expect theirs.log.observations.count((check, _) => check.equipment == 18) == 2
  expect tab.has_text(css(".toasts"), "Another tab has changed the sheet")
}

test "the untouched example asks too, and cancelling leaves nothing to undo" {
  tab = open_tab("/")
  tab.click("Edit")
  remove_part(tab, 15)
  expect question(tab) == "Lobby bell (15) will go, with its 1 result, including 0 failures."
  tab.click("Cancel")
  expect question(tab) is none and kept(tab) == sample.library() and tab.is_disabled("Undo")
}

test "a result that this tab hasn't heard of is asked about, or else calls off the removal" {
  tab = open_tab("/")
  tab.click("Edit")
  tab.click(part(17))
  var theirs = sample.library()
  theirs.mark(Check { detector: 3, equipment: 17 }, :failed)
  store_sheet(tab, theirs, is_heard: false)
  tab.click("Remove part")
  expect question(tab) == "Smoke fan (17) will go, with its 1 result, including 1 failure."
  theirs.mark(Check { detector: 4, equipment: 17 }, :failed)
  store_sheet(tab, theirs, is_heard: false)
  tab.click("Go ahead")
  expect kept(tab) == theirs and tab.has_text(css(".toasts"), "Another tab has changed the sheet")
}

test "for every part, the question counts just what going ahead takes, STALE and RETEST included" {
  set_time_limit(3m)
  var drawn = buildings.repaired(3)
  drawn.disconnect(drawn.wiring.links[0])
  readings = drawn.log.observations.keys().map(check => drawn.reading(check))
  expect readings.has(:stale) and readings.has(:retest)
  tab = opened(drawn)
  tab.click("Edit")
  for number, _ in drawn.parts {
    remove_part(tab, number)
    asked = question(tab)
    if asked is not none { tab.click("Go ahead") }
    left = kept(tab)
    lost = drawn.log.observations.keys().filter(check => not left.log.observations.has(check))
    failures = lost.count(check => drawn.log.observations[check].outcome is :failed)
    counts = "{lost.size.with_noun("result", "results")}, "
      + "including {failures.with_noun("failure", "failures")}"
    expect not left.parts.has(number)
    expect asked
      == if lost.is_empty() {
        none
      } else {
        some("{drawn.label(number)} will go, with its {counts}.")
      }

    tab.click("Undo")
  }
}

test "a renaming in another tab leaves the question as it was, and calls off the removal" {
  set_time_limit(2m)
  tab = open_tab("/")
  tab.click("Edit")
  remove_part(tab, 3)
  second = open_tab("/")
  for step in ["Edit", part(3)] { second.click(step) }
  second.type("Name", "Hall")
  expect test_tabs.becomes_true(5s, () => tab.texts(css(".part.selected .name")) == ["Hall"])
  expect question(tab) == "Corridor (3) will go, with its 4 results, including 2 failures."
  tab.click("Go ahead")
  expect question(tab) is none and kept(tab).parts.has(3)
  expect tab.is_visible("Another tab has changed the sheet. Check it, and try again.")
  tab.click("Remove part")
  expect question(tab) == "Hall (3) will go, with its 4 results, including 2 failures."
}

test "so does a renaming that this tab hasn't heard of, which is a change to the drawing" {
  tab = open_tab("/")
  tab.click("Edit")
  remove_part(tab, 3)
  var theirs = sample.library()
  theirs.rename(3, "Hall")
  store_sheet(tab, theirs, is_heard: false)
  tab.click("Go ahead")
  expect question(tab) is none and kept(tab) == theirs
  expect tab.is_visible("Another tab has changed the drawing. Check it, and try again.")
  expect not tab.has_text(css(".toasts"), "Another tab has changed the sheet")
}
