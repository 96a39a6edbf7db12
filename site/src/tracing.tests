import random
import test_tabs { BrowserTab, css, open_tab }
import ./logbook { Check }
import ./reading_back { kept, question }
import ./steps { part, remove_part, run_command }

with test_tabs

fn chosen_in(tab: BrowserTab) -> Text {
  tab.texts(css(".detectors [aria-pressed=true] .part-name")).join("")
}

test "each tab keeps its own detector through a reload, until that detector goes" {
  set_time_limit(2m)
  first = open_tab("/")
  first.click("Test Stair head (5)")
  first.reload()
  expect chosen_in(first) == "5 Stair head" and first.is_disabled("Undo")
  first.click("East fire door (18) worked")
  expect kept(first).reading(Check { detector: 5, equipment: 18 }) == :worked
  expect kept(first).reading(Check { detector: 3, equipment: 18 }) == :failed

  second = open_tab("/")
  second.click("Test Lobby (2)")
  for tab in [first, second] { tab.reload() }
  expect (chosen_in(first), chosen_in(second)) == ("5 Stair head", "2 Lobby")

  first.click("Edit")
  remove_part(first, 5)
  first.click("Go ahead")
  first.reload()
  expect chosen_in(first) == "1 Kitchen"
}

test "choosing a detector leaves the example untouched" {
  tab = open_tab("/")
  tab.click("Test Kitchen (1)")
  tab.reload()
  expect chosen_in(tab) == "1 Kitchen"
  run_command(tab, "Start a blank sheet")
  expect question(tab) is none and kept(tab).parts.is_empty()
}

test "however two tabs choose, remove and restore detectors, a reload changes neither's choice" {
  set_time_limit(4m)
  tabs = [open_tab("/"), open_tab("/")]
  var rng = random.new(6)
  for step in 0..18 {
    (tab, other) = if rng.below(2) == 0 { (tabs[0], tabs[1]) } else { (tabs[1], tabs[0]) }
    (drawn, theirs) = (kept(tab), chosen_in(other))
    heads = drawn.with_role(:cause)
    number = heads[rng.below(heads.size)].number
    match step % 6 {
      0 => tab.click("Test {drawn.label(number)}")
      1 => tab.click(part(number))
      2 => tab.click(css("#next button"))
      3 => tab.press_in(drawn.label(number), "enter")
      4 => {
        tab.click("Edit")
        remove_part(tab, number)
        if question(tab) is not none { tab.click("Go ahead") }
        tab.click("Test")
      }
      else => {
        run_command(tab, "Start from the example")
        tab.click("Go ahead")
      }
    }

    if step % 6 < 4 { expect kept(tab) == drawn and chosen_in(other) == theirs }
    expect test_tabs.becomes_true(5s, () => other.count(css(".part")) == tab.count(css(".part")))
    before = tabs.map(chosen_in)
    for reloaded in tabs { reloaded.reload() }
    expect tabs.map(chosen_in) == before
  }
}

test "a detector can still be chosen while the browser's storage is full" {
  tab = open_tab("/")
  tab.set_storage_full(true)
  tab.click("Test Lobby (2)")
  expect chosen_in(tab) == "2 Lobby"
}

test "the first detector stands in for one that's removed, until that's undone" {
  tab = open_tab("/")
  for step in ["Test Stair head (5)", "Edit"] { tab.click(step) }
  remove_part(tab, 5)
  expect question(tab) is none and not kept(tab).parts.has(5)
  tab.click("Test")
  expect chosen_in(tab) == "1 Kitchen"
  tab.click("Undo")
  expect chosen_in(tab) == "5 Stair head"
}
