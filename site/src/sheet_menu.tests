import json
import test_tabs { BrowserTab, css, open_tab }
import ./buildings
import ./logbook { Check }
import ./model { day }
import ./parts { Cell }
import ./reading_back { kept, links_drawn, next_test, question, stamps }
import ./steps { drop_file, opened, part, run_command, store_sheet }

with test_tabs

test "with the results cleared, all is untested and the widest test comes first" {
  tab = open_tab("/")
  run_command(tab, "Clear all results")
  expect stamps(tab) == "untested untested untested untested untested untested"
  expect links_drawn(tab, "unproved").size == 21

  // The corridor can prove 9 links. The stair head reaches 12, but 4 of them have a way round.
  expect next_test(tab).contains("Trip Corridor (3)")
}

test "a blank sheet says what to do, and can be undone" {
  tab = open_tab("/")
  run_command(tab, "Start a blank sheet")
  expect tab.count(css(".part")) == 0 and tab.has_text(css(".note"), "The sheet is blank.")
  tab.click("Add a detector")
  tab.click("Test")
  expect tab.is_visible("Detector isn't wired to any bell, door or fan.")
  tab.click("Undo")
  tab.click("Undo")
  expect links_drawn(tab, "hatching").size == 4
}

test "a file opens as it was saved, and a bad one changes nothing" {
  tab = open_tab("/")
  tab.click("Smoke fan (17) failed")
  run_command(tab, "Save to a file")
  tab.add_file("good.json", "application/json", tab.downloads()[0].body)
  tab.add_file("bad.json", "application/json", "[1, 2]".bytes)
  run_command(tab, "Start from the example")
  tab.click("Go ahead")
  run_command(tab, "Open a file…")
  tab.drop_files(css(".drop-zone"), ["bad.json"])
  expect tab.is_visible("That file isn't a sheet that this page can read.")
  expect stamps(tab) == "worked worked untested failed failed untested"
  tab.drop_files(css(".drop-zone"), ["good.json"])
  expect stamps(tab) == "worked worked failed failed failed untested"
}

test "a made-up building outlasts a reload, and a trip through a file" {
  drawn = buildings.inspected(each(1, 2))
  tab = open_tab("/")
  tab.add_file("made-up.json", "application/json", saved.write(drawn).bytes)
  run_command(tab, "Open a file…")
  tab.type(css("input[type=file]"), "made-up.json")
  tab.reload()
  run_command(tab, "Save to a file")
  expect saved.read(tab.downloads()[0].text()) == drawn
}

test "a blank sheet asks first, and she can cancel, or save and go ahead" {
  set_time_limit(2m)
  tab = open_tab("/")
  tab.click("Smoke fan (17) worked")
  run_command(tab, "Start a blank sheet")
  expect question(tab) == "Alder Street Library will go, with its 20 parts and 5 results."
  tab.press("escape")
  tab.reload()
  expect tab.count(css(".part")) == 20
  expect stamps(tab) == "worked worked worked failed failed untested"

  run_command(tab, "Start a blank sheet")
  tab.click("Save to a file")
  tab.click("Go ahead")
  expect tab.count(css(".part")) == 0

  drop_file(tab, tab.downloads()[0].text())
  expect question(tab) is none and tab.count(css(".part")) == 20
  expect stamps(tab) == "worked worked worked failed failed untested"
}

test "clearing the results counts the stale ones, and doesn't ask once there are none" {
  set_time_limit(2m)
  tab = open_tab("/")
  run_command(tab, "Start a blank sheet")
  expect question(tab) is none and tab.count(css(".part")) == 0
  tab.click("Undo")
  tab.click(part(10))
  tab.click("Unlink Door relay (11)")
  run_command(tab, "Clear all results")
  expect question(tab) == "Alder Street Library will lose its 4 results, of which 2 are stale."
  tab.click("Go ahead")
  expect stamps(tab) == "untested untested untested untested untested untested"
  run_command(tab, "Clear all results")
  expect question(tab) is none
  tab.click("Undo")
  expect stamps(tab) == "worked worked untested stale stale untested"
}

const discarding_items: List<Text> = [
  "Open a file…",
  "Clear all results",
  "Start a blank sheet",
  "Start from the example",
]

fn on_file() -> Sheet { buildings.inspected(1) }

fn choose(tab: BrowserTab, item: Str) {
  if item == "Open a file…" {
    drop_file(tab, saved.write(on_file()))
  } else {
    run_command(tab, item)
  }
}

fn left_by(item: Str, drawn: Sheet) -> Sheet {
  match item {
    "Open a file…" => on_file()
    "Start a blank sheet" => Sheet("New building")
    "Start from the example" => sample.library()
    else => saved.Saved { ..saved.from_sheet(drawn), results: [] }.to_sheet()
      else panic("a sheet needn't have results")
  }
}

fn with_fan_marked() -> Sheet {
  var drawn = sample.library()
  drawn.mark(Check { detector: 3, equipment: 17 }, :worked)
  drawn
}

test "no item in the menu changes her sheet by being chosen" {
  set_time_limit(2m)
  tab = open_tab("/")
  tab.click("Smoke fan (17) worked")
  tab.click("Sheet")
  items = tab.texts(css("[role=menuitem]"))
  tab.press("escape")
  expect discarding_items.all(item => items.has(item))
  for item in items {
    choose(tab, item)
    tab.press("escape")
    expect (item, kept(tab) == with_fan_marked()) == (item, true)
  }

  tab.click("Undo")
  expect kept(tab) == sample.library() and tab.is_disabled("Undo")
}

test "a command asks just when it would change a sheet of her own, and is one step" {
  set_time_limit(3m)
  item = discarding_items[each(0..4)]
  var renamed = sample.library()
  renamed.building = "Town hall"
  sheets = [
    (sample.library(), false),
    (Sheet("Only a name"), false),
    (renamed, true),
    (left_by("Clear all results", sample.library()), item != "Clear all results"),
    (on_file(), item != "Open a file…"),
  ]

  tab = open_tab("/")
  for (drawn, asks) in sheets {
    store_sheet(tab, drawn)
    choose(tab, item)
    expect (question(tab) is not none) == asks
    if question(tab) is some(asked) {
      expect asked.starts_with(drawn.building) and kept(tab) == drawn
      expect asked.contains(" {drawn.log.observations.size} results")
      tab.click("Go ahead")
    }

    expect kept(tab) == left_by(item, drawn) and tab.count(css("dialog")) == 0
    if kept(tab) != drawn { tab.click("Undo") }
    expect kept(tab) == drawn and tab.is_disabled("Undo")
  }
}

test "saving leaves the question open, and Cancel has the focus and changes nothing" {
  set_time_limit(2m)
  item = discarding_items[each(0..4)]
  tab = open_tab("/")
  for step in ["Smoke fan (17) worked", "Lobby bell (15) failed", "Undo", "Test Kitchen (1)"] {
    tab.click(step)
  }

  before = tab.screen()
  choose(tab, item)
  expect tab.is_focused("Cancel")
  tab.click("Save to a file")
  expect question(tab) is not none and saved.read(tab.downloads()[0].text()) == with_fan_marked()
  tab.click("Cancel")
  expect tab.screen() == before and kept(tab) == with_fan_marked() and tab.is_focused("Sheet")
  tab.click("Undo")
  expect kept(tab) == sample.library()
}

test "the question counts a result that another tab has only just saved" {
  set_time_limit(2m)
  tab = open_tab("/")
  store_sheet(tab, with_fan_marked(), is_heard: false)
  choose(tab, discarding_items[each(0..4)])
  expect question(tab) is some(asked) and asked.ends_with(" 5 results.")
  expect kept(tab) == with_fan_marked()
}

test "going ahead discards nothing that another tab did while she was being asked" {
  set_time_limit(3m)
  (item, is_heard) = (discarding_items[each(0..4)], each(false, true))
  tab = open_tab("/")
  tab.click("Smoke fan (17) worked")
  var theirs = with_fan_marked()
  for step in 0..=2 {
    choose(tab, item)
    match step {
      0 => theirs.mark(Check { detector: 1, equipment: 15 }, :failed)
      // This one leaves the count as it was.
      1 => theirs.mark(Check { detector: 3, equipment: 17 }, :failed)
      else => _ = theirs.add_part(:door, "Gate", Cell { column: 4, row: 6 })
    }

    store_sheet(tab, theirs, is_heard: is_heard)
    tab.click("Go ahead")
    expect kept(tab) == theirs and tab.has_text(css(".toasts"), "Another tab has changed")
    expect not tab.has_text(css(".toasts"), "Undo brings back")
    test_tabs.wait(6s)
  }
}

test "a file with two results for one check is refused, with no question" {
  set_time_limit(2m)
  var file = saved.from_sheet(sample.library())
  var again = copy file.results[2]
  expect again.check == Check { detector: 3, equipment: 18 }
  again.seen.outcome = each(:worked, :failed)
  file.results.push(again)
  tab = open_tab("/")
  tab.click("Smoke fan (17) worked")
  drop_file(tab, json.encode(file))
  expect question(tab) is none and kept(tab) == with_fan_marked()
  expect tab.is_visible("That file isn't a sheet that this page can read.")
}

test "a file can't hide a failure by giving one of its fields twice" {
  set_time_limit(2m)
  text = saved.write(with_fan_marked())
  tab = open_tab("/")
  drop_file(tab, match each("outcome", "results") {
    "outcome" => text.replace(`"outcome":"failed"`, `"outcome":"failed","outcome":"worked"`)
    else => text[..text.size - 1] + `,"results":[]}`
  })

  expect kept(tab) == sample.library()
  expect tab.is_visible("That file isn't a sheet that this page can read.")
}

test "a repair is protected even when every part has gone" {
  set_time_limit(2m)
  var drawn = sample.library()
  drawn.record_repair(day, :part(11), "")
  for number in 1..=20 { drawn.remove_part(number) }
  tab = opened(drawn)
  choose(tab, discarding_items[each(0..4)])
  expect question(tab) is some(asked) and asked.ends_with(" 0 results and 1 repair.")
  expect kept(tab) == drawn
  tab.click("Go ahead")
  expect kept(tab).log.repairs.is_empty()
}
