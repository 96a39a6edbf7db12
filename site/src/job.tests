import json
import test_tabs { BrowserTab, css, open_tab }
import ./buildings
import ./parts { Part }
import ./reading_back { checklist, kept, stamps }
import ./steps { part, pick_from, remove_part, run_command, store_sheet, store_text }

with test_tabs

test "the last 200 changes can be undone, and no more" {
  set_time_limit(5m)
  tab = open_tab("/")
  for change in 1..=201 {
    tab.click(if change % 2 == 1 { "Smoke fan (17) worked" } else { "Smoke fan (17) failed" })
  }

  for _ in 1..200 { tab.press("ctrl+z") }
  expect tab.is_enabled("Undo") and checklist(tab)[2] == "17 Smoke fan: failed"
  tab.press("ctrl+z")
  expect tab.is_disabled("Undo") and checklist(tab)[2] == "17 Smoke fan: worked"
}

test "each kind of change is kept, and is just one step to undo and to redo" {
  set_time_limit(2m)
  tab = open_tab("/")
  var versions: List<Sheet> = [kept(tab)]
  for step in 0..=10 {
    match step {
      0 => tab.click("Smoke fan (17) failed")
      1 => tab.click("Lobby bell (15) wasn't observed")
      2 => {
        tab.click("Edit")
        tab.type("Building", " Town hall ")
      }
      3 => tab.click("Add a relay")
      4 => tab.type("Name", "Spare")
      5 => pick_from(tab, "Link to…", "11 Door relay")
      6 => tab.press_in("Spare (21)", "right")
      7 => tab.click("Unlink Door relay (11)")
      8 => remove_part(tab, 10)
      9 => {
        run_command(tab, "Clear all results")
        tab.click("Go ahead")
      }
      else => {
        run_command(tab, "Start a blank sheet")
        tab.click("Go ahead")
      }
    }

    expect kept(tab) != versions.last()
    versions.push(kept(tab))
  }

  expect versions[3].building == "Town hall"
  expect versions[7].parts[21]
    == Part { number: 21, kind: :relay, name: "Spare", cell: Cell { column: 3, row: 0 } }
  for earlier in reverse versions[..versions.size - 1] {
    tab.click("Undo")
    expect kept(tab) == earlier
  }

  expect tab.is_disabled("Undo")
  for later in versions[1..] {
    tab.click("Redo")
    expect kept(tab) == later
  }
}

test "a name that's typed again is a step of its own" {
  tab = open_tab("/")
  tab.click("Edit")
  tab.type("Building", "Town hall")
  tab.focus("Help")
  tab.type("Building", "Baths")
  tab.click("Undo")
  expect kept(tab).building == "Town hall"
}

test "a new change leaves nothing to redo, and a reload nothing to undo" {
  tab = open_tab("/")
  tab.click("Smoke fan (17) worked")
  tab.click("Undo")
  tab.click("Lobby bell (15) failed")
  expect tab.is_disabled("Redo") and tab.is_enabled("Undo")
  tab.reload()
  expect tab.is_disabled("Undo") and stamps(tab) == "failed worked untested failed failed untested"
}

test "a result outlasts a reload, and one that was undone doesn't" {
  tab = open_tab("/")
  tab.click("Smoke fan (17) worked")
  tab.click("Lobby bell (15) failed")
  tab.click("Undo")
  tab.reload()
  expect stamps(tab) == "worked worked worked failed failed untested"
}

test "a result that was redone outlasts a reload" {
  tab = open_tab("/")
  tab.click("Smoke fan (17) worked")
  tab.click("Undo")
  tab.click("Redo")
  tab.reload()
  expect checklist(tab)[2] == "17 Smoke fan: worked"
}

test "two tabs keep each other's results, and neither can undo the other's" {
  (first, second) = (open_tab("/"), open_tab("/"))
  first.click("Smoke fan (17) worked")
  expect test_tabs.becomes_true(5s, () => checklist(second)[2] == "17 Smoke fan: worked")
  second.click("Lobby bell (15) failed")
  expect test_tabs.becomes_true(5s, () => first.is_disabled("Undo"))
  expect stamps(first) == "failed worked worked failed failed untested"
}

test "two tabs that mark in turn, without waiting, lose nothing" {
  (first, second) = (open_tab("/"), open_tab("/"))
  first.click("Smoke fan (17) worked")
  second.click("Lobby bell (15) failed")
  first.click("East fire door (18) worked")
  second.click("Landing bell (16) failed")
  for tab in [first, second] {
    expect test_tabs.becomes_true(
      5s,
      () => stamps(tab) == "failed failed worked worked failed untested",
    )
  }
}

test "a result that another tab saved a moment ago isn't overwritten" {
  set_time_limit(2m)
  tab = open_tab("/")
  tab.click("Lobby bell (15) failed")
  tab.click("East fire door (18) worked")
  tab.click("Undo")
  var theirs = kept(tab)
  theirs.mark(Check { detector: 3, equipment: 17 }, :worked)
  store_sheet(tab, theirs, is_heard: false)
  tab.click(each("Landing bell (16) failed", "Undo", "Redo"))
  expect kept(tab).reading(Check { detector: 3, equipment: 17 }) == :worked
}

test "when the browser's storage is full, the results stay on the page until they can be kept" {
  tab = open_tab("/")
  tab.click("Smoke fan (17) worked")
  tab.set_storage_full(true)
  tab.click("Lobby bell (15) failed")
  tab.click("Landing bell (16) failed")
  tab.click("Undo")
  expect stamps(tab) == "failed worked worked failed failed untested"
  tab.set_storage_full(false)
  tab.click("Redo")
  tab.reload()
  expect stamps(tab) == "failed failed worked failed failed untested"
}

test "the open sheet outlasts the clearing of the browser's data" {
  tab = open_tab("/")
  tab.click("Smoke fan (17) worked")
  store_text(tab, none)
  expect stamps(tab) == "worked worked worked failed failed untested"
  tab.reload()
  expect stamps(tab) == "worked worked worked failed failed untested"
}

test "a stored sheet that can't be read is owned up to" {
  tab = open_tab("/")
  store_text(tab, "nonsense")
  tab.reload()
  expect tab.has_text(css("main > .alert"), "can't be read") and tab.count(css(".part")) == 20
}

test "whatever spoils the browser's copy, the next step starts from the sheet on show" {
  set_time_limit(3m)
  var looped = saved.from_sheet(sample.library())
  looped.links.push(Link { from: 11, to: 7 })
  spoiled: Text? = each(none, some("nonsense"), some(json.encode(looped)))
  (button, fan) =
    each(("Lobby bell (15) failed", "worked"), ("Undo", "untested"), ("Redo", "failed"))

  tab = open_tab("/")
  for step in [
    "East fire door (18) worked",
    "Smoke fan (17) worked",
    "Smoke fan (17) failed",
    "Undo",
  ] {
    tab.click(step)
  }

  store_text(tab, spoiled, is_heard: each(false, true))
  tab.click(button)
  tab.reload()
  expect checklist(tab)[2..4] == ["17 Smoke fan: {fan}", "18 East fire door: worked"]
}

test "leaving asks first just while the browser hasn't got her sheet" {
  tab = open_tab("/")
  tab.click("Smoke fan (17) worked")
  is_full = each(true, false)
  if is_full {
    tab.set_storage_full(true)
    tab.click("Lobby bell (15) failed")
    tab.set_storage_full(false)
  } else {
    store_text(tab, "nonsense")
  }

  is_saved_again = each(false, true)
  if is_saved_again { tab.click("Landing bell (16) failed") }
  tab.reload()
  expect tab.browser_messages().join("") == if is_saved_again { "" } else { "Leave site?" }

  // Now there's nothing to lose, even if the browser's copy still can't be read.
  asked = tab.browser_messages().size
  tab.click("Edit")
  tab.reload()
  expect tab.browser_messages().size == asked
}

test "a tab that's behind doesn't remove a part from another building" {
  tab = open_tab("/")
  tab.click("Edit")
  tab.click(part(10))
  theirs = buildings.inspected(2)
  store_sheet(tab, theirs, is_heard: false)
  tab.click("Remove part")
  expect kept(tab).parts.keys() == theirs.parts.keys()
}

test "no kind of change is made to a drawing that she hasn't seen" {
  set_time_limit(3m)
  difference = each("building", "parts", "links")
  tab = open_tab("/")
  var theirs = sample.library()
  for step in 0..=8 {
    match difference {
      "building" => theirs.building = "Block {step}"
      "parts" => _ = theirs.add_part(:door, "Gate", Cell { column: 4, row: 6 + step })
      else => expect theirs.connect(Link { from: 1, to: 7 + step }) is none
    }

    tab.click(if step < 2 { "Test" } else { "Edit" })
    if step >= 2 { tab.press_in("Floor relay (10)", "enter") }
    store_sheet(tab, theirs, is_heard: false)
    match step {
      0 => tab.click("Smoke fan (17) failed")
      1 => tab.click("Lobby bell (15) wasn't observed")
      2 => tab.click("Add a fan")
      3 => tab.press_in("Name", "x")
      4 => pick_from(tab, "Link to…", "9 Bell relay")
      5 => tab.click("Unlink Door relay (11)")
      6 => tab.press_in("Floor relay (10)", "up")
      7 => tab.click("Remove part")
      else => run_command(tab, "Start a blank sheet")
    }

    expect kept(tab) == theirs
    expect tab.has_text(css(".toasts"), "Another tab has changed the drawing")
    expect not tab.has_text(css(".toasts"), "Undo brings back")
    expect tab.texts(css(".part.selected .name")).join("")
      == if step < 2 { "" } else { "Floor relay" }
    tab.reload()
  }
}
