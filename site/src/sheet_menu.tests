import test_tabs { BrowserTab, css, open_tab }
import ./buildings
import ./reading_back { checklist, links_drawn, next_test, part, question, stamps }

with test_tabs

fn run(tab: BrowserTab, command: Str) {
  tab.click("Sheet")
  tab.click(command)
}

fn open(tab: BrowserTab, text: Str) {
  tab.add_file("sheet.json", "application/json", text.bytes)
  run(tab, "Open a file…")
  tab.drop_files(css(".drop-zone"), ["sheet.json"])
}

test "a result outlasts a reload, and one that was undone doesn't" {
  tab = open_tab("/")
  tab.click("Smoke fan (17) worked")
  tab.click("Lobby bell (15) failed")
  tab.click("Undo")
  tab.reload()
  expect stamps(tab) == "worked worked worked failed failed untested"
}

test "a result that was redone outlasts a reload" {
  tab = open_tab("/")
  tab.click("Smoke fan (17) worked")
  tab.click("Undo")
  tab.click("Redo")
  tab.reload()
  expect checklist(tab)[2] == "17 Smoke fan: worked"
}

test "two tabs keep each other's results, and neither can undo the other's" {
  (first, second) = (open_tab("/"), open_tab("/"))
  first.click("Smoke fan (17) worked")
  expect test_tabs.becomes_true(5s, () => checklist(second)[2] == "17 Smoke fan: worked")
  second.click("Lobby bell (15) failed")
  expect test_tabs.becomes_true(5s, () => first.is_disabled("Undo"))
  expect stamps(first) == "failed worked worked failed failed untested"
}

test "with the results cleared, all is untested and the widest test comes first" {
  tab = open_tab("/")
  run(tab, "Clear all results")
  expect stamps(tab) == "untested untested untested untested untested untested"
  expect links_drawn(tab, "unproved").size == 21

  // The corridor can prove 9 links. The stair head reaches 12, but 4 of them have a way round.
  expect next_test(tab).contains("Trip Corridor (3)")
}

test "a blank sheet says what to do, and can be undone" {
  tab = open_tab("/")
  run(tab, "Start a blank sheet")
  expect tab.count(css(".part")) == 0 and tab.has_text(css(".note"), "The sheet is blank.")
  tab.click("Add a detector")
  tab.click("Test")
  expect tab.is_visible("Detector isn't wired to any bell, door or fan.")
  tab.click("Undo")
  tab.click("Undo")
  expect links_drawn(tab, "hatching").size == 4
}

test "a file opens as it was saved, and a bad one changes nothing" {
  tab = open_tab("/")
  tab.click("Smoke fan (17) failed")
  run(tab, "Save to a file")
  tab.add_file("good.json", "application/json", tab.downloads()[0].body)
  tab.add_file("bad.json", "application/json", "[1, 2]".bytes)
  run(tab, "Start from the example")
  run(tab, "Open a file…")
  tab.drop_files(css(".drop-zone"), ["bad.json"])
  expect tab.is_visible("That file isn't a sheet that this page can read.")
  expect tab.count(css(".stamp.failed")) == 2
  tab.drop_files(css(".drop-zone"), ["good.json"])
  expect stamps(tab) == "worked worked failed failed failed untested"
}

test "a made-up building outlasts a reload, and a trip through a file" {
  drawn = buildings.inspected(each(1, 2))
  tab = open_tab("/")
  tab.add_file("made-up.json", "application/json", saved.write(drawn).bytes)
  run(tab, "Open a file…")
  tab.type(css("input[type=file]"), "made-up.json")
  tab.reload()
  run(tab, "Save to a file")
  expect saved.read(tab.downloads()[0].text()) == drawn
}

test "a stored sheet that can't be read is owned up to" {
  tab = open_tab("/")
  tab.store(:unsent, "sheet", "nonsense")
  tab.reload()
  expect tab.has_text(css("main > .alert"), "can't be read") and tab.count(css(".part")) == 20
}

test "a blank sheet asks first, and she can cancel, or save and go ahead" {
  tab = open_tab("/")
  tab.click("Smoke fan (17) worked")
  run(tab, "Start a blank sheet")
  expect question(tab) == "Alder Street Library will go, with its 20 parts and 5 results."
  tab.press("escape")
  tab.reload()
  expect tab.count(css(".part")) == 20
  expect stamps(tab) == "worked worked worked failed failed untested"

  run(tab, "Start a blank sheet")
  tab.click("Save to a file")
  tab.click("Go ahead")
  expect tab.count(css(".part")) == 0

  open(tab, tab.downloads()[0].text())
  expect question(tab) is none and tab.count(css(".part")) == 20
  expect stamps(tab) == "worked worked worked failed failed untested"
}

test "clearing the results counts the stale ones, and doesn't ask once there are none" {
  tab = open_tab("/")
  run(tab, "Start a blank sheet")
  expect question(tab) is none and tab.count(css(".part")) == 0
  tab.click("Undo")
  tab.click(part(10))
  tab.click("Unlink Door relay (11)")
  run(tab, "Clear all results")
  expect question(tab) == "Alder Street Library will lose its 4 results, of which 2 are stale."
  tab.click("Go ahead")
  expect stamps(tab) == "untested untested untested untested untested untested"
  run(tab, "Clear all results")
  expect question(tab) is none
  tab.click("Undo")
  expect stamps(tab) == "worked worked untested stale stale untested"
}
