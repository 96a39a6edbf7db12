import test_tabs { BrowserTab, css, open_tab }
import ./buildings
import ./reading_back { checklist, links_drawn, next_test, stamps }

with test_tabs

fn run(tab: BrowserTab, command: Str) {
  tab.click("Sheet")
  tab.click(command)
}

test "a result outlasts a reload, and one that was undone doesn't" {
  tab = open_tab("/")
  tab.click("Smoke fan (17) worked")
  tab.click("Lobby bell (15) failed")
  tab.click("Undo")
  tab.reload()
  expect stamps(tab) == "worked worked worked failed failed untested"
}

test "a result that was redone outlasts a reload" {
  tab = open_tab("/")
  tab.click("Smoke fan (17) worked")
  tab.click("Undo")
  tab.click("Redo")
  tab.reload()
  expect checklist(tab)[2] == "17 Smoke fan: worked"
}

test "two tabs keep each other's results, and neither can undo the other's" {
  (first, second) = (open_tab("/"), open_tab("/"))
  first.click("Smoke fan (17) worked")
  expect test_tabs.becomes_true(5s, () => checklist(second)[2] == "17 Smoke fan: worked")
  second.click("Lobby bell (15) failed")
  expect test_tabs.becomes_true(5s, () => first.is_disabled("Undo"))
  expect stamps(first) == "failed worked worked failed failed untested"
}

test "with the results cleared, all is untested and the widest test comes first" {
  tab = open_tab("/")
  run(tab, "Clear all results")
  expect stamps(tab) == "untested untested untested untested untested untested"
  expect links_drawn(tab, "unproved").size == 21

  // The corridor can prove 9 links. The stair head reaches 12, but 4 of them have a way round.
  expect next_test(tab).contains("Trip Corridor (3)")
}

test "a blank sheet says what to do, and can be undone" {
  tab = open_tab("/")
  run(tab, "Start a blank sheet")
  expect tab.count(css(".part")) == 0 and tab.has_text(css(".note"), "The sheet is blank.")
  tab.click("Add a detector")
  tab.click("Test")
  expect tab.is_visible("Detector isn't wired to any bell, door or fan.")
  tab.click("Undo")
  tab.click("Undo")
  expect links_drawn(tab, "hatching").size == 4
}

test "a file opens as it was saved, and a bad one changes nothing" {
  tab = open_tab("/")
  tab.click("Smoke fan (17) failed")
  run(tab, "Save to a file")
  tab.add_file("good.json", "application/json", tab.downloads()[0].body)
  tab.add_file("bad.json", "application/json", "[1, 2]".bytes)
  run(tab, "Start from the example")
  run(tab, "Open a file…")
  tab.drop_files(css(".drop-zone"), ["bad.json"])
  expect tab.is_visible("That file isn't a sheet that this page can read.")
  expect tab.count(css(".stamp.failed")) == 2
  tab.drop_files(css(".drop-zone"), ["good.json"])
  expect stamps(tab) == "worked worked failed failed failed untested"
}

test "a made-up building outlasts a reload, and a trip through a file" {
  drawn = buildings.inspected(each(1, 2))
  tab = open_tab("/")
  tab.add_file("made-up.json", "application/json", saved.write(drawn).bytes)
  run(tab, "Open a file…")
  tab.type(css("input[type=file]"), "made-up.json")
  tab.reload()
  run(tab, "Save to a file")
  expect saved.read(tab.downloads()[0].text()) == drawn
}

test "a stored sheet that can't be read is owned up to" {
  tab = open_tab("/")
  tab.store(:unsent, "sheet", "nonsense")
  tab.reload()
  expect tab.has_text(css("main > .alert"), "can't be read") and tab.count(css(".part")) == 20
}
