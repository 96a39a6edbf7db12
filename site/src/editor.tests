import test_tabs { BrowserTab, css, open_tab }
import ./reading_back { checklist, links_drawn, next_test, stamps }
import ./steps { part, pick_from, remove_part }

with test_tabs

fn editing_part(number: Int) -> BrowserTab {
  tab = open_tab("/")
  tab.click("Edit")
  tab.click(part(number))
  tab
}

test "a new door is untested, though the relay that feeds it has been proved" {
  tab = editing_part(9)
  tab.click("Add a door")
  tab.type("Name", "Yard gate")
  pick_from(tab, "Link from…", "9 Bell relay")
  expect stamps(tab) == "worked worked untested failed failed untested untested"
  tab.click("Test")
  expect checklist(tab).last() == "21 Yard gate: untested"
}

test "rewiring the doors makes just their results stale, until it's undone" {
  tab = editing_part(7)
  pick_from(tab, "Link to…", "11 Door relay")
  expect stamps(tab) == "worked worked untested stale stale untested"
  expect links_drawn(tab, "hatching").is_empty()
  expect tab.has_text(css(".caution"), "Rewiring has made 2 results stale.")
  tab.click("Undo")
  expect stamps(tab) == "worked worked untested failed failed untested"
  expect links_drawn(tab, "hatching").size == 4 and tab.count(css(".caution")) == 0
}

test "feeding the doors from another zone makes nothing stale" {
  tab = editing_part(6)
  pick_from(tab, "Link to…", "11 Door relay")
  expect links_drawn(tab, "unproved").has("6-11")
  expect stamps(tab) == "worked worked untested failed failed untested"
}

test "a stale result can be tested again, unless it's no longer wired" {
  tab = editing_part(11)
  tab.click("Unlink West fire door (19)")
  pick_from(tab, "Link from…", "7 First floor")
  tab.click("Test")
  tab.click("East fire door (18) failed")
  expect checklist(tab)[3..] == ["18 East fire door: failed", "19 West fire door: stale"]
  expect tab.is_disabled("West fire door (19) worked")
  expect links_drawn(tab, "hatching") == ["10-11", "11-18", "7-10", "7-11"]
}

test "a stale result is suggested for another test, but only if it's still wired" {
  tab = editing_part(11)
  tab.click("Unlink West fire door (19)")
  pick_from(tab, "Link from…", "7 First floor")
  for detector in [1, 2, 4, 5] { remove_part(tab, detector) }
  tab.click("Test")
  expect next_test(tab).ends_with("Corridor (3), and watch Smoke fan (17) and East fire door (18).")
}

test "a loop is refused, and leaves the drawing and Undo alone" {
  tab = editing_part(11)
  before = links_drawn(tab, "line")
  pick_from(tab, "Link to…", "7 First floor")
  expect tab.is_visible(
    "That link would form a loop, since First floor (7) already feeds Door relay (11)."
  )
  expect links_drawn(tab, "line") == before and tab.is_disabled("Undo")
}

test "removing the tested detector takes its results, and Undo brings them back" {
  tab = editing_part(3)
  tab.click("Remove part")
  tab.click("Go ahead")
  tab.click("Test")
  expect stamps(tab) == "untested untested untested untested untested untested"
  tab.click("Undo")
  expect stamps(tab) == "worked worked untested failed failed untested"
}

test "a name that's left half typed is kept, as one step to undo" {
  tab = editing_part(10)
  tab.type("Name", "Riser re")
  tab.click(part(11))
  expect tab.value("Name") == "Door relay"
  expect tab.texts(css("[data-part='10'] .name")) == ["Riser re"]
  tab.click("Undo")
  expect tab.texts(css("[data-part='10'] .name")) == ["Floor relay"] and tab.is_disabled("Undo")
}

test "a part with a blank name is called by its kind" {
  tab = editing_part(10)
  tab.type("Name", "  ")
  expect tab.texts(css("[data-part='10'] .name")) == ["Relay"]
}

test "a full column says so" {
  tab = editing_part(1)
  for _ in 0..26 { tab.click("Add a detector") }
  expect tab.count(css(".part")) == 45
  expect tab.is_visible("The sheet has no room for another detector.")
}

test "each visit to a name is a step to undo, however the last one ended" {
  set_time_limit(2m)
  tab = editing_part(10)
  exits = ["escape", "tab", "part", "link", "mode", "last"]
  for exit in exits {
    tab.type("Name", exit)
    match exit {
      "escape" | "tab" => tab.press(exit)
      "part" => tab.click(part(11))
      "link" => tab.click(css("#findings li:first-child .lead"))
      else => for mode in ["Test", "Edit"] { tab.click(mode) }
    }

    tab.click(part(10))
  }

  for name in reverse exits {
    expect tab.value("Name") == name
    tab.click("Undo")
  }

  expect tab.value("Name") == "Floor relay" and tab.is_disabled("Undo")
}

test "a new part that's undone can't be removed or repaired, and is selected again by Redo" {
  tab = open_tab("/")
  for step in ["Edit", "Add a relay", "Undo"] { tab.click(step) }
  expect tab.count(css("#details h2")) == 0 and tab.is_visible("Building")
  before = tab.screen()
  for key in ["delete", "r"] {
    tab.press(key)
    expect tab.screen() == before and tab.is_enabled("Redo")
  }

  tab.click("Redo")
  expect tab.texts(css(".part.selected .balloon")) == ["21"]
  expect tab.texts(css("#details h2")) == ["Part 21 · Relay"]
}
