import test_tabs { css, open_tab }
import ./reading_back { stamps }
import ./steps { part }

with test_tabs

test "the keys remove a relay, bring it back and remove it again" {
  tab = open_tab("/")
  tab.press("e")
  tab.press_in("Floor relay (10)", "enter")
  tab.press(each("delete", "backspace"))
  expect stamps(tab) == "worked worked untested stale stale untested"
  tab.press("ctrl+z")
  expect stamps(tab) == "worked worked untested failed failed untested"
  tab.press("ctrl+shift+z")
  expect tab.count(css(".part")) == 19
}

test "Delete removes nothing while testing, or while typing a name" {
  tab = open_tab("/")
  tab.press_in("Link from 7 to 10", "enter")
  tab.press("delete")
  tab.press("e")
  tab.press_in("Floor relay (10)", "enter")
  tab.type("Name", "eee")
  tab.press("delete")
  expect tab.count(css(".wire")) == 21 and tab.value("Name") == "eee"
}

test "Escape or a change of mode drops a link that's being dragged" {
  tab = open_tab("/")
  tab.click("Edit")
  tab.hover(css("[data-part='6'] .handle"))
  tab.pointer_down()
  tab.point_at(part(10), 15.0, 15.0)
  expect tab.count(css(".dragged .target")) == 1
  tab.press(each("escape", "e"))
  tab.pointer_up()
  expect tab.count(css(".dragged")) == 0 and tab.is_disabled("Undo")
}

test "the help opens and closes" {
  tab = open_tab("/")
  tab.press("?")
  expect tab.is_visible("How to read this sheet")
  expect tab.has_text(css("dialog"), "pick that one from the Same as… menu")
  tab.click("Close")
  expect not tab.is_visible("How to read this sheet")
}

test "Backspace in a menu doesn't remove the part that's being linked" {
  tab = open_tab("/")
  tab.press("e")
  tab.press_in("Corridor (3)", "enter")
  tab.press_in("Link to…", "enter")
  tab.press("1")
  tab.press("backspace")
  expect stamps(tab) == "worked worked untested failed failed untested"
}

test "no shortcut acts behind an open menu" {
  set_time_limit(2m)
  tab = open_tab("/")
  for step in ["Smoke fan (17) worked", "Smoke fan (17) failed", "Undo", "Edit"] { tab.click(step) }
  tab.click(part(10))
  tab.click(each("Link to…", "Link from…", "Sheet"))
  before = tab.screen()
  for command in all_commands {
    if command.id is :cancel { continue }
    tab.press(command.keys.replace("mod", "ctrl"))
    expect (command.keys, tab.screen() == before) == (command.keys, true)
  }

  tab.press("escape")
  tab.press("delete")
  expect tab.count(css(".part")) == 19
}
