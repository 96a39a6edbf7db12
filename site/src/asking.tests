// What the three questions before a loss have in common. sheet_menu.tests, removing.tests and
// withdrawing.tests have the rest of each.
import test_tabs { BrowserTab, css, open_tab }
import ./reading_back { kept, question, stamps }
import ./steps { part, remove_part, repair_part, run_command }

with test_tabs

fn fits_phone(tab: BrowserTab) -> Bool {
  tab.bounding_boxes(css("dialog, dialog *")).all(box => {
    box.x >= 0.0 and box.y >= 0.0 and box.x + box.width <= 390.0 and box.y + box.height <= 844.0
  }) and not tab.overflows_horizontally(css("dialog, dialog *"))
}

fn heading_and_buttons(tab: BrowserTab) -> List<Text> {
  [tab.name_of(css("dialog"))] + tab.texts(css("dialog button"))
}

test "each question fits a phone, and only the one about the whole sheet offers to save it" {
  set_time_limit(2m)
  (tab, name) = (open_tab("/"), "W".repeat(60))
  tab.resize(390, 844)
  tab.click("Edit")
  tab.type("Building", name)
  tab.click(part(3))
  tab.type("Name", name)

  tab.click("Remove part")
  expect fits_phone(tab) and tab.has_text(css("#loss"), name)
  expect heading_and_buttons(tab) == ["Remove this part?", "Cancel", "Go ahead"]
  tab.click("Cancel")

  repair_part(tab, 3)
  tab.click("Withdraw repair 1, of {name} (3)")
  expect fits_phone(tab) and tab.has_text(css("#loss"), name)
  expect heading_and_buttons(tab) == ["Withdraw this repair?", "Cancel", "Go ahead"]
  tab.click("Cancel")

  run_command(tab, "Start a blank sheet")
  expect fits_phone(tab) and tab.has_text(css("#loss"), name)
  expect heading_and_buttons(tab)
    == ["Start a blank sheet?", "Cancel", "Save to a file", "Go ahead"]
}

test "no shortcut acts behind a question, and Escape leaves all as it was" {
  set_time_limit(2m)
  tab = open_tab("/")
  for step in ["Smoke fan (17) worked", "Edit"] { tab.click(step) }
  remove_part(tab, 3)
  expect question(tab) == "Corridor (3) will go, with its 5 results, including 2 failures."
  (shown, drawn) = (tab.screen(), kept(tab))
  for key in ["delete", "backspace", "e", "r", "ctrl+z", "?"] {
    tab.press(key)
    expect (key, tab.screen() == shown and kept(tab) == drawn) == (key, true)
  }

  tab.press("escape")
  expect question(tab) is none and tab.texts(css(".part.selected .name")) == ["Corridor"]
  expect stamps(tab) == "worked worked worked failed failed untested"
  expect tab.is_focused("Remove part")
}

test "she can print the sheet while she's asked about discarding it" {
  tab = open_tab("/")
  tab.click("Smoke fan (17) worked")
  run_command(tab, "Start a blank sheet")
  expect tab.is_visible(css("#loss"))
  tab.set_printing(true)
  expect not tab.is_visible(css("#loss")) and tab.is_visible(css("#matrix"))
}
