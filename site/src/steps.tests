// What she does on the page, and what another tab does, for the page tests. pressing.tests has the
// presses at a place on the screen, and reading_back.tests reads what the page then shows.
import test_tabs { BrowserTab, css, open_tab }
import ./saved
import ./sheet { Sheet }

// Writes the browser's copy, as another tab would. If it isn't heard, this tab only finds out when
// it next looks.
pub fn store_sheet(tab: BrowserTab, drawn: Sheet, is_heard: Bool = true) {
  store_text(tab, saved.write(drawn), is_heard: is_heard)
}

// The text needn't be a sheet, and none clears the browser's copy.
pub fn store_text(tab: BrowserTab, text: Str?, is_heard: Bool = true) {
  tab.store(:unsent, "sheet", text, is_heard: is_heard)
}

pub fn opened(drawn: Sheet) -> BrowserTab {
  tab = open_tab("/")
  store_sheet(tab, drawn)
  tab.reload()
  tab
}

// These two are targets, to click on.
pub fn part(number: Int) -> Text { css("[data-part='{number}'] .symbol") }
pub fn menu_item(words: Str) -> Text { css("[role=menuitem]", text: words) }

pub fn pick_from(tab: BrowserTab, menu: Str, item: Str) {
  tab.click(menu)
  tab.click(menu_item(item))
}

// This step and the next two leave any question for the test to answer.
pub fn run_command(tab: BrowserTab, command: Str) { pick_from(tab, "Sheet", command) }

pub fn drop_file(tab: BrowserTab, text: Str) {
  tab.add_file("sheet.json", "application/json", text.bytes)
  run_command(tab, "Open a file…")
  tab.drop_files(css(".drop-zone"), ["sheet.json"])
}

pub fn remove_part(tab: BrowserTab, number: Int) {
  tab.click(part(number))
  tab.click("Remove part")
}

pub fn repair_part(tab: BrowserTab, number: Int) {
  tab.click(part(number))
  tab.click(css(":is(.note, #details) .repair"))
  tab.click("Record")
}

pub fn repair_link(tab: BrowserTab, from: Int, to: Int, note: Str = "") {
  tab.press_in("Link from {from} to {to}", "enter")
  tab.click(css(".note .repair"))
  tab.type("Note (optional)", note)
  tab.click("Record")
}
