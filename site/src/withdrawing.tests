// Withdrawing a repair on the page, and the question that always comes first.
import test_tabs { css, open_tab }
import ./reading_back { checklist, kept, links_drawn, question, repairs_listed, stamps, statuses }
import ./steps { part, pick_from, repair_part, store_sheet }

with test_tabs

const withdraw_first = "Withdraw repair 1, of Door relay (11)"

test "a repair touches stale results, and withdrawing it brings them back until that's undone" {
  set_time_limit(2m)
  tab = open_tab("/")
  for step in ["Edit", part(11), "Unlink Floor relay (10)"] { tab.click(step) }
  repair_part(tab, 11)
  expect stamps(tab) == "worked worked untested stale stale untested"
  expect statuses(tab) == ["NOT PROVED"]
  expect repairs_listed(tab)[0][3]
    == "East fire door (18) and West fire door (19) failed for Corridor (3)."
  pick_from(tab, "Link from…", "10 Floor relay")
  expect stamps(tab) == "worked worked untested retest retest untested"
  expect links_drawn(tab, "hatching").is_empty() and statuses(tab) == ["AWAITING RETEST"]

  tab.reload()
  for step in [withdraw_first, "Go ahead"] { tab.click(step) }
  expect stamps(tab) == "worked worked untested failed failed untested"
  expect links_drawn(tab, "hatching") == ["10-11", "11-18", "11-19", "7-10"]
  expect not tab.is_visible(css("#repairs"))
  tab.press("ctrl+z")
  expect stamps(tab) == "worked worked untested retest retest untested"
  expect statuses(tab) == ["AWAITING RETEST"] and tab.is_disabled("Undo")
  tab.click("Redo")
  expect kept(tab).log.repairs.is_empty() and tab.is_disabled("Redo")
}

test "the question names the repair, cancelling keeps it, and later marks outlast it" {
  set_time_limit(2m)
  tab = open_tab("/")
  repair_part(tab, 11)
  tab.click("East fire door (18) worked")
  before = kept(tab)
  tab.click(withdraw_first)
  expect question(tab) is some(asked)
    and asked.starts_with("The repair of Door relay (11) will go, with its record of 2 failures.")
  expect tab.is_focused("Cancel")
  tab.press(each("enter", "escape"))
  expect question(tab) is none and kept(tab) == before
  for step in [withdraw_first, "Go ahead"] { tab.click(step) }
  expect checklist(tab)[3..] == ["18 East fire door: worked", "19 West fire door: failed"]
}

test "if another tab has withdrawn it meanwhile, the next repair doesn't go in its place" {
  set_time_limit(2m)
  tab = open_tab("/")
  for number in [11, 9] { repair_part(tab, number) }
  tab.click(withdraw_first)
  var theirs = kept(tab)
  theirs.withdraw_repair(0)
  store_sheet(tab, theirs, is_heard: each(false, true))
  tab.click("Go ahead")
  expect kept(tab) == theirs and tab.has_text(css(".toasts"), "Another tab has changed")
}

test "cancelling gives Withdraw the focus, and a mark in another tab calls off the withdrawal" {
  set_time_limit(2m)
  (tab, withdraw) = (open_tab("/"), "Withdraw repair 1, of Kitchen (1)")
  repair_part(tab, 1)
  tab.click(withdraw)
  expect question(tab)
    == "The repair of Kitchen (1) will go. "
      + "Results will read as if it had never been recorded, and later marks will stay."
  tab.click("Cancel")
  expect tab.is_focused(withdraw)

  tab.click(withdraw)
  open_tab("/").click("Smoke fan (17) worked")
  tab.click("Go ahead")
  expect question(tab) is none and statuses(tab) == ["NOT PROVED"]
  expect tab.is_visible("Another tab has changed the sheet. Check it, and try again.")
}

test "the question is about the row that she chose, even if this tab is behind" {
  set_time_limit(2m)
  tab = open_tab("/")
  for number in [11, 9] { repair_part(tab, number) }
  var theirs = kept(tab)
  theirs.withdraw_repair(0)
  store_sheet(tab, theirs, is_heard: false)
  tab.click(withdraw_first)
  expect question(tab) is some(asked) and asked.starts_with("The repair of Door relay (11) will go")
  tab.click("Go ahead")
  expect kept(tab) == theirs and tab.has_text(css(".toasts"), "Another tab has changed the sheet")
}
