import test_tabs { css, open_tab }
import ./paths { Link }
import ./reading_back { checklist, kept, links_drawn, stamps }
import ./sample
import ./steps { part, repair_link, repair_part, store_sheet }

with test_tabs

fn subjects(drawn: Sheet) -> List<Subject> { drawn.log.repairs.map(repair => repair.subject) }

test "a lead offers a repair, which sets aside the failures and is one step to undo" {
  tab = open_tab("/")
  tab.click("Record a repair of Floor relay (10) → Door relay (11)")
  tab.type("Note (optional)", " Loose terminal ")
  tab.press("enter")
  expect kept(tab).log.repairs.map(repair => repair.note) == ["Loose terminal"]
  expect stamps(tab) == "worked worked untested retest retest untested"
  expect checklist(tab)[3..] == ["18 East fire door: retest", "19 West fire door: retest"]
  expect links_drawn(tab, "hatching").is_empty()
  expect tab.texts(css(".caution"))
    == ["2 results need a retest after a repair, and won't count until then."]
  expect tab.is_focused(css("#findings"))
  recorded = kept(tab)
  tab.click("Undo")
  expect kept(tab) == sample.library() and tab.is_disabled("Undo")
  tab.click("Redo")
  expect kept(tab) == recorded
}

test "the checklist names just the repairs that touched each result" {
  set_time_limit(2m)
  tab = open_tab("/")
  repair_link(tab, 10, 11)
  tab.click("East fire door (18) failed")
  repair_part(tab, 11)
  repair_part(tab, 6)
  expect tab.texts(css("#checklist .since")) == [
    "Repaired since: Door relay (11)",
    "Repaired since: Floor relay (10) → Door relay (11); Door relay (11)",
  ]
}

test "every kind of part can be chosen by pointer, in either mode" {
  set_time_limit(2m)
  tab = open_tab("/")
  tab.click(each("Test", "Edit"))
  numbers = [1, 7, 11, 15, 17, 18]
  for number in numbers { repair_part(tab, number) }
  expect subjects(kept(tab)) == numbers.map(number => Subject.part(number))
}

test "a link or a part can be repaired by keyboard, in either mode" {
  set_time_limit(2m)
  tab = open_tab("/")
  tab.click(each("Test", "Edit"))
  for name in ["Link from 1 to 6", "Lobby (2)", "Door relay (11)"] {
    tab.press_in(name, "enter")
    tab.press("r")
    expect tab.is_focused("Note (optional)") and tab.value("Note (optional)") == ""
    tab.press("enter")
    expect tab.is_focused(name)
  }

  expect subjects(kept(tab)) == [:link(Link { from: 1, to: 6 }), :part(2), :part(11)]
}

test "cancelling records nothing, and the next form has no note" {
  tab = open_tab("/")
  tab.click(part(11))
  tab.press("r")
  tab.type("Note (optional)", "New coil")
  if each(true, false) { tab.click("Cancel") } else { tab.press("escape") }
  expect tab.is_disabled("Undo")
  tab.press("r")
  expect tab.value("Note (optional)") == ""
}

test "if another tab changes the drawing while the form is open, she has to look again" {
  set_time_limit(2m)
  tab = open_tab("/")
  tab.click(part(11))
  tab.press("r")
  tab.type("Note (optional)", "New coil")
  var theirs = sample.library()
  is_removed = each(false, true)
  if is_removed { theirs.remove_part(11) } else { theirs.rename(11, "Lift relay") }
  store_sheet(tab, theirs, is_heard: each(false, true))
  tab.click("Record")
  expect kept(tab) == theirs and tab.has_text(css(".toasts"), "Another tab has changed")
  expect tab.texts(css("#repaired")).join("") == if is_removed { "" } else { "Lift relay (11)" }
  if is_removed { return }
  tab.click("Record")
  expect kept(tab).log.repairs.map(repair => repair.note) == ["New coil"]
}

test "a repair touches a result that another tab has only just saved" {
  (first, second) = (open_tab("/"), open_tab("/"))
  first.click(part(10))
  first.press("r")
  second.click("Smoke fan (17) worked")
  first.click("Record")
  second.click("East fire door (18) worked")
  for tab in [first, second] {
    expect test_tabs.becomes_true(
      5s,
      () => stamps(tab) == "worked worked retest worked retest untested",
    )
  }
}
