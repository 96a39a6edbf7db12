// A repair's story on the page, from recording it to its status in Table 3.
import test_tabs { css, open_blank_tab, open_tab }
import time
import ./reading_back {
  checklist, links_drawn, next_test, question, repairs_listed, stamps, statuses,
}
import ./steps { drop_file, part, remove_part, repair_link, repair_part, run_command }

with test_tabs

const both_doors = "East fire door (18) and West fire door (19) failed for Corridor (3)."

test "a repair is verified once both doors have worked, and still lists their failures" {
  set_time_limit(2m)
  tab = open_tab("/")
  expect not tab.is_visible(css("#repairs"))
  repair_link(tab, 10, 11, note: "Loose terminal")
  expect stamps(tab) == "worked worked untested retest retest untested"
  expect links_drawn(tab, "hatching").is_empty() and statuses(tab) == ["AWAITING RETEST"]
  expect next_test(tab)
    .ends_with("Corridor (3), and watch East fire door (18) and West fire door (19).")
  tab.click("East fire door (18) worked")
  expect statuses(tab) == ["AWAITING RETEST"]
  expect next_test(tab).ends_with("Corridor (3), and watch West fire door (19).")
  tab.click("West fire door (19) worked")
  expect statuses(tab) == ["VERIFIED"] and links_drawn(tab, "proved").has("10-11")
  expect repairs_listed(tab)[0][1..]
    == ["Floor relay (10) → Door relay (11)", "Loose terminal", both_doors]
}

test "a failed retest leads to a second repair, and one good test verifies both" {
  set_time_limit(2m)
  tab = open_tab("/")
  repair_link(tab, 7, 10)
  tab.click("East fire door (18) failed")
  expect statuses(tab) == ["FAILED RETEST"]
  expect links_drawn(tab, "hatching") == ["10-11", "11-18", "7-10"]
  repair_part(tab, 11)
  expect links_drawn(tab, "hatching").is_empty()
  expect statuses(tab) == ["AWAITING RETEST", "AWAITING RETEST"]
  expect repairs_listed(tab).map(row => (row[1], row[3]))
    == [("First floor (7) → Floor relay (10)", both_doors), ("Door relay (11)", both_doors)]
  tab.click("East fire door (18) worked")
  tab.click("West fire door (19) worked")
  expect statuses(tab) == ["VERIFIED", "VERIFIED"]
}

test "the duty relay's repair isn't proved until the standby is unlinked" {
  set_time_limit(2m)
  tab = open_tab("/")
  for step in ["Test Stair head (5)", "Stair fan (20) failed"] { tab.click(step) }
  repair_part(tab, 12)
  tab.click("Stair fan (20) worked")
  expect statuses(tab) == ["NOT PROVED"]
  expect tab.has_text(css("#repairs"), "the signal could have gone by Standby relay (13).")
  for step in ["Edit", part(13), "Unlink Stairwell (8)", "Test"] { tab.click(step) }
  expect checklist(tab)[4] == "20 Stair fan: stale" and statuses(tab) == ["AWAITING RETEST"]
  tab.click("Stair fan (20) worked")
  expect statuses(tab) == ["VERIFIED"]
}

test "a repair keeps what it recorded through edits, a reload and a file" {
  set_time_limit(2m)
  tab = open_tab("/")
  repair_link(tab, 10, 11)
  recorded = repairs_listed(tab)
  tab.click("West fire door (19) worked")
  tab.click("East fire door (18) wasn't observed")
  expect checklist(tab)[3] == "18 East fire door: untested" and statuses(tab) == ["AWAITING RETEST"]
  for step in ["Edit", part(11)] { tab.click(step) }
  tab.type("Name", "Release relay")
  remove_part(tab, 18)
  expect statuses(tab) == ["NOT PROVED"]

  tab.reload()
  run_command(tab, "Save to a file")
  run_command(tab, "Start a blank sheet")
  tab.click("Go ahead")
  expect not tab.is_visible(css("#repairs"))
  drop_file(tab, tab.downloads()[0].text())
  expect statuses(tab) == ["NOT PROVED"] and repairs_listed(tab) == recorded
  expect recorded[0][1..] == ["Floor relay (10) → Door relay (11)", "", both_doors]
}

test "a repair that touches nothing needs a success, and is cleared with the results" {
  set_time_limit(2m)
  tab = open_tab("/")
  repair_part(tab, 1)
  expect statuses(tab) == ["NOT PROVED"]
    and repairs_listed(tab)[0][1..] == ["Kitchen (1)", "", "None"]
  tab.click("Lobby bell (15) worked")
  expect statuses(tab) == ["VERIFIED"]
  for step in ["Lobby bell (15) wasn't observed", "Test Corridor (3)"] { tab.click(step) }
  for row in [1, 2, 4, 5] { tab.click(css("#checklist li:nth-child({row}) .ghost")) }
  run_command(tab, "Clear all results")
  expect question(tab) == "Alder Street Library will lose its 0 results and 1 repair."
  tab.click("Go ahead")
  expect not tab.is_visible(css("#repairs"))
}

test "a repair keeps the date where it was recorded, wherever and whenever it's read" {
  set_time_limit(2m)

  // At any moment, one of these has a different date from UTC.
  (zone, offset) = each(("Pacific/Kiritimati", 14h), ("Pacific/Pago_Pago", -11h))
  tab = open_blank_tab()
  tab.set_time_zone(zone)
  tab.visit("/")
  repair_part(tab, 11)
  today = "{time.date(Clock.now() + offset)}"
  test_tabs.wait(48h)
  expect open_tab("/").attribute(css("#repairs time"), "datetime") == today
}
