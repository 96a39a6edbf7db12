import test_tabs { BrowserTab, css, open_tab }
import ./buildings
import ./logbook { Check }
import ./reading_back { checklist, links_drawn, next_test, repairs_listed, statuses, verdict }
import ./steps { opened }

with test_tabs

// Whether each is inside all that could cut it off, and Try next covers none of the others.
fn findings_are_in_view(tab: BrowserTab) -> Bool {
  nested = [
    (".verdict[role=status]", "#findings"),
    ("#findings li:first-child", "#findings"),
    ("#next button", "#next"),
    ("#findings", "aside"),
    ("#next", "aside"),
  ]
  for (inner, outer) in nested {
    (box, frame) = (tab.bounding_box(css(inner)), tab.bounding_box(css(outer)))
    if box.y < max(frame.y, 0.0) or box.y + box.height > min(frame.y + frame.height, 900.0) {
      return false
    }
  }

  not tab.bounding_box(css("#next")).overlaps(tab.bounding_box(css("#findings li:first-child")))
}

test "in a long round, the verdict, the lead and Try next stay in view as she marks" {
  set_time_limit(2m)
  tab = opened(buildings.long_round())
  tab.resize(1440, 900)
  tab.click("Test Floor 1 head 1 (1)")
  expect tab.count(css(".lead")) == 1 and findings_are_in_view(tab)
  tab.click("Door 10 (27) failed")
  expect findings_are_in_view(tab)
}

test "so they do on the longest sheet, with long names and many leads" {
  set_time_limit(3m)
  var drawn =
    buildings.long_round(30, 30, "Second floor east corridor, by the goods lift, smoke head")
  for detector in 1..=30 { drawn.mark(Check { detector, equipment: 32 }, :failed) }
  tab = opened(drawn)
  tab.resize(1440, 900)
  expect tab.count(css(".lead")) == 30 and findings_are_in_view(tab)
}

test "clicking and typing at random breaks nothing" {
  set_time_limit(3m)
  tab = open_tab("/")
  tab.click(each("Test", "Edit"))
  tab.run_random_steps(80)
}

test "the README's example runs as it's written" {
  set_time_limit(2m)
  tab = open_tab("/")
  expect verdict(tab) == "4 links are in doubt after 2 failures."
  expect next_test(tab)
    .starts_with("Trip Stair head (5), and watch East fire door (18) and West fire door (19).")

  tab.click("Trace 5 Stair head")
  for door in ["East fire door (18)", "West fire door (19)"] { tab.click("{door} worked") }
  expect verdict(tab) == "2 links are in doubt after 2 failures."
  expect links_drawn(tab, "hatching") == ["10-11", "7-10"]
  expect next_test(tab).starts_with("Trip Corridor (3), and watch Smoke fan (17).")

  for step in ["Trace 3 Corridor", "Smoke fan (17) worked"] { tab.click(step) }
  expect verdict(tab) == "One link is left. Check it, and the part at each end."
  expect tab.texts(css(".lead")) == ["10 Floor relay → 11 Door relay"]

  tab.click("Record a repair of Floor relay (10) → Door relay (11)")
  tab.type("Note (optional)", "Loose terminal")
  tab.click("Record")
  expect links_drawn(tab, "hatching").is_empty() and statuses(tab) == ["AWAITING RETEST"]
  expect checklist(tab)[3..] == ["18 East fire door: retest", "19 West fire door: retest"]
  expect next_test(tab).starts_with("Retest after the repair. Trip Corridor (3)")

  for door in ["East fire door (18)", "West fire door (19)"] { tab.click("{door} worked") }
  expect statuses(tab) == ["VERIFIED"] and links_drawn(tab, "proved").has("10-11")
  expect repairs_listed(tab)[0][2..]
    == ["Loose terminal", "East fire door (18) and West fire door (19) failed for Corridor (3)."]
}
