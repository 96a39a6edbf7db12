import test_tabs { BrowserTab, css, open_tab }
import ./buildings
import ./logbook { Check }
import ./steps { opened }

with test_tabs

// Whether each is inside all that could cut it off, and Try next covers none of the others.
fn findings_are_in_view(tab: BrowserTab) -> Bool {
  nested = [
    (".verdict[role=status]", "#findings"),
    ("#findings li:first-child", "#findings"),
    ("#next button", "#next"),
    ("#findings", "aside"),
    ("#next", "aside"),
  ]
  for (inner, outer) in nested {
    (box, frame) = (tab.bounding_box(css(inner)), tab.bounding_box(css(outer)))
    if box.y < max(frame.y, 0.0) or box.y + box.height > min(frame.y + frame.height, 900.0) {
      return false
    }
  }

  not tab.bounding_box(css("#next")).overlaps(tab.bounding_box(css("#findings li:first-child")))
}

test "in a long round, the verdict, the lead and Try next stay in view as she marks" {
  set_time_limit(2m)
  tab = opened(buildings.long_round())
  tab.resize(1440, 900)
  tab.click("Test Floor 1 head 1 (1)")
  expect tab.count(css(".lead")) == 1 and findings_are_in_view(tab)
  tab.click("Door 10 (27) failed")
  expect findings_are_in_view(tab)
}

test "so they do on the longest sheet, with long names and many leads" {
  set_time_limit(3m)
  var drawn =
    buildings.long_round(30, 30, "Second floor east corridor, by the goods lift, smoke head")
  for detector in 1..=30 { drawn.mark(Check { detector, equipment: 32 }, :failed) }
  tab = opened(drawn)
  tab.resize(1440, 900)
  expect tab.count(css(".lead")) == 30 and findings_are_in_view(tab)
}

test "clicking and typing at random breaks nothing" {
  set_time_limit(3m)
  tab = open_tab("/")
  tab.click(each("Test", "Edit"))
  tab.run_random_steps(80)
}
