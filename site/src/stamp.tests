import test_tabs { css, open_tab, role }
import ./buildings
import ./reading_back { failed_elsewhere, links_drawn, stamps }
import ./steps { opened, part, pick_from, repair_part }

with test_tabs

test "a door that failed is stale after rewiring, until it's tried again for that detector" {
  set_time_limit(2m)
  tab = open_tab("/")
  for step in ["Test Stair head (5)", "East fire door (18) worked", "Edit"] { tab.click(step) }
  tab.click(part(11))
  tab.click("Unlink Floor relay (10)")
  pick_from(tab, "Link from…", "7 First floor")
  tab.click("Test")
  tab.click("Test Kitchen (1)")
  expect stamps(tab) == "untested untested untested stale stale untested"
  expect links_drawn(tab, "hatching").is_empty()
  tab.click("Test Stair head (5)")
  expect stamps(tab) == "untested untested untested worked untested untested"
  for step in ["Test Corridor (3)", "East fire door (18) worked", "Test Kitchen (1)"] {
    tab.click(step)
  }

  expect stamps(tab) == "untested untested untested worked stale untested"
}

test "a stale success doesn't outweigh a current one" {
  tab = open_tab("/")
  for step in ["Test Stair head (5)", "Lobby bell (15) worked", "Edit"] { tab.click(step) }
  tab.click(part(7))
  for step in ["Unlink Bell relay (9)", "Test", "Test Reading room (4)"] { tab.click(step) }
  expect stamps(tab) == "worked stale untested untested untested untested"
}

test "paper has no trace, and stamps over all detectors, and then the screen is as it was" {
  set_time_limit(2m)
  tab = open_tab("/")
  for step in ["Test Stair head (5)", "East fire door (18) worked", "West fire door (19) worked"] {
    tab.click(step)
  }

  tab.set_printing(true)
  expect stamps(tab) == "worked worked untested failed failed untested"
  expect not tab.is_visible(css(".trace, .operated"))
  tab.set_printing(false)
  expect stamps(tab) == "untested untested untested worked worked untested"
  expect tab.is_visible(css(".trace")) and tab.is_visible(css(".operated"))
  expect tab.has_text(css(".note"), "Tracing Stair head (5).")
}

test "every stamp is on the paper, however the drawing is zoomed and panned" {
  set_time_limit(2m)
  tab = open_tab("/")
  tab.click("Zoom in")
  tab.press_in(role(:group, "Drawing"), each("left", "+"))
  tab.set_printing(true)
  paper = tab.bounding_box(css(".figure"))
  for box in tab.bounding_boxes(css(".stamp")) {
    expect paper.x <= box.x and box.x + box.width <= paper.x + paper.width
    expect paper.y <= box.y and box.y + box.height <= paper.y + paper.height
  }
}

test "a highlighted door keeps its stamp, and says when it has a current failure for another detector" {
  set_time_limit(2m)
  tab = opened(buildings.long_round())
  tab.click("Test Floor 1 head 2 (2)")
  expect failed_elsewhere(tab).is_empty()
  tab.click("Test Floor 1 head 1 (1)")
  expect stamps(tab) == "worked ".repeat(10).trim() and failed_elsewhere(tab) == ["18"]
  expect tab.texts(css(".elsewhere")) == ["Failed for another detector"]
  repair_part(tab, 18)
  expect failed_elsewhere(tab).is_empty()
}
