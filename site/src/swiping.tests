// What a finger's swipe does on the drawing, where it may scroll, pan or drag.
import random
import test_tabs { css }
import ./buildings
import ./layout { Point }
import ./parts { Cell }
import ./paths { Link }
import ./pressing { Screen, sideways_phone, tablet }
import ./reading_back { kept }

with test_tabs

fn is_in_window(screen: Screen, target: Str, height: F64) -> Bool {
  box = screen.tab.bounding_box(target)
  0.0 <= box.y and box.y + box.height <= height
}

// Swipes from the paper's bare left edge, until the target shows. Returns false if it never does.
fn swipe_to(screen: Screen, target: Str, height: F64) -> Bool {
  x = screen.place_of(Point { x: 24.0, y: 0.0 }).x
  for _ in 0..20 {
    if is_in_window(screen, target, height) { return true }
    way = if screen.tab.bounding_box(target).y < 0.0 { 1.0 } else { -1.0 }
    screen.slide(Point { x, y: height / 2.0 }, Point { x, y: height / 2.0 + way * height * 0.45 })
  }

  false
}

test "on a sideways phone, she adds a relay, swipes to name it and back, and then drags" {
  set_time_limit(2m)
  screen = sideways_phone.open("Edit")
  tab = screen.tab
  tab.tap("Add a relay")
  var drawn = kept(tab)
  expect drawn.parts.size == 21 and not is_in_window(screen, "Name", 390.0)
  expect swipe_to(screen, "Name", 390.0)
  tab.type("Name", "Spare")
  drawn.rename(21, "Spare")

  // On the way back, one swipe begins on the link from 7 to 10.
  expect swipe_to(screen, css("[data-part='10'] .symbol"), 390.0)
  before = screen.place_of(Point { x: 0.0, y: 0.0 }).y
  screen.press(Point { x: 431.0, y: 328.0 }, down: 80.0)
  expect screen.place_of(Point { x: 0.0, y: 0.0 }).y > before
  expect swipe_to(screen, "Undo", 390.0) and kept(tab) == drawn

  (from, to) = (Cell { column: 2, row: 2 }, Cell { column: 2, row: 1 })
  screen.slide(screen.place_of(layout.center(from)), screen.place_of(layout.center(to)))
  drawn.move_part(10, to)
  expect kept(tab) == drawn and drawn.parts[10].cell == to
  terminal = layout.outlet(drawn.parts[6].cell)
  screen.slide(screen.place_of(terminal), screen.place_of(layout.center(to)))
  expect drawn.connect(Link { from: 6, to: 10 }) is none and kept(tab) == drawn
}

// Whether a swipe up from this point scrolls the page, and how far it pans the paper in its frame.
// How far the browser scrolls varies from one swipe to the next. Both are then put back.
fn effect_of_swipe(screen: Screen, start: Point) -> (Bool, F64) {
  (from, top) = (screen.place_of(start), screen.tab.bounding_box(css("html")).y)
  to = Point { ..from, y: from.y - 64.0 }
  screen.slide(from, to)
  scrolled = top - screen.tab.bounding_box(css("html")).y
  panned = (from.y - screen.place_of(start).y - scrolled).round()
  if panned > 0.0 { screen.slide(to, from) }
  if scrolled > 0.0 { screen.tab.scroll_by(css("html"), 0.0, -scrolled) }
  (scrolled > 30.0, panned)
}

// A link, a stamp and a heading, and then anywhere in the channels between the parts.
fn off_the_parts() -> List<Point> {
  var rng = random.new(3)
  [Point { x: 650.0, y: 768.0 }, Point { x: 1092.0, y: 310.0 }, Point { x: 540.0, y: 32.0 }]
    + List.filled_by(4, _ => Point {
      x: 185.0 + F64(rng.below(4)) * layout.column_width + F64(rng.below(55)),
      y: 100.0 + F64(rng.below(1200)),
    })
}

test "a swipe from anywhere off the parts does the same under Edit as under Test" {
  set_time_limit(4m)
  drawn = buildings.long_round()
  screen = tablet.open("Test", drawn)
  is_zoomed = each(false, true)
  if is_zoomed {
    screen.tab.tap("Zoom in")
    test_tabs.wait(1s)
  }

  var swipes = 0
  for start in off_the_parts() {
    at = screen.place_of(start)
    if not (0.0 < at.x < 820.0 and 64.0 < at.y < 1180.0) { continue }
    for _ in ["Test", "Edit"] {
      expect effect_of_swipe(screen, start) == if is_zoomed { (false, 64.0) } else { (true, 0.0) }
      expect screen.selected() is none and kept(screen.tab) == drawn
      screen.tab.press("e")
    }

    swipes += 1
  }

  expect swipes >= if is_zoomed { 2 } else { 7 }
}

test "a zoomed drawing that fills the screen is left by a pinch and a swipe" {
  set_time_limit(2m)
  screen = sideways_phone.open(each("Test", "Edit"), buildings.long_round())
  tab = screen.tab
  for _ in 0..2 { tab.tap("Zoom in") }
  tab.scroll_by(css("html"), 0.0, 500.0)
  test_tabs.wait(1s)
  expect not is_in_window(screen, "Zoom out", 390.0)

  (whole, y) = (css("html"), 200.0 - tab.bounding_box(css("html")).y)
  tab.finger_down(whole, 100.0, y)
  tab.finger_down(whole, 700.0, y, finger: 2)
  tab.finger_move(whole, 200.0, y, finger: 2)
  for finger in [1, 2] { tab.finger_up(finger: finger) }
  test_tabs.wait(1s)
  expect swipe_to(screen, "Undo", 390.0) and tab.is_disabled("Undo")
}
