import test_tabs { css }
import ./layout { Point }
import ./parts { Cell }
import ./paths { Link }
import ./pressing { Screen, sideways_phone }
import ./reading_back { kept }
import ./sample

with test_tabs

fn is_in_window(screen: Screen, target: Str, height: F64) -> Bool {
  box = screen.tab.bounding_box(target)
  0.0 <= box.y and box.y + box.height <= height
}

// Swipes from the paper's bare left edge, until the target shows. Returns false if it never does.
fn swipe_to(screen: Screen, target: Str, height: F64) -> Bool {
  x = screen.place_of(Point { x: 24.0, y: 0.0 }).x
  for _ in 0..20 {
    if is_in_window(screen, target, height) { return true }
    way = if screen.tab.bounding_box(target).y < 0.0 { 1.0 } else { -1.0 }
    screen.slide(Point { x, y: height / 2.0 }, Point { x, y: height / 2.0 + way * height * 0.45 })
  }

  false
}

test "on a sideways phone, she adds a relay, swipes to name it and back, and then drags" {
  set_time_limit(2m)
  screen = sideways_phone.open("Edit")
  tab = screen.tab
  tab.tap("Add a relay")
  var drawn = kept(tab)
  expect drawn.parts.size == 21 and not is_in_window(screen, "Name", 390.0)
  expect swipe_to(screen, "Name", 390.0)
  tab.type("Name", "Spare")
  drawn.rename(21, "Spare")

  // On the way back, one swipe begins on the link from 7 to 10.
  expect swipe_to(screen, css("[data-part='10'] .symbol"), 390.0)
  before = screen.place_of(Point { x: 0.0, y: 0.0 }).y
  screen.press(Point { x: 431.0, y: 328.0 }, down: 80.0)
  expect screen.place_of(Point { x: 0.0, y: 0.0 }).y > before
  expect swipe_to(screen, "Undo", 390.0) and kept(tab) == drawn

  (from, to) = (Cell { column: 2, row: 2 }, Cell { column: 2, row: 1 })
  screen.slide(screen.place_of(layout.center(from)), screen.place_of(layout.center(to)))
  drawn.move_part(10, to)
  expect kept(tab) == drawn and drawn.parts[10].cell == to
  terminal = layout.outlet(drawn.parts[6].cell)
  screen.slide(screen.place_of(terminal), screen.place_of(layout.center(to)))
  expect drawn.connect(Link { from: 6, to: 10 }) is none and kept(tab) == drawn
}
