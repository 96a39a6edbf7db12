import random
import test_tabs { BrowserTab, css, open_blank_tab, open_tab }
import ./pressing { Screen, desktop, small_laptop, upright_phone }
import ./reading_back { kept, links_drawn, stamps }
import ./sample
import ./steps { part, store_sheet }

with test_tabs

fn editing_tab() -> BrowserTab {
  tab = open_tab("/")
  tab.click("Edit")
  tab
}

fn handle(number: Int) -> Text { css("[data-part='{number}'] .handle") }

fn place_of(tab: BrowserTab, number: Int) -> Text? {
  tab.attribute(css("[data-part='{number}']"), "transform")
}

test "dragging from a terminal makes a link, and doing it again doesn't make two" {
  tab = editing_tab()
  tab.drag(handle(6), part(10))
  expect links_drawn(tab, "line").has("6-10")
  tab.drag(handle(6), part(10))
  expect tab.count(css(".wire")) == 22
  expect tab.is_visible("Ground floor (6) is already linked to Floor relay (10).")
}

test "a link that's dragged into a loop, to a detector or to nowhere changes nothing" {
  tab = editing_tab()
  tab.drag(handle(11), part(7))
  expect tab.has_text(css(".toasts"), "would form a loop")
  tab.drag(handle(11), part(1))
  expect tab.is_visible("Kitchen (1) is a detector, so nothing can feed it.")
  tab.drag(handle(11), css(".building"))
  tab.click(handle(11))
  expect tab.count(css(".wire")) == 21 and tab.is_disabled("Undo")
}

test "a drag lands in the right place while the drawing is zoomed" {
  tab = editing_tab()
  tab.click("Zoom in")
  test_tabs.wait(1s)
  tab.drag(handle(7), part(11))
  expect links_drawn(tab, "line").has("7-11")
}

test "moving a part onto another swaps them, and makes nothing stale" {
  tab = editing_tab()
  (bell, door) = (place_of(tab, 15), place_of(tab, 18))
  tab.drag(part(18), part(15))
  expect (place_of(tab, 18), place_of(tab, 15)) == (bell, door)
  expect stamps(tab) == "worked worked untested failed failed untested"
  tab.drag(part(18), part(1))
  expect place_of(tab, 18) == bell
}

test "the arrow keys move a part" {
  tab = editing_tab()
  tab.press_in("Floor relay (10)", "up")
  tab.press("left")
  tab.press("left")
  expect place_of(tab, 10) == "translate(322 218)"
}

test "nothing can be dragged or nudged while testing" {
  tab = open_tab("/")
  tab.press_in("Lobby (2)", "up")
  tab.drag(part(18), part(15))
  expect tab.is_disabled("Undo")
}

test "a finger draws a link, unless it's interrupted" {
  is_interrupted = each(false, true)
  tab = open_blank_tab()
  tab.add_touch_screen()
  tab.visit("/")
  tab.tap("Edit")
  middle = tab.bounding_box(handle(6)).width / 2.0
  tab.finger_down(handle(6), middle, middle)
  tab.finger_move(part(10), 20.0, 20.0)
  expect tab.count(css(".dragged")) == 1
  if is_interrupted { tab.cancel_touch() } else { tab.finger_up() }
  expect tab.count(css(".dragged")) == 0
  expect tab.count(css(".wire")) == if is_interrupted { 21 } else { 22 }
}

// The duty relay's name is so wide that it reaches into the cells on each side.
fn tab_with_wide_name() -> BrowserTab {
  var drawn = sample.library()
  drawn.rename(12, "W".repeat(20))
  tab = editing_tab()
  store_sheet(tab, drawn)
  tab
}

const wide_name = "[data-part='12'] .name"

test "a click on the end of a wide name only selects its part" {
  tab = tab_with_wide_name()
  tab.point_at(css(wide_name), 3.0, 8.0)
  tab.pointer_down()
  tab.pointer_up()
  expect tab.texts(css(".selected .balloon")) == ["12"] and tab.is_disabled("Undo")
}

test "letting go moves a part just when a target is on show" {
  set_time_limit(2m)
  tab = tab_with_wide_name()
  var moves = 0
  for distance in [0.0, 2.0, -3.0, 90.0, -40.0, 250.0] {
    tab.point_at(css(wide_name), 3.0, 8.0)
    tab.pointer_down()
    tab.point_at(css(wide_name), 3.0 + distance, 8.0)
    has_target = tab.count(css(".dragged .target")) == 1
    tab.pointer_up()
    expect tab.is_enabled("Undo") == has_target
    if has_target {
      moves += 1
      tab.click("Undo")
    }

    // Two quick presses would zoom in.
    test_tabs.wait(1s)
  }

  expect moves == 2
}

test "with a link selected, a press on a door that slips a pixel only selects the door" {
  set_time_limit(2m)
  (device, below_middle) = each((upright_phone, 0.0), (small_laptop, 0.0), (small_laptop, 28.0))
  screen = device.open("Edit")
  screen.press(Point { x: 900.0, y: 438.0 })
  expect screen.selected() == "link-11-18"
  screen.press(Point { x: 976.0, y: 438.0 + below_middle }, across: each(1.0, 0.0))
  expect kept(screen.tab) == sample.library() and screen.tab.is_disabled("Undo")
  expect screen.selected() == "part-18"
}

// The note above the drawing has another height for each of these.
fn select_anything(screen: Screen, roll: Int) {
  match roll {
    0 => screen.tab.press("escape")
    1 => screen.tab.press_in("Lobby (2)", "enter")
    2 => screen.tab.press_in("Link from 1 to 6", "enter")
    else => screen.tab.press_in("Link from 11 to 19", "enter")
  }

  screen.tab.focus("Help")
}

// A part's symbol, balloon, name and ⊕, from its center. The name is at the very edge of its cell.
const grips: List<(F64, F64)> = [(0.0, 0.0), (-51.0, -37.0), (0.0, 43.0), (42.0, 0.0)]

test "any press that barely moves selects the part that it began on, and changes nothing" {
  set_time_limit(3m)
  (device, slip) = each((upright_phone, 12.0), (small_laptop, 6.0))
  (screen, drawn) = (device.open("Edit"), sample.library())
  var rng = random.new(4)
  for number, pressed in drawn.parts {
    select_anything(screen, rng.below(4))
    (x, y) = grips[rng.below(if pressed.kind.sends() { 4 } else { 3 })]
    (center, angle) = (layout.center(pressed.cell), F64(rng.below(360)).to_radians())
    distance = slip * F64(rng.below(4)) / 3.0
    screen.press(
      Point { x: center.x + x, y: center.y + y },
      across: distance * angle.cos(),
      down: distance * angle.sin(),
    )
    expect screen.selected() == "part-{number}" and screen.tab.is_focused(drawn.label(number))
    expect screen.tab.is_disabled("Undo")
  }
}

test "any real drag ends where it's let go, whatever was selected before" {
  set_time_limit(3m)
  screen = each(upright_phone, small_laptop).open("Edit")
  var rng = random.new(5), drawn = sample.library()
  for step in 0..12 {
    select_anything(screen, step % 4)
    (held, other) = (copy drawn.parts[6 + rng.below(9)], copy drawn.parts[6 + rng.below(9)])
    is_link = rng.below(2) == 0
    from = if is_link { layout.outlet(held.cell) } else { layout.center(held.cell) }
    screen.slide(screen.place_of(from), screen.place_of(layout.center(other.cell)))
    if is_link {
      _ = drawn.connect(Link { from: held.number, to: other.number })
    } else {
      drawn.move_part(held.number, other.cell)
    }

    expect kept(screen.tab) == drawn
    expect screen.selected() == "part-{held.number}"

    // A refused link leaves a notice, which could cover the next part.
    test_tabs.wait(10s)
  }
}

test "a link is made by letting go near a part, and not in the channel beside it" {
  set_time_limit(2m)
  (screen, drawn) = (desktop.open("Edit"), sample.library())
  (tab, from, relay) =
    (screen.tab, layout.outlet(drawn.parts[6].cell), layout.center(drawn.parts[10].cell))
  screen.slide(screen.place_of(from), screen.place_of(Point { ..relay, x: relay.x + 65.0 }))
  expect kept(tab).wiring.links == drawn.wiring.links + [Link { from: 6, to: 10 }]
  tab.click("Undo")
  screen.slide(screen.place_of(from), screen.place_of(Point { ..relay, x: relay.x + 80.0 }))
  expect kept(tab) == drawn and tab.count(css(".toast")) == 0
  expect screen.selected() == "part-6" and tab.is_disabled("Undo")
}
