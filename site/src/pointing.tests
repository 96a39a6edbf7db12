import random
import test_tabs { css, open_tab }
import ./buildings
import ./layout { Point }
import ./paths { Link }
import ./pressing { Screen, desktop, upright_phone }
import ./reading_back { checklist, kept, repairs_listed, statuses }
import ./sheet { Sheet }
import ./steps { part }
import ./wires { Wire }

with test_tabs

test "a click on a wire selects it" {
  tab = open_tab("/")
  tab.point_at(css("[data-link='11-19'] .reach"), 10.0, 8.0)
  tab.pointer_down()
  tab.pointer_up()
  expect tab.attribute(css(".wire.selected"), "data-link") == "11-19"
}

fn middle_of_upright(laid: [Wire], from: Int, to: Int) -> Point {
  wire = laid.first_where(it => it.link == Link { from, to }) else panic("it's on the sheet")
  (top, bottom) = (wire.points[2], wire.points[3])
  expect top.x == bottom.x and top.y != bottom.y
  Point { x: top.x, y: (top.y + bottom.y) / 2.0 }
}

// Brings a point of the paper into a desktop's window, by the wheel, or by drags if it's zoomed.
fn bring_into_view(screen: Screen, at: Point) {
  for _ in 0..20 {
    now = screen.place_of(at)
    if 50.0 < now.x < 1000.0 and 200.0 < now.y < 850.0 { return }
    if screen.tab.is_disabled("Zoom out") {
      screen.tab.scroll_by(css("html"), 0.0, now.y - 300.0)
      continue
    }

    (across, down) = ((400.0 - now.x).clamp(-600.0, 600.0), (400.0 - now.y).clamp(-390.0, 390.0))
    screen.slide(Point { x: 700.0, y: 500.0 }, Point { x: 700.0 + across, y: 500.0 + down })
  }
}

test "a click on the one hatched link among sixteen selects it, and its repair is recorded" {
  drawn = buildings.long_round()
  screen = desktop.open("Test", drawn)
  tab = screen.tab
  screen.press(middle_of_upright(wires.lay_out(drawn), 2, 17))
  expect screen.selected() == "link-2-17" and tab.has_text(css(".note"), "2 → 17 Suspect.")
  tab.press("r")
  tab.click("Record")
  expect repairs_listed(tab)[0][1] == "Floor 1 head 2 (2) → Floor 1 (17)"
  expect statuses(tab) == ["AWAITING RETEST"]
  tab.click("Test Floor 1 head 2 (2)")
  expect checklist(tab)[0] == "18 Door 1: retest"
}

test "each of thirty links to a zone is selected by a click on its upright stretch" {
  set_time_limit(4m)
  drawn = buildings.long_round(30, 1)
  (screen, laid) = (desktop.open(each("Test", "Edit"), drawn), wires.lay_out(drawn))
  for _ in 0..each(0, 2) { screen.tab.click("Zoom in") }
  test_tabs.wait(1s)
  for detector in 2..=30 {
    at = middle_of_upright(laid, detector, 31)
    bring_into_view(screen, at)
    screen.press(at)
    expect screen.selected() == "link-{detector}-31"
  }
}

// How far a point is from a wire: from a corner, or square on to a stretch that it's beside.
fn gap(wire: Wire, at: Point) -> F64 {
  var least = F64.infinity()
  for i, a in wire.points {
    least = min(least, (at.x - a.x).hypot(at.y - a.y))
    b = wire.points.get(i + 1) else continue
    (across, down) = (b.x - a.x, b.y - a.y)
    is_past_a = (at.x - a.x) * across + (at.y - a.y) * down > 0.0
    is_short_of_b = (at.x - b.x) * across + (at.y - b.y) * down < 0.0
    if is_past_a and is_short_of_b {
      least = min(least, ((at.x - a.x) * down - (at.y - a.y) * across).abs() / across.hypot(down))
    }
  }

  least
}

// A point on or beside any stretch of any wire, which is clear of what's drawn for the parts.
fn near_a_wire(drawn: Sheet, laid: [Wire], seed: Int) -> Point {
  var rng = random.new(seed)
  loop {
    points = laid[rng.below(laid.size)].points
    (i, share) = (rng.below(points.size - 1), rng.float())
    at = Point {
      x: points[i].x + (points[i + 1].x - points[i].x) * share + rng.float() * 12.0 - 6.0,
      y: points[i].y + (points[i + 1].y - points[i].y) * share + rng.float() * 12.0 - 6.0,
    }

    centers = drawn.parts.map((_, part) => layout.center(part.cell))
    if centers.all(it => (at.x - it.x).abs() > 64.0 or (at.y - it.y).abs() > 55.0) { return at }
  }
}

test "any click or tap on or beside a link selects the nearest, and gives it the focus" {
  set_time_limit(4m)
  (device, drawn) = each((upright_phone, buildings.long_round()), (desktop, buildings.inspected(3)))
  (screen, laid) = (device.open(each("Test", "Edit"), drawn), wires.lay_out(drawn))
  for seed in 0..20 {
    at = near_a_wire(drawn, laid, seed)
    if device == desktop { bring_into_view(screen, at) }
    screen.press(at, across: F64(seed % 3))
    selected = screen.selected()
    chosen = laid.first_where(it => selected == "link-{it.link.from}-{it.link.to}")
    expect chosen is some(wire) and laid.all(other => gap(wire, at) <= gap(other, at) + 0.01)
    expect screen.tab.is_focused(css(".wire.selected"))
  }

  expect kept(screen.tab) == drawn
}

test "under Edit, a link can be selected right up to the ⊕ that it starts from" {
  screen = each(upright_phone, desktop).open("Edit")
  screen.press(Point { x: 164.0, y: 328.0 })
  expect screen.selected() == "link-3-7"
  screen.press(Point { x: 154.0, y: 328.0 })
  expect screen.selected() == "part-3"
}

test "a click or tap on bare paper lets go of the link" {
  screen = each(upright_phone, desktop).open(each("Test", "Edit"))
  screen.press(Point { x: 213.0, y: 328.0 })
  expect screen.selected() == "link-3-7"
  screen.press(Point { x: 213.0, y: 660.0 })
  expect screen.selected() is none
}

test "so does a click on a heading, on the key's hatched sample or on the title block" {
  set_time_limit(2m)
  screen = desktop.open("Test")
  for at in [
    Point { x: 540.0, y: 32.0 },
    Point { x: 58.0, y: 762.0 },
    Point { x: 880.0, y: 772.0 },
  ] {
    screen.press(Point { x: 213.0, y: 328.0 })
    expect screen.selected() == "link-3-7"
    screen.press(at)
    expect screen.selected() is none and screen.tab.is_disabled("Undo")
    expect screen.tab.texts(css(".note mark")) == ["Tracing Corridor (3)."]
  }
}

test "the mouse lights up the link that a click would select, until it leaves" {
  drawn = buildings.long_round()
  tab = desktop.open("Test", drawn).tab
  at = middle_of_upright(wires.lay_out(drawn), 2, 17)
  tab.point_at(css("#sheet"), at.x, at.y)
  expect tab.attribute(css(".wire.hovered"), "data-link") == "2-17"
  tab.hover(part(17))
  expect tab.count(css(".wire.hovered")) == 0
}

test "a click that no press led to, as from a screen reader, selects its own link" {
  screen = desktop.open("Test")
  screen.tab.fire_event("Link from 8 to 11", "click")
  expect screen.selected() == "link-8-11"
}

test "a finger that's close to a part, but on a link, isn't taken for a press on the part" {
  set_time_limit(2m)
  screen = upright_phone.open(each("Test", "Edit"))
  for (x, y, link) in [(270.0, 331.0, "3-7"), (488.0, 331.0, "7-10"), (926.0, 334.0, "10-17")] {
    screen.press(Point { x, y })
    expect screen.selected() == "link-{link}"
  }
}
