import test_tabs { css }
import ./buildings
import ./layout { Point }
import ./paths { Link }
import ./pressing { Screen, desktop }
import ./reading_back { checklist, repairs_listed, statuses }
import ./wires { Wire }

with test_tabs

fn middle_of_upright(laid: [Wire], from: Int, to: Int) -> Point {
  wire = laid.first_where(it => it.link == Link { from, to }) else panic("it's on the sheet")
  (top, bottom) = (wire.points[2], wire.points[3])
  expect top.x == bottom.x and top.y != bottom.y
  Point { x: top.x, y: (top.y + bottom.y) / 2.0 }
}

// Brings a point of the paper into a desktop's window, by a drag or else by the wheel.
fn bring_into_view(screen: Screen, at: Point) {
  now = screen.place_of(at)
  if 50.0 < now.x < 1000.0 and 200.0 < now.y < 850.0 { return }
  if screen.tab.is_disabled("Zoom out") {
    screen.tab.scroll_by(css("html"), 0.0, now.y - 300.0)
  } else {
    screen.slide(Point { x: 700.0, y: 800.0 }, Point { x: 1200.0 - now.x, y: 1100.0 - now.y })
  }
}

test "a click on the one hatched link among sixteen selects it, and its repair is recorded" {
  drawn = buildings.long_round()
  screen = desktop.open("Test", drawn)
  tab = screen.tab
  screen.press(middle_of_upright(wires.lay_out(drawn), 2, 17))
  expect screen.selected() == "link-2-17" and tab.has_text(css(".note"), "2 → 17 Suspect.")
  tab.press("r")
  tab.click("Record")
  expect repairs_listed(tab)[0][1] == "Floor 1 head 2 (2) → Floor 1 (17)"
  expect statuses(tab) == ["AWAITING RETEST"]
  tab.click("Test Floor 1 head 2 (2)")
  expect checklist(tab)[0] == "18 Door 1: retest"
}

test "each of thirty links to a zone is selected by a click on its upright stretch" {
  set_time_limit(4m)
  drawn = buildings.long_round(30, 1)
  (screen, laid) = (desktop.open(each("Test", "Edit"), drawn), wires.lay_out(drawn))
  for _ in 0..each(0, 2) { screen.tab.click("Zoom in") }
  test_tabs.wait(1s)
  for detector in 2..=30 {
    at = middle_of_upright(laid, detector, 31)
    bring_into_view(screen, at)
    screen.press(at)
    expect screen.selected() == "link-{detector}-31"
  }
}
