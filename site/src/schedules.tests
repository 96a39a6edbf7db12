import test_tabs { BrowserTab, css, open_tab }
import ./parts { Cell }
import ./paths { Link }
import ./reading_back { opened }
import ./sheet { Sheet }

with test_tabs

fn rows(tab: BrowserTab, table: Str, width: Int) -> List<Text> {
  tab.texts(css("{table} tbody td")).chunks(width).map(cells => cells.join(" | ").lower_ascii())
}

test "the matrix has each detector's reading for all that it's wired to" {
  tab = open_tab("/")
  tab.click("Test Stair head (5)")
  tab.click("West fire door (19) worked")
  expect rows(tab, "#matrix", 7) == [
    "1 kitchen | untested | untested | – | – | – | –",
    "2 lobby | untested | untested | – | – | – | –",
    "3 corridor | worked | worked | untested | failed | failed | –",
    "4 reading room | untested | untested | untested | untested | untested | –",
    "5 stair head | untested | untested | – | untested | worked | untested",
  ]
  expect tab.texts(css("#matrix th"))[5] == "West fire door (19)"
}

test "the key says what each part feeds, and counts its results" {
  listed = rows(open_tab("/"), "#parts", 5)
  expect listed[2] == "3 | corridor | detector | 7 | 2 failed 2 worked 1 untested"
  expect listed[7] == "8 | stairwell | zone | 9, 11, 12, 13 | "
  expect listed[17] == "18 | east fire door | door |  | 1 failed 2 untested"
}

test "the key calls equipment that's wired to nothing untested" {
  tab = open_tab("/")
  tab.click("Edit")
  tab.click("Add a fan")
  expect rows(tab, "#parts", 5)[20] == "21 | fan | fan |  | untested"
}

// Upright A4 with margins of 10 mm.
const paper_width = 718

// Each detector feeds one zone, which feeds the doors. The last door failed, and the rest worked.
fn tower(detectors: [Text], doors: [Text]) -> Sheet {
  var drawn = Sheet("Tower")
  zone = drawn.add_part(:zone, "Zone", Cell { column: 1, row: 0 }) else panic("there's room")
  for row, name in detectors {
    from = drawn.add_part(:detector, name, Cell { column: 0, row }) else panic("there's room")
    _ = drawn.connect(Link { from, to: zone })
  }

  for row, name in doors {
    to = drawn.add_part(:door, name, Cell { column: 4, row }) else panic("there's room")
    _ = drawn.connect(Link { from: zone, to })
  }

  for check in copy drawn.all_checks() {
    drawn.mark(check, if check.equipment == drawn.parts.size { :failed } else { :worked })
  }

  drawn
}

fn printed(drawn: Sheet) -> BrowserTab {
  tab = opened(drawn)
  tab.resize(paper_width, 1000)
  tab.set_printing(true)
  tab
}

fn fits(tab: BrowserTab, cells: Str, width: Int) -> Bool {
  tab.bounding_boxes(css(cells)).all(box => box.x >= 0.0 and box.x + box.width <= F64(width))
    and not tab.overflows_horizontally(css(cells))
}

test "thirty doors and their headings fit across the paper" {
  set_time_limit(2m)
  doors = List.filled_by(30, i => "Floor {i + 1} east door")
  tab = printed(tower(["Hall"], doors))
  expect tab.texts(css("#matrix .reading")).join(" ").lower_ascii()
    == "worked ".repeat(29) + "failed"
  expect tab.texts(css("#matrix th:not(:first-child)"))
    == List.filled_by(30, i => "{doors[i]} ({i + 3})")
  expect fits(tab, "#matrix :is(th, td)", paper_width)
}
