// How the three tables fit the paper and the screen.
import test_tabs { BrowserTab, css, open_tab }
import ./buildings
import ./model { day }
import ./sheet { Sheet }
import ./steps { opened }

with test_tabs

// Upright A4 with margins of 10 mm.
const paper_width = 718

// For every detector, the last door failed and the rest worked.
fn tower(detectors: [Text], doors: [Text]) -> Sheet {
  var drawn = buildings.one_zone(detectors, :door, doors)
  for check in copy drawn.all_checks() {
    drawn.mark(check, if check.equipment == drawn.parts.size { :failed } else { :worked })
  }

  drawn
}

fn printed(drawn: Sheet) -> BrowserTab {
  tab = opened(drawn)
  tab.resize(paper_width, 1000)
  tab.set_printing(true)
  tab
}

fn fits(tab: BrowserTab, cells: Str, width: Int) -> Bool {
  tab.bounding_boxes(css(cells)).all(box => box.x >= 0.0 and box.x + box.width <= F64(width))
    and not tab.overflows_horizontally(css(cells))
}

test "thirty doors and their headings fit across the paper" {
  set_time_limit(2m)
  doors = List.filled_by(30, i => "Floor {i + 1} east door")
  tab = printed(tower(["Hall"], doors))
  expect tab.texts(css("#matrix .reading")).join(" ").lower_ascii()
    == "worked ".repeat(29) + "failed"
  expect tab.texts(css("#matrix th:not(:first-child)"))
    == List.filled_by(30, i => "{doors[i]} ({i + 3})")
  expect fits(tab, "#matrix :is(th, td)", paper_width)
}

// Each cell of Table 1 with its row's and its column's headings, however the table is split.
fn headed_cells(tab: BrowserTab, row_count: Int) -> List<Text> {
  var blocks = List<List<Text>>(), found = List<Text>(), at = 0
  for heading in tab.texts(css("#matrix th")) {
    if heading == "Detector" { blocks.push([]) } else { blocks[blocks.size - 1].push(heading) }
  }

  cells = tab.texts(css("#matrix tbody td"))
  for headings in blocks {
    for _ in 0..row_count {
      for i, heading in headings {
        found.push("{cells[at]} | {heading} | {cells[at + 1 + i].lower_ascii()}")
      }

      at += 1 + headings.size
    }
  }

  found.sorted()
}

const names: List<Text> = ["W".repeat(60), "Door", "Second floor east corridor, by the lift"]

test "whatever the size and the names, Tables 1 and 2 fit the paper, with each result in its place" {
  set_time_limit(3m)
  (detector_count, door_count) = each((2, 0), (2, 6), (2, 7), (30, 16), (2, 30))
  drawn = tower(
    List.filled_by(detector_count, i => names[i % 3]),
    List.filled_by(door_count, i => names[i % 3]),
  )
  tab = printed(drawn)
  expect fits(tab, "th, td", paper_width)
  expect headed_cells(tab, detector_count)
    == drawn.log.observations
      .map((check, seen) => {
        detector = "{check.detector} {drawn.parts[check.detector].name}"
        "{detector} | {drawn.label(check.equipment)} | {seen.outcome.name}"
      })
      .sorted()

  // A line of 8 point type is about 12 pixels high.
  expect tab.bounding_boxes(css("#matrix td span")).all(box => box.height >= 12.0)
}

test "a phone shows all twenty names whole in the key" {
  tab = open_tab("/")
  tab.resize(390, 800)
  expect tab.texts(css("#parts td:nth-child(2)")).size == 20
  expect fits(tab, "#parts td:nth-child(2)", 390)
}

test "Tables 1 and 2 cut off no cell or heading, on a phone or a wide screen" {
  set_time_limit(2m)
  tab = opened(tower(names, names + names + names))
  for width in [320, 390, 1280] {
    tab.resize(width, 800)
    expect fits(tab, "#parts td:nth-child(2)", width)
    expect not tab.overflows_horizontally(css("th, td, th *"))
  }
}

test "every repair is on the paper, however many there are and however long their words" {
  set_time_limit(3m)
  var drawn = tower(names, names)
  for i in 0..60 {
    drawn.record_repair(day, :link(drawn.wiring.links[i % 6]), names[i % 3].repeat(3))
  }

  tab = printed(drawn)
  expect tab.texts(css("#repairs td:nth-child(3)")) == drawn.log.repairs.map(repair => repair.note)
  expect fits(tab, "#repairs :is(th, td)", paper_width)
  expect tab.bounding_boxes(css("#repairs :is(time, b)")).all(box => box.height >= 12.0)
  expect not tab.is_visible(css("#repairs button"))
  tab.set_printing(false)
  expect tab.is_visible(css("#repairs button"))
  tab.resize(320, 800)
  expect not tab.overflows_horizontally(css("html, #repairs :is(th, td)"))
}
