import ./model { links_of }

const bell = Check { detector: 1, equipment: 4 }
const door = Check { detector: 1, equipment: 5 }

// Detector 1 feeds zone 2, which rings bell 4, and closes door 5 through relay 3.
fn hall() -> Sheet {
  var sheet = Sheet("Hall")
  places: List<(Kind, Int, Int)> = [
    (:detector, 0, 0), (:zone, 1, 0), (:relay, 2, 1), (:bell, 4, 0), (:door, 4, 1),
  ]
  for (kind, column, row) in places { _ = sheet.add_part(kind, kind.title, Cell { column, row }) }
  for link in links_of([(1, 2), (2, 3), (2, 4), (3, 5)]) { expect sheet.connect(link) is none }
  sheet.mark(bell, :worked)
  sheet.mark(door, :failed)
  sheet
}

test "a refused link says why, and changes nothing" {
  var sheet = hall()
  expect sheet.connect(Link { from: 3, to: 2 }) == :would_loop
  expect sheet.connect(Link { from: 2, to: 3 }) == :already_linked
  expect sheet.connect(Link { from: 4, to: 3 }) == :from_equipment
  expect sheet.connect(Link { from: 3, to: 1 }) == :into_detector
  expect sheet.connect(Link { from: 3, to: 9 }) == :no_such_part
  expect sheet == hall()
}

test "a detector's checks are just the equipment that it reaches" {
  var sheet = hall()
  expect sheet.all_checks() == [bell, door]
  sheet.disconnect(Link { from: 2, to: 3 })
  expect sheet.checks_for(1) == [bell]
}

test "drawing the same link again restores the result" {
  var sheet = hall()
  sheet.disconnect(Link { from: 2, to: 3 })
  expect (sheet.reading(bell), sheet.reading(door)) == (:worked, :stale)
  _ = sheet.connect(Link { from: 2, to: 3 })
  expect sheet.reading(door) == :failed
}

test "removing the relay takes its two links, and spoils only the door's result" {
  var sheet = hall()
  sheet.remove_part(3)
  expect sheet.parts.keys() == [1, 2, 4, 5] and sheet.wiring.links == links_of([(1, 2), (2, 4)])
  expect (sheet.reading(bell), sheet.reading(door)) == (:worked, :stale)
}

test "a new relay in an old one's place doesn't bring back its results" {
  var sheet = hall()
  sheet.remove_part(3)
  expect sheet.add_part(:relay, "Relay", Cell { column: 2, row: 1 }) == 6
  for link in links_of([(2, 6), (6, 5)]) { expect sheet.connect(link) is none }
  expect (sheet.reading(bell), sheet.reading(door)) == (:worked, :stale)
}

test "only wired equipment can be marked" {
  var sheet = hall()
  _ = sheet.add_part(:fan, "Fan", Cell { column: 4, row: 2 })
  before = copy sheet
  sheet.mark(Check { detector: 1, equipment: each(3, 6, 9) }, :worked)
  expect sheet == before
}

test "a part swaps with the one in its way, and keeps to its own columns" {
  var sheet = hall()
  sheet.move_part(2, Cell { column: 2, row: 1 })
  sheet.move_part(4, Cell { column: 0, row: 0 })
  expect sheet.parts.map((_, part) => (part.cell.column, part.cell.row))
    == [(0, 0), (2, 1), (1, 0), (4, 0), (4, 1)]
  expect sheet.add_part(:fan, "Fan", Cell { column: 4, row: 1 }) is none
}
