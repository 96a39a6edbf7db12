import ./model { day, links_of }

const bell = Check { detector: 1, equipment: 4 }
const door = Check { detector: 1, equipment: 5 }

// Detector 1 feeds zone 2, which rings bell 4, and closes door 5 through relay 3.
fn hall() -> Sheet {
  var sheet = Sheet("Hall")
  places: List<(Kind, Int, Int)> = [
    (:detector, 0, 0), (:zone, 1, 0), (:relay, 2, 1), (:bell, 4, 0), (:door, 4, 1),
  ]
  for (kind, column, row) in places { _ = sheet.add_part(kind, kind.title, Cell { column, row }) }
  for link in links_of([(1, 2), (2, 3), (2, 4), (3, 5)]) { expect sheet.connect(link) is none }
  sheet.mark(bell, :worked)
  sheet.mark(door, :failed)
  sheet
}

test "a refused link says why, and changes nothing" {
  var sheet = hall()
  expect sheet.connect(Link { from: 3, to: 2 }) == :would_loop
  expect sheet.connect(Link { from: 2, to: 3 }) == :already_linked
  expect sheet.connect(Link { from: 4, to: 3 }) == :from_equipment
  expect sheet.connect(Link { from: 3, to: 1 }) == :into_detector
  expect sheet.connect(Link { from: 3, to: 9 }) == :no_such_part
  expect sheet == hall()
}

test "a detector's checks are just the equipment that it reaches" {
  var sheet = hall()
  expect sheet.all_checks() == [bell, door]
  sheet.disconnect(Link { from: 2, to: 3 })
  expect sheet.checks_for(1) == [bell]
}

test "drawing the same link again restores the result" {
  var sheet = hall()
  sheet.disconnect(Link { from: 2, to: 3 })
  expect (sheet.reading(bell), sheet.reading(door)) == (:worked, :stale)
  _ = sheet.connect(Link { from: 2, to: 3 })
  expect sheet.reading(door) == :failed
}

test "removing the relay takes its two links, and spoils only the door's result" {
  var sheet = hall()
  sheet.remove_part(3)
  expect sheet.parts.keys() == [1, 2, 4, 5] and sheet.wiring.links == links_of([(1, 2), (2, 4)])
  expect (sheet.reading(bell), sheet.reading(door)) == (:worked, :stale)
}

test "a new relay in an old one's place doesn't bring back its results" {
  var sheet = hall()
  sheet.remove_part(3)
  expect sheet.add_part(:relay, "Relay", Cell { column: 2, row: 1 }) == 6
  for link in links_of([(2, 6), (6, 5)]) { expect sheet.connect(link) is none }
  expect (sheet.reading(bell), sheet.reading(door)) == (:worked, :stale)
}

test "only wired equipment can be marked" {
  var sheet = hall()
  _ = sheet.add_part(:fan, "Fan", Cell { column: 4, row: 2 })
  before = copy sheet
  sheet.mark(Check { detector: 1, equipment: each(3, 6, 9) }, :worked)
  expect sheet == before
}

test "a part swaps with the one in its way, and keeps to its own columns" {
  var sheet = hall()
  sheet.move_part(2, Cell { column: 2, row: 1 })
  sheet.move_part(4, Cell { column: 0, row: 0 })
  expect sheet.parts.map((_, part) => (part.cell.column, part.cell.row))
    == [(0, 0), (2, 1), (1, 0), (4, 0), (4, 1)]
  expect sheet.add_part(:fan, "Fan", Cell { column: 4, row: 1 }) is none
}

test "a repair touches the results that came by its link or part, ends included" {
  cases: List<(Subject, Reading, Reading)> = [
    (:part(1), :retest, :retest),
    (:part(3), :worked, :retest),
    (:part(4), :retest, :failed),
    (:link(Link { from: 2, to: 3 }), :worked, :retest),
  ]
  for (subject, bell_reads, door_reads) in cases {
    var sheet = hall()
    sheet.record_repair(day, subject, "")
    expect (sheet.reading(bell), sheet.reading(door)) == (bell_reads, door_reads)
    sheet.withdraw_repair(0)
    expect sheet == hall()
  }
}

test "only what's on the drawing can be repaired" {
  var sheet = hall()
  sheet.record_repair(day, each(Subject.part(6), Subject.link(Link { from: 1, to: 3 })), "")
  expect sheet == hall()
}

test "a stale result is touched by the route that it had, and not the one that it has" {
  var sheet = hall()
  short_cut = Link { from: 2, to: 5 }
  _ = sheet.connect(short_cut)
  (subject, restored) =
    each((Subject.link(short_cut), Reading.failed), (Subject.part(3), Reading.retest))
  sheet.record_repair(day, subject, "")
  expect sheet.reading(door) == :stale
  sheet.disconnect(short_cut)
  expect sheet.reading(door) == restored
}

test "a mark between two repairs keeps its place when either is withdrawn" {
  var sheet = hall()
  sheet.record_repair(day, :part(2), "")
  sheet.mark(door, :failed)
  sheet.record_repair(day, :part(2), "")
  (at, door_reads) = each((0, Reading.retest), (1, Reading.failed))
  sheet.withdraw_repair(at)
  expect (sheet.reading(bell), sheet.reading(door)) == (:retest, door_reads)
}

test "marking a result as it already reads changes nothing, even after a repair elsewhere" {
  var sheet = hall()
  sheet.record_repair(day, :part(3), "")
  before = copy sheet
  sheet.mark(bell, :worked)
  expect sheet == before
}
