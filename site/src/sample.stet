// The made-up building. Its corridor detector has been tripped: the bells rang, two fire doors
// stayed open, and nobody was watching the smoke fan.
import ./logbook { Check, Outcome }
import ./parts { Cell, Kind }
import ./paths { Link }
import ./sheet { Sheet }

// Each has a kind, a name, a column and a row. They're numbered from 1, in this order.
const fittings: List<(Kind, Text, Int, Int)> = [
  (:detector, "Kitchen", 0, 0),
  (:detector, "Lobby", 0, 1),
  (:detector, "Corridor", 0, 2),
  (:detector, "Reading room", 0, 3),
  (:detector, "Stair head", 0, 4),
  (:zone, "Ground floor", 1, 0),
  (:zone, "First floor", 1, 2),
  (:zone, "Stairwell", 1, 4),
  (:relay, "Bell relay", 3, 0),
  (:relay, "Floor relay", 2, 2),
  (:relay, "Door relay", 3, 3),
  (:relay, "Duty relay", 2, 4),
  (:relay, "Standby relay", 2, 5),
  (:relay, "Fan starter", 3, 5),
  (:bell, "Lobby bell", 4, 0),
  (:bell, "Landing bell", 4, 1),
  (:fan, "Smoke fan", 4, 2),
  (:door, "East fire door", 4, 3),
  (:door, "West fire door", 4, 4),
  (:fan, "Stair fan", 4, 5),
]

// Each part, and those that it feeds. The stair fan has two routes, so its success proves neither.
const feeds: List<(Int, List<Int>)> = [
  (1, [6]), (2, [6]), (3, [7]), (4, [7]), (5, [8]), (6, [9]), (7, [9, 10]), (8, [9, 11, 12, 13]),
  (9, [15, 16]), (10, [11, 17]), (11, [18, 19]), (12, [14]), (13, [14]), (14, [20]),
]

pub const corridor = 3

const corridor_results: List<(Int, Outcome)> = [
  (15, :worked), (16, :worked), (18, :failed), (19, :failed),
]

pub fn library() -> Sheet {
  var drawn = Sheet("Alder Street Library")
  for (kind, name, column, row) in fittings { _ = drawn.add_part(kind, name, Cell { column, row }) }
  for (from, fed) in feeds {
    for to in fed { _ = drawn.connect(Link { from, to }) }
  }

  for (equipment, outcome) in corridor_results {
    drawn.mark(Check { detector: corridor, equipment }, outcome)
  }

  drawn
}
