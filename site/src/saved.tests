import ./buildings
import ./parts { Cell }
import ./sample

test "a sheet reads back with its stale results and the gaps in its numbers" {
  var drawn = sample.library()
  drawn.remove_part(each(1..=20))
  expect read(write(drawn)) == drawn
}

test "a made-up building reads back" (seed: u32) {
  drawn = buildings.inspected(seed)
  expect read(write(drawn)) == drawn
}

test "a file that breaks a rule is refused" {
  var file = from_sheet(sample.library())
  match each(0..=9) {
    0 => file.links.push(Link { from: 11, to: 7 })
    1 => file.links.push(Link { from: 11, to: 99 })
    2 => file.parts[1].number = 1
    3 => file.parts[1].cell.row = 0
    4 => file.parts[1].cell.column = 9
    5 => file.results[0].check.equipment = 9
    6 => file.results[0].seen.route = []
    7 => file.next_number = 20
    8 => file.results[0].seen.route = [Link { from: 3, to: 21 }, Link { from: 21, to: 15 }]
    else => file.next_number = Int.max_value()
  }

  expect read(json.encode(file)) is none
}

test "a sheet that has used up its numbers still reads back" {
  file = Saved { ..from_sheet(sample.library()), next_number: each(999_999_999, 1_000_000_000) }
  var drawn = file.to_sheet() else panic("that's within the limit")
  for row in [6, 7] { _ = drawn.add_part(:door, "Door", Cell { column: 4, row }) }
  expect read(write(drawn)) == drawn
}

expect read(each("", "[]", "\{}")) is none
