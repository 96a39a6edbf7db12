import ./buildings
import ./model { day }
import ./parts { Cell }
import ./sample

test "a sheet reads back with its stale results and the gaps in its numbers" {
  var drawn = sample.library()
  drawn.remove_part(each(1..=20))
  expect read(write(drawn)) == drawn
}

test "a made-up building reads back" (seed: u32) {
  drawn = buildings.inspected(seed)
  expect read(write(drawn)) == drawn
}

test "a file that breaks a rule is refused" {
  var file = from_sheet(sample.library())
  match each(0..=9) {
    0 => file.links.push(Link { from: 11, to: 7 })
    1 => file.links.push(Link { from: 11, to: 99 })
    2 => file.parts[1].number = 1
    3 => file.parts[1].cell.row = 0
    4 => file.parts[1].cell.column = 9
    5 => file.results[0].check.equipment = 9
    6 => file.results[0].seen.route = []
    7 => file.next_number = 20
    8 => file.results[0].seen.route = [Link { from: 3, to: 21 }, Link { from: 21, to: 15 }]
    else => file.next_number = Int.max_value()
  }

  expect read(json.encode(file)) is none
}

test "a sheet that has used up its numbers still reads back" {
  file = Saved { ..from_sheet(sample.library()), next_number: each(999_999_999, 1_000_000_000) }
  var drawn = file.to_sheet() else panic("that's within the limit")
  for row in [6, 7] { _ = drawn.add_part(:door, "Door", Cell { column: 4, row }) }
  expect read(write(drawn)) == drawn
}

expect read(each("", "[]", "\{}")) is none

fn repaired() -> Sheet {
  var drawn = sample.library()
  drawn.record_repair(day, :link(Link { from: 10, to: 11 }), "Loose \"terminal\"")
  drawn.mark(Check { detector: 3, equipment: 19 }, :worked)
  drawn.record_repair(day, :part(9), "")
  drawn
}

test "repairs read back, whichever part has gone since" {
  var drawn = repaired()
  drawn.remove_part(each(1..=20))
  expect read(write(drawn)) == drawn
}

test "a file from before there were repairs opens with its results, and no repairs" {
  text = `{"building":"Hall","next_number":3,"parts":[`
    + `{"number":1,"kind":"detector","name":"Head","cell":{"column":0,"row":0}},`
    + `{"number":2,"kind":"door","name":"Door","cell":{"column":4,"row":0}}],`
    + `"links":[{"from":1,"to":2}],"results":[{"check":{"detector":1,"equipment":2},`
    + `"seen":{"outcome":"failed","route":[{"from":1,"to":2}]}}]}`
  drawn = read(text) else panic("an old file was refused")
  expect drawn.reading(Check { detector: 1, equipment: 2 }) == :failed
  expect drawn.log.repairs.is_empty()
}

test "a file whose repairs don't fit its results or its parts is refused" {
  var file = from_sheet(repaired())
  east = Check { detector: 3, equipment: 18 }
  match each(0..=8) {
    0 => file.results[0].seen.repairs_before = -1
    1 => file.results[0].seen.repairs_before = 3
    2 => file.results[3].seen.repairs_before = 0
    3 => file.repairs[0].touched[east] = :worked
    4 => _ = file.repairs[0].touched.swap_remove(east)
    5 => file.repairs[1].touched[east] = :failed
    6 => _ = file.repairs[0].names.swap_remove(each(3, 10, 11, 18))
    7 => file.repairs[0].names[21] = "Yet to be drawn"
    else => file.repairs = []
  }

  expect read(json.encode(file)) is none
}

test "a file can't hide a repair's failure by listing its check twice" {
  west = `[{"detector":3,"equipment":19},"failed"]`
  expect read(write(repaired()).replace(west, "{west},{west.replace("failed", "worked")}")) is none
}
