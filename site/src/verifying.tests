import ./model { day }
import ./sample
import ./wording

const east = Check { detector: 3, equipment: 18 }
const west = Check { detector: 3, equipment: 19 }
const stair_fan = Check { detector: 5, equipment: 20 }

fn reason(drawn: Sheet) -> Text? {
  :not_proved(doubt) = statuses(drawn)[0] else return none
  wording.doubt(drawn, drawn.log.repairs[0], doubt)
}

test "a success that fails after the repair is a failed retest, while others are still awaited" {
  var drawn = sample.library()
  drawn.record_repair(day, :part(9), "")
  expect statuses(drawn) == [:awaiting_retest]
  drawn.mark(Check { detector: 3, equipment: 15 }, :failed)
  expect statuses(drawn) == [:failed_retest]
}

test "a failure that it never touched doesn't count against a repair" {
  var drawn = sample.library()
  drawn.record_repair(day, :part(11), "")
  for check in [east, west] { drawn.mark(check, :worked) }
  drawn.mark(Check { detector: 5, equipment: 18 }, :failed)
  expect statuses(drawn) == [:verified]
}

test "a failure that can't be retested isn't passed over" {
  var drawn = sample.library()
  drawn.record_repair(day, :part(11), "")
  drawn.mark(west, :worked)
  if each(true, false) {
    drawn.remove_part(18)
  } else {
    drawn.disconnect(Link { from: 11, to: 18 })
  }

  expect reason(drawn)
    == "East fire door (18) is no longer wired to Corridor (3), so its failure can't be retested."
}

test "a success with a way round proves no repair, and the reason names that way" {
  var drawn = sample.library()
  drawn.record_repair(day, each(Subject.part(12), Subject.link(Link { from: 12, to: 14 })), "")
  expect reason(drawn) == "No current success has come this way."
  drawn.mark(stair_fan, :worked)
  success = "Stair fan (20) worked for Stair head (5), but the signal"
  expect reason(drawn) == "{success} could have gone by Standby relay (13)."
  drawn.remove_part(13)
  _ = drawn.connect(Link { from: 8, to: 14 })
  drawn.mark(stair_fan, :worked)
  expect reason(drawn) == "{success} had another route."
  drawn.remove_part(12)
  drawn.mark(stair_fan, :worked)
  expect reason(drawn) == "What was repaired is no longer on the drawing."
}
