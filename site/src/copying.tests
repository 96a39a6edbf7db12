import ./buildings
import ./expected
import ./model { day }
import ./paths { Link }
import ./sample

const reading_room = 4

fn offered(drawn: Sheet, detector: Int) -> List<Offer> { offers(results.lines(drawn), detector) }

// How the two bells, the smoke fan and the two doors read for the reading room.
fn readings(drawn: Sheet) -> Text {
  List
    .filled_by(5, i => drawn.reading(Check { detector: reading_room, equipment: 15 + i }).name)
    .join(" ")
}

test "the offers are the model's, and each leaves the sheet that marking by hand would" (
  seed: u32,
) {
  set_time_limit(3m)
  drawn = if seed % 2 == 0 { buildings.inspected(seed) } else { buildings.repaired(seed) }
  for detector in expected.detectors(drawn) {
    found = offered(drawn, detector)
    expect found.map(offer => offer.source) == expected.detectors(drawn)
      .filter(it => not expected.same_as(drawn, detector, it).is_empty())
    for offer in found {
      var filled = copy drawn, by_hand = copy drawn
      for (equipment, outcome) in expected.same_as(drawn, detector, offer.source) {
        by_hand.mark(Check { detector, equipment }, outcome)
      }

      expect fill_in(edit filled, offer)
      expect filled == by_hand
      expect offer.marks.size
        == filled.log.observations.count((check, seen) => drawn.log.observations.get(check) != seen)
    }
  }
}

test "a result that's stale or needs a retest isn't copied" {
  var drawn = sample.library()
  if each(true, false) {
    drawn.record_repair(day, :part(11), "")
  } else {
    expect drawn.connect(Link { from: 7, to: 11 }) is none
  }

  expect fill_in(edit drawn, offered(drawn, reading_room)[0])
  expect readings(drawn) == "worked worked untested untested untested"
}

test "a check that's stale or needs a retest is filled in, if the other detector has a mark" {
  var drawn = sample.library()
  for equipment in [15, 17] {
    drawn.mark(Check { detector: reading_room, equipment }, :failed)
  }

  left = each("retest", "stale")
  if left == "retest" {
    drawn.record_repair(day, :part(reading_room), "")
  } else {
    for to in [9, 10] {
      expect drawn.connect(Link { from: reading_room, to }) is none
    }
  }

  expect fill_in(edit drawn, offered(drawn, reading_room)[0])
  expect readings(drawn) == "worked worked {left} failed failed"
}

test "a stale result for equipment that's no longer wired is neither counted nor replaced" {
  var drawn = sample.library()
  drawn.mark(Check { detector: reading_room, equipment: 18 }, :worked)
  drawn.disconnect(Link { from: reading_room, to: 7 })
  expect drawn.connect(Link { from: reading_room, to: 6 }) is none
  offer = offered(drawn, reading_room)[0]
  expect offer.marks.size == 2 and fill_in(edit drawn, offer)
  expect readings(drawn) == "worked worked untested stale untested"
}

test "an offer can't be taken twice" {
  var drawn = sample.library()
  offer = offered(drawn, reading_room)[0]
  expect fill_in(edit drawn, offer)
  drawn.mark(Check { detector: reading_room, equipment: 15 }, :failed)
  expect not fill_in(edit drawn, offer)
  expect readings(drawn) == "failed worked untested failed failed"
}

expect offered(Sheet("Empty"), 1).is_empty()
