// Made-up buildings, which are small enough for the model and tangled enough to have ways round.
import random
import ./expected
import ./logbook { Check }
import ./model { day }
import ./parts { Cell, Kind }
import ./paths { Link }
import ./repairs { Subject }
import ./sheet { Sheet }

const kinds: List<Kind> = [
  :detector, :detector, :detector, :detector, :zone, :zone, :relay, :relay, :relay, :bell, :door,
  :door, :fan,
]

// A building that has no results yet.
fn wired(seed: u32) -> Sheet {
  var rng = random.new(seed), drawn = Sheet("Café \"{seed}\"")
  for row, kind in kinds {
    _ = drawn.add_part(kind, kind.title, Cell { column: parts.columns_for(kind.role).0, row })
  }

  for from in 1..=4 { _ = drawn.connect(Link { from, to: 5 + rng.below(2) }) }
  for to in 7..=13 {
    _ = drawn.connect(Link { from: 5 + rng.below(min(to - 5, 5)), to })
  }

  // These make the ways round. The sheet refuses some of them.
  for _ in 0..rng.below(16) {
    _ = drawn.connect(Link { from: 4 + rng.below(6), to: 5 + rng.below(7) })
  }

  drawn
}

// Its results needn't agree with each other, and it has been rewired since some of them.
pub fn inspected(seed: u32) -> Sheet {
  var rng = random.new(Int(seed) + 1), drawn = wired(seed)
  for check in copy drawn.all_checks() {
    if rng.below(3) > 0 {
      drawn.mark(check, if rng.below(3) == 0 { :failed } else { :worked })
    }
  }

  for link in copy drawn.wiring.links {
    if rng.below(20) == 0 { drawn.disconnect(link) }
  }

  if rng.below(4) == 0 { drawn.remove_part(1 + rng.below(kinds.size)) }
  drawn
}

pub fn any_subject(drawn: Sheet, roll: Int) -> Subject {
  subjects =
    drawn.parts.keys().map(it => Subject.part(it)) + drawn.wiring.links.map(it => Subject.link(it))
  subjects[roll % subjects.size]
}

// Some of it has been marked again after each repair.
pub fn repaired(seed: u32) -> Sheet {
  var rng = random.new(Int(seed) + 2), drawn = inspected(seed)
  for _ in 0..4 {
    drawn.record_repair(day, any_subject(drawn, rng.below(1000)), "")
    for check in copy drawn.all_checks() {
      if rng.below(4) == 0 {
        drawn.mark(check, if rng.below(4) == 0 { :failed } else { :worked })
      }
    }
  }

  drawn
}

// The detectors all feed one zone, which feeds all the equipment. They're numbered from 1 in that
// order, and there are no results.
pub fn one_zone(detectors: [Text], kind: Kind, equipment: [Text]) -> Sheet {
  var drawn = Sheet("Tower")
  for row, name in detectors { _ = drawn.add_part(:detector, name, Cell { column: 0, row }) }
  zone = drawn.add_part(:zone, "Floor 1", Cell { column: 1, row: 0 }) else panic("there's room")
  for from in 1..zone { _ = drawn.connect(Link { from, to: zone }) }
  for row, name in equipment {
    to = drawn.add_part(kind, name, Cell { column: 4, row }) else panic("there's room")
    _ = drawn.connect(Link { from: zone, to })
  }

  drawn
}

// Every door worked for the first detector, and the first door failed for the second.
pub fn long_round(detectors: Int = 16, doors: Int = 10, name: Str = "Floor 1 head") -> Sheet {
  var drawn = one_zone(
    List.filled_by(detectors, i => "{name} {i + 1}"),
    :door,
    List.filled_by(doors, i => "Door {i + 1}"),
  )
  for check in copy drawn.checks_for(1) { drawn.mark(check, :worked) }
  drawn.mark(Check { detector: 2, equipment: detectors + 2 }, :failed)
  drawn
}

test "the buildings often have each of the awkward cases" {
  made = List.filled_by(100, seed => inspected(u32(seed)))
  expect made.count(it => not expected.checks(it, :stale).is_empty()) >= 10
  expect made.count(it => it.log.observations.any((_, seen) => seen.route.size > 6)) >= 10
  narrowed = made.filter(it => expected.next_test(it)?.purpose == :narrow)
  expect narrowed.count(it => not expected.contradictions(it, expected.proved(it)).is_empty()) >= 5
}
