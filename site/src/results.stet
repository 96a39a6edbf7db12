// Every check that the sheet has something to say about, and how it reads.
import ./logbook { Check, Reading }
import ./sheet { Sheet }

// A result outlives the wiring that it was seen on, so it may be stale and no longer wired.
pub data Line { check: Check, reading: Reading, is_wired: Bool }

pub fn lines(drawn: Sheet) -> List<Line> {
  claim every line in result {
    (line.reading is :untested) == not drawn.log.observations.has(line.check)
  }

  wired = Set.of(drawn.all_checks())
  cut_off = drawn.log.observations.keys().filter(check => not wired.has(check))
  checks = (drawn.all_checks() + cut_off).sorted_by(check => (check.detector, check.equipment))
  checks.map(check => Line { check, reading: drawn.reading(check), is_wired: wired.has(check) })
}
