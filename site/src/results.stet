// Every check that the sheet has something to say about, and how it reads.
import ./logbook { Check, Reading, needs_retest, shows }
import ./paths { leads }
import ./sheet { Sheet }

// A result outlives the wiring that it was seen on, so it may be stale and no longer wired.
pub data Line { check: Check, reading: Reading, is_wired: Bool }

// Whether tripping this detector should operate this piece of equipment.
pub spec fn should_operate(drawn: Sheet, check: Check) -> Bool {
  sheet.has_ends(drawn.parts, check) and leads(drawn.wiring.links, check.detector, check.equipment)
}

spec fn reads_as(drawn: Sheet, check: Check) -> Reading {
  if not drawn.log.observations.has(check) { return :untested }
  if needs_retest(drawn.log, drawn.wiring.links, check) { return :retest }
  if shows(drawn.log, drawn.wiring.links, check, :worked) { return :worked }
  if shows(drawn.log, drawn.wiring.links, check, :failed) { :failed } else { :stale }
}

spec fn comes_before(a: Check, b: Check) -> Bool {
  a.detector < b.detector or (a.detector == b.detector and a.equipment < b.equipment)
}

pub fn lines(drawn: Sheet) -> List<Line> {
  // There's one line for each check that's wired or was observed, in order, and no other.
  claim every check: Check {
    (any line in result { line.check == check })
      == (should_operate(drawn, check) or drawn.log.observations.has(check))
  }

  claim every at in 1..result.size { comes_before(result[at - 1].check, result[at].check) }
  claim every line in result {
    line.reading == reads_as(drawn, line.check)
      and line.is_wired == should_operate(drawn, line.check)
  }

  // The harm would be to pass a door that the detector can no longer close.
  claim every line in result { line.is_wired or line.reading is :stale }

  wanted = drawn.all_checks()
  wired = Set.of(wanted)
  cut_off = drawn.log.observations.keys().filter(check => not wired.has(check))
  prove every check in cut_off { reads_as(drawn, check) is :stale } by {
    paths.leads_if_crossed(
      drawn.wiring.links,
      drawn.log.observations[check].route[0],
      check.detector,
      check.equipment,
    )
  }

  prove (wanted + cut_off).all_distinct(check => check)
  checks = (wanted + cut_off).sorted_by(check => (check.detector, check.equipment))
  prove checks.all_distinct(check => check)
  prove every at in 1..checks.size { comes_before(checks[at - 1], checks[at]) }
  checks.map(check => Line { check, reading: drawn.reading(check), is_wired: wired.has(check) })
}

pub table Progress | title: Str {
  failed           | "Has a failure"
  unfinished       | "More to do"
  done             | "Done"
}

// How far one detector's test has got. It's none if the detector is wired to nothing.
pub fn progress(all_lines: [Line], detector: Int) -> Progress? {
  claim (result is none) == every line in all_lines { not line.is_for(detector) }
  claim (result == :failed)
    == any line in all_lines { line.is_for(detector) and line.reading is :failed }
  claim (result is none or result == :done) == every line in all_lines {
    if line.is_for(detector) { line.reading is :worked }
  }

  own = all_lines.filter(line => line.is_wired and line.check.detector == detector)
  if own.is_empty() { return none }
  if own.any(line => line.reading is :failed) { return :failed }
  if own.any(line => line.reading.is_open()) { :unfinished } else { :done }
}

spec fn Line.is_for(self, detector: Int) -> Bool { @check.detector == detector and @is_wired }
