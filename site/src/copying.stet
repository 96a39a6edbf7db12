// Filling in one detector's checklist from another whose test went the same way.
import ./logbook { Check, Outcome }
import ./results { Line }
import ./sheet { Sheet }

// The marks that `detector` would take from `source`, by the number of the equipment.
pub data Offer { detector: Int, key source: Int, marks: Map<Int, Outcome> }

// One for each detector that would fill in a mark, lowest number first.
pub fn offers(all_lines: [Line], detector: Int) -> List<Offer> {
  sources = Set.of(all_lines.map(line => line.check.detector)).keys().sorted()
  sources
    .map(source => Offer { detector, source, marks: marks_from(all_lines, detector, source) })
    .filter(offer => not offer.marks.is_empty())
}

fn marks_from(all_lines: [Line], detector: Int, source: Int) -> Map<Int, Outcome> {
  to_do = all_lines
    .filter(line => line.check.detector == detector and line.is_wired and line.reading.is_open())
    .map(line => line.check.equipment)
  var marks = Map<Int, Outcome>()
  for line in all_lines {
    if line.check.detector != source or not to_do.has(line.check.equipment) { continue }
    match line.reading {
      :worked => marks[line.check.equipment] = :worked
      :failed => marks[line.check.equipment] = :failed

      // A copy would be current, so what was seen before a rewiring or a repair would count again.
      :stale | :retest | :untested => {}
    }
  }

  marks
}

// Returns false, and marks nothing, if the sheet no longer gives just the marks that were offered.
pub fn fill_in(edit drawn: Sheet, offer: Offer) -> Bool {
  if marks_from(results.lines(drawn), offer.detector, offer.source) != offer.marks { return false }
  for equipment, outcome in offer.marks {
    drawn.mark(Check { detector: offer.detector, equipment }, outcome)
  }

  true
}
