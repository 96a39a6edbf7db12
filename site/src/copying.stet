// Filling in one detector's checklist from another whose test went the same way.
import ./logbook { Check, Outcome, shows }
import ./results { Line, should_operate }
import ./sheet { Sheet }
import ./paths

// The marks that `detector` would take from `source`, by the number of the equipment.
pub data Offer { detector: Int, key source: Int, marks: Map<Int, Outcome> }

// The check's outcome, if it reads as worked or failed.
spec fn current(drawn: Sheet, check: Check) -> Outcome? {
  if shows(drawn.log, drawn.wiring.links, check, :worked) { return :worked }
  if shows(drawn.log, drawn.wiring.links, check, :failed) { :failed } else { none }
}

// The mark that one piece of equipment should take, if any.
spec fn due(drawn: Sheet, detector: Int, source: Int, equipment: Int) -> Outcome? {
  own = Check { detector, equipment }
  if not should_operate(drawn, own) or current(drawn, own) is not none { return none }
  current(drawn, Check { detector: source, equipment })
}

spec fn Offer.is_due(self, drawn: Sheet) -> Bool {
  every equipment: Int {
    @marks.get(equipment) == due(drawn, @detector, @source, equipment)
  }
}

// Whether `line` has a mark, for equipment that `detector` still has to do.
spec fn can_give(all_lines: [Line], detector: Int, line: Line) -> Bool {
  line.reading is :worked | :failed and any own in all_lines {
    own.check == Check { detector, equipment: line.check.equipment }
      and own.is_wired
      and own.reading.is_open()
  }
}

// Whether `marks` is all that the lines of `source` can give, and nothing else.
spec fn are_given(all_lines: [Line], detector: Int, source: Int, marks: Map<Int, Outcome>) -> Bool {
  (every line in all_lines {
    if line.check.detector == source and can_give(all_lines, detector, line) {
      marks.has(line.check.equipment)
    }
  })
    and every equipment, outcome in marks {
      any line in all_lines {
        line.check == Check { detector: source, equipment }
          and line.reading == outcome.reading()
          and can_give(all_lines, detector, line)
      }
    }
}

proof fn given_is_due(drawn: Sheet, detector: Int, source: Int, marks: Map<Int, Outcome>) {
  require are_given(results.lines(drawn), detector, source, marks)
  claim every equipment: Int {
    marks.get(equipment) == due(drawn, detector, source, equipment)
  }
}

// The menu has just the other detectors that would fill in a mark, each with just its marks.
pub proof fn offers_what_is_due(drawn: Sheet, detector: Int) {
  spec listed = offers(results.lines(drawn), detector)
  claim every offer in listed {
    offer.detector == detector
      and offer.source != detector
      and offer.is_due(drawn)
      and not offer.marks.is_empty()
  }

  claim every source: Int {
    every equipment: Int {
      due(drawn, detector, source, equipment) is none
        or any offer in listed { offer.source == source }
    }
  }

  prove every offer in listed { offer.is_due(drawn) } by {
    given_is_due(drawn, detector, offer.source, offer.marks)
  }
}

// One for each detector that would fill in a mark, lowest number first.
pub fn offers(all_lines: [Line], detector: Int) -> List<Offer> {
  claim every at in 1..result.size { result[at - 1].source < result[at].source }
  claim every offer in result {
    offer.detector == detector
      and not offer.marks.is_empty()
      and are_given(all_lines, detector, offer.source, offer.marks)
  }

  claim every line in all_lines {
    if can_give(all_lines, detector, line) {
      any offer in result { offer.source == line.check.detector }
    }
  }

  sources = Set.of(all_lines.map(line => line.check.detector)).keys().sorted()
  prove sources.all_distinct(source => source)
  prove every line in all_lines { sources.has(line.check.detector) }
  var found = List<Offer>()
  for at, source in sources {
    invariant every offer in found { sources[..at].has(offer.source) }
    invariant every line in all_lines {
      if can_give(all_lines, detector, line) and sources[..at].has(line.check.detector) {
        any offer in found { offer.source == line.check.detector }
      }
    }

    marks = marks_from(all_lines, detector, source)
    if not marks.is_empty() { found.push(Offer { detector, source, marks }) }
  }

  found
}

fn marks_from(all_lines: [Line], detector: Int, source: Int) -> Map<Int, Outcome> {
  claim are_given(all_lines, detector, source, result)

  to_do = all_lines
    .filter(line => line.check.detector == detector and line.is_wired and line.reading.is_open())
    .map(line => line.check.equipment)
  var marks = Map<Int, Outcome>()
  for line in all_lines {
    if line.check.detector != source or not to_do.has(line.check.equipment) { continue }
    match line.reading {
      :worked => marks[line.check.equipment] = :worked
      :failed => marks[line.check.equipment] = :failed

      // A copy would be current, so what was seen before a rewiring or a repair would count again.
      :stale | :retest | :untested => {}
    }
  }

  marks
}

// Returns false, and marks nothing, if the sheet no longer gives just the marks that were offered.
pub fn fill_in(edit drawn: Sheet, offer: Offer) -> Bool {
  spec before = old drawn
  claim result == offer.is_due(before)
  claim result or identical(drawn, before)
  claim drawn.differs_only_in_results(before)

  // Each mark that was offered is made, and is a change. There's no other.
  claim if result {
    every check: Check {
      is_changed = drawn.log.observations.get(check) != before.log.observations.get(check)
      if check.detector == offer.detector and offer.marks.has(check.equipment) {
        is_changed and current(drawn, check) == offer.marks.get(check.equipment)
      } else {
        not is_changed
      }
    }
  }

  // The harm would be to overwrite what she saw, or to mark what this test couldn't have shown.
  claim every check: Check {
    if check.detector != offer.detector
        or not should_operate(before, check)
        or current(before, check) is not none {
      drawn.log.observations.get(check) == before.log.observations.get(check)
    }
  }

  marks = marks_from(results.lines(drawn), offer.detector, offer.source)
  proof given_is_due(drawn, offer.detector, offer.source, marks)
  if marks != offer.marks { return false }
  for equipment, outcome in offer.marks {
    invariant drawn.differs_only_in_results(before)
    invariant every check: Check {
      if check.detector == offer.detector
          and offer.marks.has(check.equipment)
          and not _rest.has(check.equipment) {
        shows(drawn.log, drawn.wiring.links, check, offer.marks[check.equipment])
      } else {
        drawn.log.observations.get(check) == before.log.observations.get(check)
      }
    }

    proof paths.crosses_if_leads(drawn.wiring.links, offer.detector, equipment)
    drawn.mark(Check { detector: offer.detector, equipment }, outcome)
  }

  true
}
