// Results that can't both be right, whichever of the unproved links are broken. A success with two
// branches proves neither, but it still shows that one of them works.
import ./diagnosis { really_works }
import ./gaps { Gap, Trip, can_work_despite, is_wiring }
import ./logbook { Check }
import ./paths { Link, Way, joins, leads }
import ./routes
import ./sheet { Sheet }

pub spec fn is_contradicted(
  links: [Link],
  proved: [Link],
  successes: [Check],
  failure: Check,
) -> Bool {
  opaque
  leads(proved, failure.detector, failure.equipment)
    or any success in successes { not can_work_despite(links, proved, success, failure) }
}

// The claims below apply to any sheet's links, and the ones that its results prove.
pub proof fn fits_any_sheet(drawn: Sheet) {
  spec found = diagnosis.diagnose(drawn.log, drawn.wiring.links)
  claim is_wiring(drawn.wiring.links, found.proved)
}

// The failures that no broken links can explain.
pub fn contradictions(
  links: [Link],
  proved: [Link],
  failures: [Check],
  successes: [Check],
) -> List<Check> {
  claim every check in result {
    failures.has(check) and is_contradicted(links, proved, successes, check)
  }

  claim if is_wiring(links, proved) {
    every check in failures {
      result.has(check) == is_contradicted(links, proved, successes, check)
    }
  }

  // A way of proved links has nothing to add, and most successes have one.
  branching = successes.filter(
    success => not routes.downstream(proved, success.detector).has(success.equipment)
  )
  trips = branching.map(success => Trip(links, success))
  prove every success in successes {
    every failure in failures {
      if is_wiring(links, proved) and not branching.has(success) {
        leads(proved, failure.detector, failure.equipment)
          or can_work_despite(links, proved, success, failure)
      }
    }
  } by {
    proved_way_adds_nothing(links, proved, success, failure)
  }

  var found = List<Check>()
  for at, failure in failures {
    invariant if is_wiring(links, proved) {
      every check in failures[..at] {
        found.has(check) or not is_contradicted(links, proved, successes, check)
      }
    }

    gap = Gap(proved, failure)
    if gap.is_open() and trips.all(trip => trip.can_avoid(gap)) {
      prove if is_wiring(links, proved) {
        every success in branching { can_work_despite(links, proved, success, failure) }
      }

      prove if is_wiring(links, proved) { not is_contradicted(links, proved, successes, failure) }
      continue
    }

    prove is_contradicted(links, proved, successes, failure)
    found.push(failure)
  }

  found
}

// Leaves out the checks that are bound to fail, since their success would contradict a failure.
pub fn could_work(
  links: [Link],
  proved: [Link],
  failures: [Check],
  checks: [Check],
) -> List<Check> {
  claim if is_wiring(links, proved) {
    every check: Check {
      result.has(check)
        == (checks.has(check)
          and every failure in failures { can_work_despite(links, proved, check, failure) })
    }
  }

  known_gaps = failures.map(failure => Gap(proved, failure))
  checks.filter(check => {
    trip = Trip(links, check)
    known_gaps.all(gap => trip.can_avoid(gap))
  })
}

// The harm would be to doubt a true failure, or to pass over a check that would have worked.
// Neither happens, whichever of the unproved links are broken.
pub proof fn never_doubts_the_truth(
  links: [Link],
  proved: [Link],
  broken: [Link],
  failures: [Check],
  working: [Check],
) {
  require is_wiring(links, proved) and every link in broken { not proved.has(link) }
  require every check in failures { not really_works(links, broken, check) }
  require every check in working { really_works(links, broken, check) }

  spec doubted = contradictions(links, proved, failures, working)
  spec kept = could_work(links, proved, failures, working)
  claim every check in failures { not doubted.has(check) }
  claim every check in working { kept.has(check) }

  // The way that a check really takes is the one that leaves the failure explained.
  prove every failure in failures {
    every check in working { can_work_despite(links, proved, check, failure) }
  } by {
    prove every way: Way {
      if joins(links, way, check.detector, check.equipment)
          and (every link in broken { not way.steps.has(link) }) {
        can_work_despite(links, proved, check, failure)
      }
    } by {
      sound_way_works(links, broken, proved + way.steps, failure)
    }
  }
}

// A success that has a way of proved links contradicts nothing new.
proof fn proved_way_adds_nothing(links: [Link], proved: [Link], success: Check, failure: Check) {
  require is_wiring(links, proved) and leads(proved, success.detector, success.equipment)
  claim leads(proved, failure.detector, failure.equipment)
    or can_work_despite(links, proved, success, failure)
}

// A check works if it has a way among links that aren't broken.
proof fn sound_way_works(links: [Link], broken: [Link], sound: [Link], check: Check) {
  require every link in sound { links.has(link) and not broken.has(link) }
  claim if leads(sound, check.detector, check.equipment) { really_works(links, broken, check) }
}
