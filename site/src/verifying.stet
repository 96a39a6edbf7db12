// Whether each repair has been seen to work.
import ./diagnosis
import ./logbook { Check, shows }
import ./paths { Link, Way, joins }
import ./repairs { Repair, Subject }
import ./results { should_operate }
import ./routes
import ./sheet { Sheet }

pub type Status = failed_retest | awaiting_retest | verified | not_proved(Doubt)

pub type Doubt =
  // This failure is no longer wired, so it can't be retested.
  | cut_off(Check)
  // This success may have come by the repair, but needn't have. `beside` is a part on another way,
  // if there is one.
  | way_round(check: Check, beside: Int?)
  // What was repaired has left the drawing.
  | removed
  | no_success

// Whether every way that the signal has goes by the subject.
pub spec fn relies_on(links: [Link], subject: Subject, check: Check) -> Bool {
  every way: Way {
    if joins(links, way, check.detector, check.equipment) {
      any link in way.steps { subject.is_at(link) }
    }
  }
}

spec fn works(drawn: Sheet, check: Check) -> Bool {
  shows(drawn.log, drawn.wiring.links, check, :worked)
}

// The status is the first that applies.
spec fn is_status(drawn: Sheet, repair: Repair, status: Status) -> Bool {
  links = drawn.wiring.links
  if any check, _ in repair.touched { shows(drawn.log, links, check, :failed) } {
    return status is :failed_retest
  }

  if any check, _ in repair.touched { should_operate(drawn, check) and not works(drawn, check) } {
    return status is :awaiting_retest
  }

  is_mended = every check, outcome in repair.touched { outcome is :worked or works(drawn, check) }
  is_proved = any check: Check {
    works(drawn, check) and relies_on(links, repair.subject, check)
  }

  if is_mended and is_proved { status is :verified } else { status is :not_proved(_) }
}

// These are the same for every repair, so they're only worked out once.
data Checks { failed: Set<Check>, worked: Set<Check>, wired: Set<Check> }

pub fn statuses(drawn: Sheet) -> List<Status> {
  claim result.size == drawn.log.repairs.size
  claim every at, status in result { is_status(drawn, drawn.log.repairs[at], status) }

  checks = Checks {
    failed: Set.of(diagnosis.checks_that(drawn.log, drawn.wiring.links, :failed)),
    worked: Set.of(diagnosis.checks_that(drawn.log, drawn.wiring.links, :worked)),
    wired: Set.of(drawn.all_checks()),
  }

  drawn.log.repairs.map(repair => status_of(drawn, checks, repair))
}

fn status_of(drawn: Sheet, checks: Checks, repair: Repair) -> Status {
  proved require every check: Check {
    checks.failed.has(check) == shows(drawn.log, drawn.wiring.links, check, :failed)
      and checks.worked.has(check) == works(drawn, check)
      and checks.wired.has(check) == should_operate(drawn, check)
  }

  claim is_status(drawn, repair, result)

  if repair.touched.any((check, _) => checks.failed.has(check)) { return :failed_retest }
  if repair.touched.any((check, _) => checks.wired.has(check) and not checks.worked.has(check)) {
    return :awaiting_retest
  }

  for check, outcome in repair.touched {
    if outcome is :failed and not checks.worked.has(check) { return :not_proved(:cut_off(check)) }
  }

  crossing = drawn.log.observations.keys().filter(
    check => checks.worked.has(check) and repair.subject.is_on(drawn.log.observations[check].route)
  )
  prove every check: Check {
    if works(drawn, check) and relies_on(drawn.wiring.links, repair.subject, check) {
      crossing.has(check)
    }
  } by {
    came_by_it(drawn, repair.subject, check)
  }

  if any_relies_on(drawn.wiring.links, repair.subject, crossing) { return :verified }
  if crossing.first() is some(check) {
    return :not_proved(:way_round(check, part_beside(drawn.route(check), repair.subject)))
  }

  :not_proved(if drawn.has(repair.subject) { :no_success } else { :removed })
}

// A part of the route that comes neither before the subject nor after it.
fn part_beside(route: [Link], chosen: Subject) -> Int? {
  (start, end) = chosen.ends()
  (before, after) = (routes.upstream(route, start), routes.downstream(route, end))
  route.map(link => link.to).first_where(part => not before.has(part) and not after.has(part))
}

fn any_relies_on(links: [Link], subject: Subject, checks: [Check]) -> Bool {
  claim result == any check in checks { relies_on(links, subject, check) }

  others = links.filter(link => not subject.is_at(link))
  prove every check: Check {
    relies_on(links, subject, check) != paths.leads(others, check.detector, check.equipment)
  }

  detectors = Set.of(checks.map(check => check.detector))
  for detector in detectors {
    invariant every check in checks {
      _rest.has(check.detector) or paths.leads(others, check.detector, check.equipment)
    }

    reached = routes.downstream(others, detector)
    if checks.any(check => check.detector == detector and not reached.has(check.equipment)) {
      return true
    }
  }

  false
}

// What a success had no way round is on the route that was kept with it.
proof fn came_by_it(drawn: Sheet, subject: Subject, check: Check) {
  require works(drawn, check) and relies_on(drawn.wiring.links, subject, check)
  claim subject.is_on(drawn.log.observations[check].route)

  links = drawn.wiring.links
  route = drawn.log.observations[check].route
  paths.leads_if_crossed(links, route[0], check.detector, check.equipment)
  prove every way: Way {
    if joins(links, way, check.detector, check.equipment) { subject.is_on(route) }
  } by {
    paths.crosses_each_step(links, way, check.detector, check.equipment)
  }
}

// The harm would be to sign off a repair on the strength of what was seen before it.
pub proof fn verified_only_by_later_marks(drawn: Sheet, at: Int) {
  require 0 <= at < drawn.log.repairs.size and is_status(drawn, drawn.log.repairs[at], :verified)

  spec repair = drawn.log.repairs[at]
  claim every check, outcome in repair.touched {
    if outcome is :failed { has_worked_since(drawn, check, at) }
  }

  claim any check: Check {
    has_worked_since(drawn, check, at) and relies_on(drawn.wiring.links, repair.subject, check)
  }

  // Had such a success been marked before the repair, it would have been touched.
  prove every check: Check {
    if works(drawn, check) and relies_on(drawn.wiring.links, repair.subject, check) {
      has_worked_since(drawn, check, at)
    }
  } by {
    came_by_it(drawn, repair.subject, check)
    prove not logbook.is_touched_by(drawn.log.repairs, at, drawn.log.observations[check])
  }
}

spec fn has_worked_since(drawn: Sheet, check: Check, at: Int) -> Bool {
  drawn.log.observations.get(check) is some(seen)
    and seen.outcome is :worked
    and seen.repairs_before > at
}
