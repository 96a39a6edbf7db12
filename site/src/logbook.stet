// What the inspector saw, and what was repaired. Nothing here says "stale": each observation keeps
// the route that it was made on, and is compared with the wiring whenever it's read. So an edit has
// nothing to update, and undoing one has nothing to put back. Nor does anything say "retest": each
// observation keeps its place among the repairs, and is compared with those that came after it.
import time { Date }
import ./paths { Link, can_cross }
import ./repairs { Repair, Subject }
import ./routes

// One thing to check: that tripping this detector operates this piece of equipment.
pub data Check { detector: Int, equipment: Int }

// A part's own results are those of the checks that it's an end of.
pub fn Check.has_end(self, number: Int) -> Bool { @detector == number or @equipment == number }

pub type Outcome = worked | failed
pub data Observation { outcome: Outcome, route: List<Link>, repairs_before: Int = 0 }

pub type Reading = untested | stale | retest | worked | failed

pub fn Outcome.reading(self) -> Reading {
  if self is :worked { :worked } else { :failed }
}

// Whether someone still has to go and look.
pub fn Reading.is_open(self) -> Bool { self is :untested | :stale | :retest }

pub type Logbook {
  pub readonly observations: Map<Check, Observation>,
  pub readonly repairs: List<Repair>,  // The oldest is first.
}
  claim every check, seen in @observations { agrees_with(@repairs, check, seen) }

pub fn Logbook.new(take repairs: List<Repair> = []) -> Logbook {
  Logbook { observations: Map(), repairs }
}

// Whether the result has a place among the repairs, and each later one lists it just if it's
// touched.
pub spec fn agrees_with(recorded: [Repair], check: Check, seen: Observation) -> Bool {
  0 <= seen.repairs_before <= recorded.size
    and every at in seen.repairs_before..recorded.size { lists_rightly(recorded[at], check, seen) }
}

fn lists_rightly(later: Repair, check: Check, seen: Observation) -> Bool {
  listed = later.touched.get(check)
  if later.subject.is_on(seen.route) { listed == seen.outcome } else { listed is none }
}

pub fn Logbook.admits(self, check: Check, seen: Observation) -> Bool {
  claim result == agrees_with(@repairs, check, seen)

  0 <= seen.repairs_before <= @repairs.size
    and @repairs[seen.repairs_before..].all(later => lists_rightly(later, check, seen))
}

// A repair touches each result marked before it whose route, as it was then, includes its subject.
pub spec fn is_touched_by(recorded: [Repair], at: Int, seen: Observation) -> Bool {
  0 <= seen.repairs_before <= at < recorded.size and recorded[at].subject.is_on(seen.route)
}

pub spec fn is_touched(recorded: [Repair], seen: Observation) -> Bool {
  any at in 0..recorded.size { is_touched_by(recorded, at, seen) }
}

// Whether `route` is just the links that the check's signal can cross.
pub spec fn is_route(route: [Link], links: [Link], check: Check) -> Bool {
  every link: Link {
    route.has(link) == can_cross(links, link, check.detector, check.equipment)
  }
}

// Whether the check had this outcome, on the route that it has now, and no repair has touched it.
pub spec fn shows(log: Logbook, links: [Link], check: Check, outcome: Outcome) -> Bool {
  seen = log.observations.get(check) else return false
  seen.outcome == outcome
    and is_route(seen.route, links, check)
    and not is_touched(log.repairs, seen)
}

pub spec fn needs_retest(log: Logbook, links: [Link], check: Check) -> Bool {
  seen = log.observations.get(check) else return false
  is_route(seen.route, links, check) and is_touched(log.repairs, seen)
}

pub fn Logbook.reading(self, links: [Link], check: Check) -> Reading {
  claim (result is :untested) == not @observations.has(check)
  claim (result is :worked) == shows(self, links, check, :worked)
  claim (result is :failed) == shows(self, links, check, :failed)
  claim (result is :retest) == needs_retest(self, links, check)

  seen = @observations.get(check) else return :untested
  route = routes.route(links, check.detector, check.equipment)
  if not have_same_links(seen.route, route) { return :stale }
  if @repairs[seen.repairs_before..].any(later => later.subject.is_on(seen.route)) {
    return :retest
  }

  seen.outcome.reading()
}

// The repairs that touch this check's result, oldest first.
pub fn Logbook.touching(self, check: Check) -> List<Repair> {
  seen = @observations.get(check) else return []
  @repairs[seen.repairs_before..].filter(later => later.subject.is_on(seen.route))
}

fn have_same_links(a: [Link], b: [Link]) -> Bool {
  a.all(link => b.has(link)) and b.all(link => a.has(link))
}

// A result goes stale if its route gains or loses a link, and otherwise reads as it did.
pub proof fn stale_just_if_rerouted(log: Logbook, before: [Link], after: [Link], check: Check) {
  require log.reading(before, check) is :worked | :failed | :retest

  spec is_rerouted = any link: Link {
    can_cross(before, link, check.detector, check.equipment)
      != can_cross(after, link, check.detector, check.equipment)
  }

  claim log.reading(after, check) == if is_rerouted { :stale } else { log.reading(before, check) }
}

// When links are only taken away, a result avoids going stale just if all of its route is left.
pub proof fn stale_just_if_cut(log: Logbook, before: [Link], after: [Link]) {
  require every link in after { before.has(link) }
  claim every check, seen in log.observations {
    if is_route(seen.route, before, check) {
      is_route(seen.route, after, check) == every link in seen.route { after.has(link) }
    }
  } by {
    if every link in seen.route { after.has(link) } {
      paths.keeps_its_route(before, after, check.detector, check.equipment)
    }
  }
}

// Whether one of the equipment's results had this outcome, and now reads like this.
spec fn has_result(
  log: Logbook,
  links: [Link],
  equipment: Int,
  outcome: Outcome,
  reading: Reading,
) -> Bool {
  any check, seen in log.observations {
    check.equipment == equipment and seen.outcome == outcome and match reading {
      :stale => not is_route(seen.route, links, check)
      :retest => needs_retest(log, links, check)
      else => shows(log, links, check, outcome)
    }
  }
}

// Sums up one piece of equipment over all of its detectors. One failure outweighs any successes,
// even if it's stale or has been repaired.
pub fn Logbook.overall(self, links: [Link], equipment: Int) -> Reading {
  claim (result is :untested) == every check, _ in @observations { check.equipment != equipment }
  claim result
    == if has_result(self, links, equipment, :failed, :failed) {
      :failed
    } else if has_result(self, links, equipment, :failed, :retest) {
      :retest
    } else if has_result(self, links, equipment, :failed, :stale) {
      :stale
    } else if has_result(self, links, equipment, :worked, :worked) {
      :worked
    } else if has_result(self, links, equipment, :worked, :retest) {
      :retest
    } else if has_result(self, links, equipment, :worked, :stale) {
      :stale
    } else {
      :untested
    }

  // The harm would be to pass equipment that failed, and that nobody has tried again.
  claim every check, seen in @observations {
    if check.equipment == equipment and seen.outcome is :failed { result is not :worked }
  }

  if not @observations.any((check, _) => check.equipment == equipment) { return :untested }
  has_failure =
    @observations.any((check, seen) => check.equipment == equipment and seen.outcome is :failed)
  worst: Outcome = if has_failure { :failed } else { :worked }
  var has_retest = false
  for check, seen in @observations {
    invariant if has_retest { has_result(self, links, equipment, worst, :retest) }
    invariant every done, was in @observations {
      if not _rest.has(done) and done.equipment == equipment and was.outcome == worst {
        not shows(self, links, done, worst) and (has_retest or not is_route(was.route, links, done))
      }
    }

    if check.equipment != equipment or seen.outcome != worst { continue }
    match @reading(links, check) {
      :stale => {}
      :retest => has_retest = true
      else => return worst.reading()
    }
  }

  if has_retest { :retest } else { :stale }
}

pub fn Logbook.record(edit self, check: Check, take seen: Observation) {
  proved require agrees_with(@repairs, check, seen)

  @observations[check] = seen
}

pub fn Logbook.forget(edit self, check: Check) {
  claim not @observations.has(check)
  claim every other: Check {
    other == check or @observations.get(other) == (old @observations).get(other)
  }

  @observations.retain((other, _) => other != check)
}

pub fn Logbook.forget_part(edit self, number: Int) {
  @observations.retain((check, _) => not check.has_end(number))
}

pub fn Logbook.record_repair(
  edit self,
  day: Date,
  subject: Subject,
  note: Str,
  take names: Map<Int, Text>,
) {
  @repairs.push(Repair { day, subject, note, touched: @outcomes_by(subject), names })
}

fn Logbook.outcomes_by(self, subject: Subject) -> Map<Check, Outcome> {
  claim every check: Check { result.get(check) == @outcome_by(subject, check) }

  var touched = Map<Check, Outcome>()
  for check, seen in @observations {
    invariant every other: Check {
      touched.get(other) == if _rest.has(other) { none } else { @outcome_by(subject, other) }
    }

    if subject.is_on(seen.route) { touched[check] = seen.outcome }
  }

  touched
}

// The check's outcome, if it has one whose route included the subject.
pub spec fn Logbook.outcome_by(self, subject: Subject, check: Check) -> Outcome? {
  seen = @observations.get(check) else return none
  if subject.is_on(seen.route) { seen.outcome } else { none }
}

pub fn Logbook.withdraw(edit self, at: Int) {
  require 0 <= at < @repairs.size

  _ = @repairs.remove(at)
  for _, edit seen in @observations {
    if seen.repairs_before > at { seen.repairs_before -= 1 }
  }
}
