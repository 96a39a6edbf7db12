// What the inspector saw. Nothing here says "stale": each observation keeps the route that it was
// made on, and is compared with the wiring whenever it's read. So an edit has nothing to update,
// and undoing one has nothing to put back.
import ./paths { Link, can_cross }
import ./routes

// One thing to check: that tripping this detector operates this piece of equipment.
pub data Check { detector: Int, equipment: Int }

pub type Outcome = worked | failed
pub data Observation { outcome: Outcome, route: List<Link> }

pub type Reading = untested | stale | worked | failed

pub fn Outcome.reading(self) -> Reading {
  if self is :worked { :worked } else { :failed }
}

// Whether someone still has to go and look.
pub fn Reading.is_open(self) -> Bool { self is :untested | :stale }

pub type Logbook { pub readonly observations: Map<Check, Observation> }

pub fn Logbook.new() -> Logbook { Logbook { observations: Map() } }

// Whether `route` is just the links that the check's signal can cross.
pub spec fn is_route(route: [Link], links: [Link], check: Check) -> Bool {
  every link: Link {
    route.has(link) == can_cross(links, link, check.detector, check.equipment)
  }
}

// Whether the check had this outcome, on the route that it has now.
pub spec fn shows(log: Logbook, links: [Link], check: Check, outcome: Outcome) -> Bool {
  seen = log.observations.get(check) else return false
  seen.outcome == outcome and is_route(seen.route, links, check)
}

pub fn Logbook.reading(self, links: [Link], check: Check) -> Reading {
  claim (result is :untested) == not @observations.has(check)
  claim (result is :worked) == shows(self, links, check, :worked)
  claim (result is :failed) == shows(self, links, check, :failed)

  seen = @observations.get(check) else return :untested
  route = routes.route(links, check.detector, check.equipment)
  if not have_same_links(seen.route, route) { return :stale }
  seen.outcome.reading()
}

fn have_same_links(a: [Link], b: [Link]) -> Bool {
  a.all(link => b.has(link)) and b.all(link => a.has(link))
}

// A result goes stale if its route gains or loses a link, and otherwise reads as it did.
pub proof fn stale_just_if_rerouted(log: Logbook, before: [Link], after: [Link], check: Check) {
  require log.reading(before, check) is :worked | :failed

  spec is_rerouted = any link: Link {
    can_cross(before, link, check.detector, check.equipment)
      != can_cross(after, link, check.detector, check.equipment)
  }

  claim log.reading(after, check) == if is_rerouted { :stale } else { log.reading(before, check) }
}

// When links are only taken away, a result stays current just if all of its route is left.
pub proof fn stale_just_if_cut(log: Logbook, before: [Link], after: [Link]) {
  require every link in after { before.has(link) }
  claim every check, seen in log.observations {
    if is_route(seen.route, before, check) {
      is_route(seen.route, after, check) == every link in seen.route { after.has(link) }
    }
  } by {
    if every link in seen.route { after.has(link) } {
      paths.keeps_its_route(before, after, check.detector, check.equipment)
    }
  }
}

// Sums up one piece of equipment over all of its detectors. One failure outweighs any successes,
// even if it's stale.
pub fn Logbook.overall(self, links: [Link], equipment: Int) -> Reading {
  claim (result is :untested) == every check, _ in @observations { check.equipment != equipment }
  claim (result is :failed) == any check, _ in @observations {
    check.equipment == equipment and shows(self, links, check, :failed)
  }

  spec has_stale_failure = any check, seen in @observations {
    check.equipment == equipment
      and seen.outcome is :failed
      and not is_route(seen.route, links, check)
  }

  spec has_current_success = any check, _ in @observations {
    check.equipment == equipment and shows(self, links, check, :worked)
  }

  claim if result is not :failed {
    (result is :worked) == (has_current_success and not has_stale_failure)
  }

  // The harm would be to pass equipment that failed, and that nobody has tried again.
  claim every check, seen in @observations {
    if check.equipment == equipment and seen.outcome is :failed { result is not :worked }
  }

  if not @observations.any((check, _) => check.equipment == equipment) { return :untested }
  has_failure =
    @observations.any((check, seen) => check.equipment == equipment and seen.outcome is :failed)
  worst: Outcome = if has_failure { :failed } else { :worked }
  for check, seen in @observations {
    if check.equipment != equipment or seen.outcome != worst { continue }
    if @reading(links, check) is not :stale { return worst.reading() }
  }

  :stale
}

pub fn Logbook.record(edit self, check: Check, take seen: Observation) {
  @observations[check] = seen
}

pub fn Logbook.forget(edit self, check: Check) {
  claim not @observations.has(check)
  claim every other: Check {
    other == check or @observations.get(other) == (old @observations).get(other)
  }

  @observations.retain((other, _) => other != check)
}

pub fn Logbook.forget_part(edit self, number: Int) {
  @observations.retain((check, _) => check.detector != number and check.equipment != number)
}
