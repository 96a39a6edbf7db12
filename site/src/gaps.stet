// Whether one check could work while another fails. The lemmas at the end show that the search says
// so just when it's true.
import ./logbook { Check }
import ./paths { Link, Way, joins, leads }
import ./routes

// Whether all of one of the check's ways could be sound, as well as the proved links, and still
// leave the failure's signal no way through.
pub spec fn can_work_despite(links: [Link], proved: [Link], check: Check, failure: Check) -> Bool {
  opaque
  any way: Way {
    joins(links, way, check.detector, check.equipment)
      and not leads(proved + way.steps, failure.detector, failure.equipment)
  }
}

// The links have no loop, and the proved ones are among them.
pub spec fn is_wiring(links: [Link], proved: [Link]) -> Bool {
  (every link in links { not leads(links, link.to, link.from) })
    and every link in proved { links.has(link) }
}

// A check, and those of the links that its signal can cross.
pub type Trip { links: [Link], check: Check, route: List<Link> }
  claim every link in @route {
    paths.can_cross(@links, link, @check.detector, @check.equipment)
  }
  claim every way: Way {
    joins(@route, way, @check.detector, @check.equipment)
      == joins(@links, way, @check.detector, @check.equipment)
  }

pub fn Trip.new(links: [Link], check: Check) -> Trip {
  Trip { links, check, route: routes.route(links, check.detector, check.equipment) }
}

// By the proved links, a failed signal got to all of `reached`, and can't have got to any of
// `missed`. So nothing gets from the one to the other.
pub type Gap { proved: [Link], failure: Check, reached: Set<Int>, missed: Set<Int> }
  claim every part: Int {
    @reached.has(part) == leads(@proved, @failure.detector, part)
  }
  claim every part: Int {
    @missed.has(part) == leads(@proved, part, @failure.equipment)
  }

pub fn Gap.new(proved: [Link], failure: Check) -> Gap {
  Gap {
    proved,
    failure,
    reached: routes.downstream(proved, failure.detector),
    missed: routes.upstream(proved, failure.equipment),
  }
}

pub fn Gap.is_open(self) -> Bool { not @reached.has(@failure.equipment) }

// Whether the check has a way that doesn't pass a part that was reached, and later one that was
// missed. Such a way has an early stretch that leaves none of the first, and then a late one that
// enters none of the second.
pub fn Trip.can_avoid(self, gap: Gap) -> Bool {
  spec is_possible = can_work_despite(@links, gap.proved, @check, gap.failure)
  claim if is_possible { result }
  claim if result and is_wiring(@links, gap.proved) { is_possible }

  if not gap.is_open() {
    prove not is_possible
    return false
  }

  // Most routes keep clear of one side altogether, and need no search.
  if @keeps_clear_of(gap) {
    proof clear_route_avoids(self, gap)
    return true
  }

  early_links = @route.filter(link => not gap.reached.has(link.from))
  late_links = @route.filter(link => not gap.missed.has(link.to))
  early = routes.downstream(early_links, @check.detector)
  late = routes.upstream(late_links, @check.equipment)
  for middle in early {
    if not late.has(middle) { continue }
    proof stretches_avoid(gap, @links, early_links, late_links, @check, middle)
    return true
  }

  prove every way: Way {
    if joins(@links, way, @check.detector, @check.equipment) {
      leads(gap.proved + way.steps, gap.failure.detector, gap.failure.equipment)
    }
  } by {
    way_crosses(gap, @route, early_links, late_links, @check, way)
  }

  false
}

fn Trip.keeps_clear_of(self, gap: Gap) -> Bool {
  if @route.is_empty() { return false }
  @route.all(link => not gap.missed.has(link.to))
    or @route.all(link => not gap.reached.has(link.from))
}

proof fn clear_route_avoids(trip: Trip, gap: Gap) {
  require gap.is_open() and trip.keeps_clear_of(gap)
  claim if is_wiring(trip.links, gap.proved) {
    can_work_despite(trip.links, gap.proved, trip.check, gap.failure)
  }

  Trip { links, check, route } = trip

  // One of the two stretches is the whole way.
  if every link in route { not gap.missed.has(link.to) } {
    paths.leads_to_itself([], check.detector)
    stretches_avoid(gap, links, [], route, check, check.detector)
  } else {
    paths.leads_to_itself([], check.equipment)
    stretches_avoid(gap, links, route, [], check, check.equipment)
  }
}

// An early stretch and a late one that meet make a way that leaves the failure explained.
proof fn stretches_avoid(
  gap: Gap,
  links: [Link],
  early: [Link],
  late: [Link],
  check: Check,
  middle: Int,
) {
  require gap.is_open()
  require every link in early { links.has(link) and not gap.reached.has(link.from) }
  require every link in late { links.has(link) and not gap.missed.has(link.to) }
  require leads(early, check.detector, middle) and leads(late, middle, check.equipment)
  claim if is_wiring(links, gap.proved) { can_work_despite(links, gap.proved, check, gap.failure) }

  if not is_wiring(links, gap.proved) { return }
  prove every first: Way {
    every second: Way {
      if joins(early, first, check.detector, middle)
          and joins(late, second, middle, check.equipment) {
        can_work_despite(links, gap.proved, check, gap.failure)
      }
    }
  } by {
    paths.crosses_each_step(links, first, check.detector, middle)
    paths.crosses_each_step(links, second, middle, check.equipment)
    way_avoids(gap, links, Way { steps: first.steps + second.steps }, check, middle)
  }
}

// The only parts that the failed signal could get to, with the help of a way through `middle`.
spec fn is_penned(gap: Gap, links: [Link], middle: Int, part: Int) -> Bool {
  gap.reached.has(part) or (leads(links, middle, part) and not gap.missed.has(part))
}

proof fn way_avoids(gap: Gap, links: [Link], way: Way, check: Check, middle: Int) {
  require gap.is_open() and is_wiring(links, gap.proved)
  require joins(links, way, check.detector, check.equipment)
  require every link in way.steps {
    (leads(links, link.to, middle) and not gap.reached.has(link.from))
      or (leads(links, middle, link.from) and not gap.missed.has(link.to))
  }

  claim can_work_despite(links, gap.proved, check, gap.failure)

  (start, end) = (gap.failure.detector, gap.failure.equipment)
  sound = gap.proved + way.steps
  prove every link in sound {
    if is_penned(gap, links, middle, link.from) { is_penned(gap, links, middle, link.to) }
  } by {
    paths.leads_across(links, link, middle, middle)
    if gap.proved.has(link) { paths.leads_across(gap.proved, link, start, end) }

    // An early link that came after the middle would make a loop.
    if leads(links, link.to, middle) and leads(links, middle, link.from) {
      paths.leads_onward(links, link.to, middle, link.from)
    }
  }

  paths.leads_to_itself(gap.proved, start)
  paths.leads_to_itself(gap.proved, end)
  prove every other: Way {
    if joins(sound, other, start, end) { false }
  } by {
    prove every i in 0..other.steps.size { is_penned(gap, links, middle, other.steps[i].to) }
  }

  prove not leads(sound, start, end)
}

// If the two stretches can't meet, then any way would have carried the failed signal.
proof fn way_crosses(gap: Gap, route: [Link], early: [Link], late: [Link], check: Check, way: Way) {
  require every link in route { early.has(link) or gap.reached.has(link.from) }
  require every link in route { late.has(link) or gap.missed.has(link.to) }
  require every part: Int {
    not (leads(early, check.detector, part) and leads(late, part, check.equipment))
  }

  require joins(route, way, check.detector, check.equipment)
  claim leads(gap.proved + way.steps, gap.failure.detector, gap.failure.equipment)

  (start, end) = (gap.failure.detector, gap.failure.equipment)
  sound = gap.proved + way.steps
  if leads(sound, start, end) { return }
  paths.leads_to_itself(early, check.detector)
  paths.leads_to_itself(late, check.equipment)

  // It's early until it meets the failed signal, and late from then on, so it never gets to a part
  // that a late stretch could finish from.
  prove every link in way.steps {
    if is_unfinished(sound, early, late, check, start, link.from) {
      is_unfinished(sound, early, late, check, start, link.to)
    }
  } by {
    paths.leads_with_more(gap.proved, sound, start, link.from)
    paths.leads_with_more(gap.proved, sound, link.to, end)
    paths.leads_across(sound, link, start, end)
    if early.has(link) {
      paths.leads_across(early, link, check.detector, check.equipment)
    }

    if late.has(link) {
      paths.leads_across(late, link, check.detector, check.equipment)
    }

    if leads(sound, start, link.to) and leads(sound, link.to, end) {
      paths.leads_onward(sound, start, link.to, end)
    }
  }

  prove every i in 0..way.steps.size {
    is_unfinished(sound, early, late, check, start, way.steps[i].to)
  }
}

spec fn is_unfinished(
  sound: [Link],
  early: [Link],
  late: [Link],
  check: Check,
  start: Int,
  part: Int,
) -> Bool {
  (leads(early, check.detector, part) or leads(sound, start, part))
    and not leads(late, part, check.equipment)
}
