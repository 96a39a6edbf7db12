// What the results say about each link.
import ./logbook { Check, Logbook, Outcome, shows }
import ./paths { Link, Way, can_cross, joins, must_cross }
import ./routes

pub data Diagnosis { proved: List<Link>, suspects: List<Link> }

pub table Standing | title: Str {
  suspect          | "Suspect"
  proved           | "Proved"
  unproved         | "Not proved"
}

pub fn Diagnosis.standing(self, link: Link) -> Standing {
  claim (result is :suspect) == @suspects.has(link)
  claim (result is :proved) == (@proved.has(link) and not @suspects.has(link))

  if @suspects.has(link) { :suspect } else if @proved.has(link) { :proved } else { :unproved }
}

spec fn is_on_route(links: [Link], link: Link, check: Check) -> Bool {
  can_cross(links, link, check.detector, check.equipment)
}

pub spec fn is_only_way(links: [Link], link: Link, check: Check) -> Bool {
  is_on_route(links, link, check) and must_cross(links, link, check.detector, check.equipment)
}

// A success proves a link only when the signal had no other route.
spec fn is_proved(log: Logbook, links: [Link], link: Link) -> Bool {
  any check: Check {
    shows(log, links, check, :worked) and is_only_way(links, link, check)
  }
}

spec fn leads_to_failure(log: Logbook, links: [Link], link: Link) -> Bool {
  any check: Check {
    shows(log, links, check, :failed) and is_on_route(links, link, check)
  }
}

pub fn diagnose(log: Logbook, links: [Link]) -> Diagnosis {
  claim every link: Link { result.proved.has(link) == is_proved(log, links, link) }
  claim every link: Link {
    result.suspects.has(link)
      == (leads_to_failure(log, links, link) and not is_proved(log, links, link))
  }

  proved = proved_by_any(links, checks_that(log, links, :worked))
  failing = crossed_by_any(links, checks_that(log, links, :failed))
  Diagnosis {
    proved: links.filter(link => proved.has(link)),
    suspects: links.filter(link => failing.has(link) and not proved.has(link)),
  }
}

// The checks whose current result has this outcome. That leaves out both STALE and RETEST.
pub fn checks_that(log: Logbook, links: [Link], outcome: Outcome) -> List<Check> {
  claim every check: Check { result.has(check) == shows(log, links, check, outcome) }

  log.observations.keys().filter(check => log.reading(links, check) == outcome.reading())
}

// The links that are proved if this check works.
pub fn proved_by(links: [Link], check: Check) -> List<Link> {
  claim every link: Link { result.has(link) == is_only_way(links, link, check) }

  routes.sole_links(links, check.detector, check.equipment)
}

fn proved_by_any(links: [Link], checks: [Check]) -> Set<Link> {
  claim every link: Link {
    result.has(link) == any check in checks { is_only_way(links, link, check) }
  }

  var found = Set<Link>()
  for check in checks { add_all(edit found, proved_by(links, check)) }

  found
}

fn crossed_by_any(links: [Link], checks: [Check]) -> Set<Link> {
  claim every link: Link {
    result.has(link) == any check in checks { is_on_route(links, link, check) }
  }

  var found = Set<Link>()
  for check in checks {
    add_all(edit found, routes.route(links, check.detector, check.equipment))
  }

  found
}

fn add_all(edit found: Set<Link>, links: [Link]) {
  claim every link: Link {
    found.has(link) == ((old found).has(link) or links.has(link))
  }

  for link in links { found.add(link) }
}

// What really happens in a building whose `broken` links carry nothing.
pub spec fn really_works(links: [Link], broken: [Link], check: Check) -> Bool {
  any way: Way {
    joins(links, way, check.detector, check.equipment)
      and every link in broken { not way.steps.has(link) }
  }
}

// The harm would be to send the technician past the fault. So long as what's marked as worked
// really does work, a broken link is never called proved, however many are broken.
pub proof fn never_clears_a_broken_link(log: Logbook, links: [Link], broken: [Link]) {
  require every check: Check {
    if shows(log, links, check, :worked) { really_works(links, broken, check) }
  }

  spec found = diagnose(log, links)
  claim every link in broken { not found.proved.has(link) }
  claim every link in broken {
    if leads_to_failure(log, links, link) { found.suspects.has(link) }
  }
}
