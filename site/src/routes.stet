// Follows a signal along the links.
import ./paths { Link, Way, can_cross, joins, leads, must_cross }

// The parts that a signal from `start` gets to, including `start`.
pub fn downstream(links: [Link], start: Int) -> Set<Int> {
  claim every part: Int { result.has(part) == leads(links, start, part) }

  var found = Set.of([start])
  proof paths.leads_to_itself(links, start)
  loop {
    invariant found.has(start) and every part in found { leads(links, start, part) }

    next = links.first_where(link => found.has(link.from) and not found.has(link.to)) else break
    proof paths.leads_along(links, next)
    proof paths.leads_onward(links, start, next.from, next.to)
    found.add(next.to)
  }

  prove every part: Int {
    if leads(links, start, part) { found.has(part) }
  } by {
    paths.stays_on_its_side(links, found, true, start, part)
  }

  found
}

// The parts whose signals get to `end`, including `end`.
fn upstream(links: [Link], end: Int) -> Set<Int> {
  claim every part: Int { result.has(part) == leads(links, part, end) }

  var found = Set.of([end])
  proof paths.leads_to_itself(links, end)
  loop {
    invariant found.has(end) and every part in found { leads(links, part, end) }

    next = links.first_where(link => found.has(link.to) and not found.has(link.from)) else break
    proof paths.leads_along(links, next)
    proof paths.leads_onward(links, next.from, next.to, end)
    found.add(next.from)
  }

  prove every part: Int {
    if not found.has(part) and leads(links, part, end) { false }
  } by {
    paths.stays_on_its_side(links, found, false, part, end)
  }

  found
}

// Every link that the signal can cross between two parts, by any of its ways.
pub fn route(links: [Link], from: Int, to: Int) -> List<Link> {
  claim every link: Link { result.has(link) == can_cross(links, link, from, to) }

  fed = downstream(links, from)
  feeding = upstream(links, to)
  links.filter(link => fed.has(link.from) and feeding.has(link.to))
}

// Whether cutting this one link would leave the signal no way through.
pub fn needs(links: [Link], link: Link, from: Int, to: Int) -> Bool {
  claim result == must_cross(links, link, from, to)

  others = links.filter(other => other != link)
  prove every way: Way {
    joins(others, way, from, to) == (joins(links, way, from, to) and not way.steps.has(link))
  }

  not downstream(others, from).has(to)
}
