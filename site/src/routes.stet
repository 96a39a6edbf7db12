// Follows a signal along the links.
import ./paths { Link, Way, can_cross, joins, leads, must_cross }

// The parts that a signal from `start` gets to, including `start`.
pub fn downstream(links: [Link], start: Int) -> Set<Int> {
  claim every part: Int { result.has(part) == leads(links, start, part) }

  var found = Set.of([start])

  // The signal gets to `start` by a way that has no steps.
  proof paths.leads_to_itself(links, start)
  var has_grown = true
  while has_grown {
    invariant found.has(start) and every part in found { leads(links, start, part) }

    // Once a sweep adds nothing, no link leads out of what has been found.
    invariant has_grown or every link in links { found.has(link.to) or not found.has(link.from) }

    has_grown = false
    for at, link in links {
      invariant has_grown
        or every done in links[..at] { found.has(done.to) or not found.has(done.from) }

      if not found.has(link.from) or found.has(link.to) { continue }
      proof paths.leads_along(links, link)
      proof paths.leads_onward(links, start, link.from, link.to)
      found.add(link.to)
      has_grown = true
    }
  }

  prove every part: Int {
    if leads(links, start, part) { found.has(part) }
  } by {
    paths.stays_on_its_side(links, found, true, start, part)
  }

  found
}

// The parts whose signals get to `end`, including `end`.
pub fn upstream(links: [Link], end: Int) -> Set<Int> {
  claim every part: Int { result.has(part) == leads(links, part, end) }

  var found = Set.of([end])
  var has_grown = true
  while has_grown {
    invariant found.has(end) and every part in found { leads(links, part, end) }

    // Once a sweep adds nothing, no link leads into what has been found.
    invariant has_grown or every link in links { found.has(link.from) or not found.has(link.to) }

    has_grown = false
    for at, link in reverse links {
      invariant has_grown
        or every done in links[at..] { found.has(done.from) or not found.has(done.to) }

      if not found.has(link.to) or found.has(link.from) { continue }
      proof paths.leads_along(links, link)
      proof paths.leads_onward(links, link.from, link.to, end)
      found.add(link.from)
      has_grown = true
    }
  }

  prove every part: Int {
    if not found.has(part) and leads(links, part, end) { false }
  } by {
    paths.stays_on_its_side(links, found, false, part, end)
  }

  found
}

// Every link that the signal can cross between two parts, by any of its ways.
pub fn route(links: [Link], from: Int, to: Int) -> List<Link> {
  claim every link: Link { result.has(link) == can_cross(links, link, from, to) }
  claim every way: Way { joins(result, way, from, to) == joins(links, way, from, to) } by {
    if joins(links, way, from, to) { paths.crosses_each_step(links, way, from, to) }
  }

  fed = downstream(links, from)
  feeding = upstream(links, to)
  links.filter(link => fed.has(link.from) and feeding.has(link.to))
}

// The links of the route that the signal has no way round.
pub fn sole_links(links: [Link], from: Int, to: Int) -> List<Link> {
  claim every link: Link {
    result.has(link) == (can_cross(links, link, from, to) and must_cross(links, link, from, to))
  }

  // A way round could only be on the route, which is much quicker to search than the whole sheet.
  crossed = route(links, from, to)
  crossed.filter(link => needs(crossed, link, from, to))
}

// Whether cutting this one link would leave the signal no way through.
fn needs(links: [Link], link: Link, from: Int, to: Int) -> Bool {
  claim result == must_cross(links, link, from, to)

  others = links.filter(other => other != link)
  prove every way: Way {
    joins(others, way, from, to) == (joins(links, way, from, to) and not way.steps.has(link))
  }

  not downstream(others, from).has(to)
}
