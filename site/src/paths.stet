// What it means for a signal to get from one part to another. The claims in the other files are
// written in these words. Only Link is built into the page.

// A link carries the signal one way, between the parts that have these numbers.
pub data Link { from: Int, to: Int }

pub spec data Way { steps: [Link] }

pub spec fn touches(link: Link, part: Int) -> Bool { link.from == part or link.to == part }

// Whether `way` is some of the links, laid end to end, from one part to the other.
pub spec fn joins(links: [Link], way: Way, from: Int, to: Int) -> Bool {
  steps = way.steps
  if steps.is_empty() { return from == to }
  steps[0].from == from
    and steps[steps.size - 1].to == to
    and (every link in steps { links.has(link) })
    and (every i in 1..steps.size { steps[i - 1].to == steps[i].from })
}

pub spec fn leads(links: [Link], from: Int, to: Int) -> Bool {
  opaque
  any way: Way { joins(links, way, from, to) }
}

// Whether the signal can go through `link` on its way.
pub spec fn can_cross(links: [Link], link: Link, from: Int, to: Int) -> Bool {
  links.has(link) and leads(links, from, link.from) and leads(links, link.to, to)
}

// Whether the signal has no way round `link`.
pub spec fn must_cross(links: [Link], link: Link, from: Int, to: Int) -> Bool {
  opaque
  every way: Way {
    if joins(links, way, from, to) { way.steps.has(link) }
  }
}

pub proof fn leads_to_itself(links: [Link], part: Int) { claim leads(links, part, part) }

pub proof fn leads_along(links: [Link], link: Link) {
  require links.has(link)
  claim leads(links, link.from, link.to)

  prove joins(links, Way { steps: [link] }, link.from, link.to)
}

pub proof fn leads_onward(links: [Link], from: Int, middle: Int, to: Int) {
  require leads(links, from, middle) and leads(links, middle, to)
  claim leads(links, from, to)

  prove every first: Way {
    every second: Way {
      if joins(links, first, from, middle) and joins(links, second, middle, to) {
        leads(links, from, to)
      }
    }
  } by {
    prove joins(links, Way { steps: first.steps + second.steps }, from, to)
  }
}

// A link lengthens any way that ends at its start, or starts at its end.
pub proof fn leads_across(links: [Link], link: Link, from: Int, to: Int) {
  require links.has(link)
  claim if leads(links, from, link.from) { leads(links, from, link.to) }
  claim if leads(links, link.to, to) { leads(links, link.from, to) }

  leads_along(links, link)
  if leads(links, from, link.from) { leads_onward(links, from, link.from, link.to) }

  // Likewise for a way that starts at its end.
  if leads(links, link.to, to) { leads_onward(links, link.from, link.to, to) }
}

pub proof fn leads_if_crossed(links: [Link], link: Link, from: Int, to: Int) {
  claim if can_cross(links, link, from, to) { leads(links, from, to) } by {
    // The stretch before the link, the link and the stretch after it join up.
    leads_along(links, link)
    leads_onward(links, from, link.from, link.to)

    // This adds the stretch after it.
    leads_onward(links, from, link.to, to)
  }
}

pub proof fn crosses_each_step(links: [Link], way: Way, from: Int, to: Int) {
  require joins(links, way, from, to)
  claim every link in way.steps { can_cross(links, link, from, to) }

  prove every at in 0..way.steps.size { can_cross(links, way.steps[at], from, to) } by {
    prove joins(links, Way { steps: way.steps[..at] }, from, way.steps[at].from)
    prove joins(links, Way { steps: way.steps[at + 1..] }, way.steps[at].to, to)
  }
}

pub proof fn crosses_if_leads(links: [Link], from: Int, to: Int) {
  require leads(links, from, to) and from != to
  claim any link: Link { can_cross(links, link, from, to) }

  prove every way: Way {
    if joins(links, way, from, to) { can_cross(links, way.steps[0], from, to) }
  } by {
    crosses_each_step(links, way, from, to)
  }
}

// Taking away links that the signal couldn't cross leaves its route as it was.
pub proof fn keeps_its_route(before: [Link], after: [Link], from: Int, to: Int) {
  require every link in after { before.has(link) }
  require every link in before { after.has(link) or not can_cross(before, link, from, to) }
  claim every link: Link {
    can_cross(after, link, from, to) == can_cross(before, link, from, to)
  }

  // The stretches on each side of a crossed link are on the route, and so are kept.
  prove every link: Link {
    if can_cross(before, link, from, to) { can_cross(after, link, from, to) }
  } by {
    leads_to_itself(before, from)

    // The stretch after the link ends where the route does.
    leads_to_itself(before, to)
    leads_along(before, link)
    leads_onward(before, from, link.from, link.to)

    // The link's start is on the route, as its end is.
    leads_onward(before, link.from, link.to, to)
    keeps_stretch(before, after, from, from, link.from, to)
    keeps_stretch(before, after, from, link.to, to, to)
  }

  // Fewer links can't open a new way.
  prove every link: Link {
    if can_cross(after, link, from, to) { can_cross(before, link, from, to) }
  } by {
    // The stretch before the link was there already.
    leads_with_more(after, before, from, link.from)

    // So was the stretch after it.
    leads_with_more(after, before, link.to, to)
  }
}

// If all of a route is kept, then so is its stretch from `start` to `end`.
proof fn keeps_stretch(before: [Link], after: [Link], from: Int, start: Int, end: Int, to: Int) {
  require every link in before { after.has(link) or not can_cross(before, link, from, to) }
  require leads(before, from, start) and leads(before, start, end) and leads(before, end, to)
  claim leads(after, start, end)

  prove every way: Way {
    if joins(before, way, start, end) { joins(after, way, start, end) }
  } by {
    crosses_each_step(before, way, start, end)

    // Each step can be reached from `from`, and leads on to `to`.
    prove every link in way.steps { after.has(link) } by {
      leads_onward(before, from, start, link.from)

      // It gets there by way of `end`.
      leads_onward(before, link.to, end, to)
    }
  }
}

pub proof fn leads_with_more(links: [Link], more: [Link], from: Int, to: Int) {
  require every link in links { more.has(link) }
  claim if leads(links, from, to) { leads(more, from, to) }
}

// If no link goes from one side of a border to the other, then no signal does.
pub proof fn stays_on_its_side(links: [Link], parts: Set<Int>, inside: Bool, from: Int, to: Int) {
  require every link in links {
    if parts.has(link.from) == inside { parts.has(link.to) == inside }
  }

  require parts.has(from) == inside and leads(links, from, to)
  claim parts.has(to) == inside

  prove every way: Way {
    if joins(links, way, from, to) { parts.has(to) == inside }
  } by {
    prove every i in 0..way.steps.size { parts.has(way.steps[i].to) == inside }
  }
}
