import ./paths { Link, Way, joins, leads }
import ./routes

pub type Wiring { pub readonly links: List<Link> }
  // A signal never comes back to a part that it has left.
  claim every link in @links { not leads(@links, link.to, link.from) }
  // No link is drawn twice.
  claim every later in 0..@links.size {
    every earlier in 0..later { @links[earlier] != @links[later] }
  }

pub type Verdict = allowed | already_linked | would_loop

pub fn Wiring.new() -> Wiring { Wiring { links: [] } }

pub fn Wiring.judge(self, link: Link) -> Verdict {
  claim (result is :would_loop) == leads(@links, link.to, link.from)
  claim (result is :already_linked) == @links.has(link)

  if routes.downstream(@links, link.to).has(link.from) { return :would_loop }
  if @links.has(link) { :already_linked } else { :allowed }
}

// Returns false if the link is refused.
pub fn Wiring.add(edit self, link: Link) -> Bool {
  claim result == not (leads(old @links, link.to, link.from) or (old @links).has(link))
  claim if result { @links == old @links + [link] } else { identical(self, old self) }

  if @judge(link) is not :allowed { return false }
  proof stays_free_of_loops(@links, link)
  @links.push(link)
  true
}

pub fn Wiring.remove(edit self, unwanted: [Link]) {
  claim every link: Link {
    @links.has(link) == ((old @links).has(link) and not unwanted.has(link))
  }

  @links = @links.filter(link => not unwanted.has(link))
}

// The signal gets there by the old links alone, or by those on each side of the added one.
spec fn leads_with(links: [Link], added: Link, from: Int, to: Int) -> Bool {
  leads(links, from, to) or (leads(links, from, added.from) and leads(links, added.to, to))
}

proof fn each_step_leads_with(links: [Link], added: Link, way: Way, from: Int, to: Int, at: Int) {
  require joins(links + [added], way, from, to) and 0 <= at < way.steps.size
  claim leads_with(links, added, from, way.steps[at].to)

  step = way.steps[at]
  paths.leads_to_itself(links, from)
  paths.leads_to_itself(links, added.to)
  if at > 0 { each_step_leads_with(links, added, way, from, to, at - 1) }
  if step == added { return }
  paths.leads_along(links, step)

  // An old link lengthens the stretch before the added one, or else the stretch after it.
  if leads(links, from, step.from) {
    paths.leads_onward(links, from, step.from, step.to)
  } else {
    paths.leads_onward(links, added.to, step.from, step.to)
  }
}

proof fn stays_free_of_loops(links: [Link], added: Link) {
  require every link in links { not leads(links, link.to, link.from) }
  require not leads(links, added.to, added.from)
  claim every link in links + [added] { not leads(links + [added], link.to, link.from) }

  // The rest of any new loop would be an old way from the added link's end back to its start.
  prove every link in links { not leads_with(links, added, link.to, link.from) } by {
    if leads_with(links, added, link.to, link.from) {
      paths.leads_along(links, link)
      paths.leads_onward(links, added.to, link.from, link.to)

      // So the new link's end would already have led back to its start.
      paths.leads_onward(links, added.to, link.to, added.from)
    }
  }

  prove every link in links + [added] {
    every way: Way { not joins(links + [added], way, link.to, link.from) }
  } by {
    if joins(links + [added], way, link.to, link.from) and way.steps.size > 0 {
      each_step_leads_with(links, added, way, link.to, link.from, way.steps.size - 1)
    }
  }
}
