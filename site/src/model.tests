// A slow and obvious model of the rules, which lists every way through the links.
import time { Date }
import ./logbook { Check, Logbook, Observation, Outcome }
import ./paths { Link }

// With so few parts, generated links often meet, branch and join again.
pub type Few = Int where 0 <= it <= 6

pub const day = Date { year: 2027, month: 1, day: 8 }

pub fn links_of(pairs: [(Int, Int)]) -> List<Link> { pairs.map(((from, to)) => Link { from, to }) }

// Each link goes from a lower number to a higher one, so there's no loop.
pub fn rising_links(pairs: [(Few, Few)]) -> List<Link> {
  var links = List<Link>()
  for (a, b) in pairs {
    link = Link { from: min(a, b), to: max(a, b) }
    if a != b and not links.has(link) { links.push(link) }
  }

  links
}

pub fn all_ways(links: [Link], from: Int, to: Int) -> List<List<Link>> {
  if from == to { return [[]] }
  var ways = List<List<Link>>()
  for link in links {
    if link.from != from { continue }
    for rest in all_ways(links, link.to, to) { ways.push([link] + rest) }
  }

  ways
}

// Each result is a detector, a piece of equipment and what it did.
pub fn log_of(links: [Link], results: [(Int, Int, Outcome)]) -> Logbook {
  var log = Logbook()
  for (detector, equipment, outcome) in results {
    ways = all_ways(links, detector, equipment)
    route = links.filter(link => ways.any(way => way.has(link)))
    log.record(Check { detector, equipment }, Observation { outcome, route })
  }

  log
}
