import ./model { Few, all_ways, links_of, log_of, rising_links }

test "the bell proves the link that it shares with the door" {
  links = links_of([(1, 2), (2, 3), (2, 4), (4, 5), (4, 6)])
  found = diagnose(log_of(links, [(1, 3, :worked), (1, 5, :failed)]), links)
  expect found.proved == links_of([(1, 2), (2, 3)])
  expect found.suspects == links_of([(2, 4), (4, 5)])
}

test "a success by either of two branches proves neither" {
  links = links_of([(1, 2), (2, 3), (2, 4), (3, 5), (4, 5), (5, 6), (3, 7)])
  found = diagnose(log_of(links, [(1, 6, :worked), (1, 7, :failed)]), links)
  expect found.proved == links_of([(1, 2), (5, 6)])
  expect found.suspects == links_of([(2, 3), (3, 7)])
}

test "stale results neither prove nor accuse" {
  links = links_of([(1, 2), (2, 3), (2, 4)])
  log = log_of(links, [(1, 3, :worked), (1, 4, :failed)])
  expect diagnose(log, links + links_of([(1, 5), (5, 2)])) == Diagnosis { proved: [], suspects: [] }
}

test "in a building with breaks, each failure has a hatched link that's really broken" (
  pairs: List<(Few, Few)>,
  breaks: List<(Few, Few)>,
  tried: List<(Few, Few)>,
) {
  links = rising_links(pairs + breaks)
  broken = rising_links(breaks)
  var results = List<(Int, Int, Outcome)>(), failed_ways = List<List<Link>>()
  for check in rising_links(tried) {
    ways = all_ways(links, check.from, check.to)
    works = ways.any(way => not way.any(link => broken.has(link)))
    results.push((check.from, check.to, if works { :worked } else { :failed }))
    if not works { failed_ways += ways }
  }

  found = diagnose(log_of(links, results), links)
  expect not broken.any(link => found.proved.has(link))
  expect failed_ways.all(way => way.any(link => broken.has(link) and found.suspects.has(link)))
}
