import ./model { Few, all_ways, links_of, rising_links }

// The signal splits at 2 and joins again at 5. There's a spur to 7, and another source at 8.
fn diamond() -> List<Link> {
  links_of([(1, 2), (2, 3), (2, 4), (3, 5), (4, 5), (5, 6), (3, 7), (8, 5)])
}

test "a signal only goes forward" {
  expect downstream(diamond(), 3) == Set.of([3, 5, 6, 7])
  expect route(diamond(), 6, 1).is_empty()
}

test "a route has both branches, and neither a spur nor another source" {
  expect route(diamond(), 1, 6) == links_of([(1, 2), (2, 3), (2, 4), (3, 5), (4, 5), (5, 6)])
}

test "only the links before a split and after a join are needed" {
  links = diamond()
  expect sole_links(links, 1, 6) == links_of([(1, 2), (5, 6)])
}

test "routes match a list of every way" (pairs: List<(Few, Few)>, from: Few, to: Few) {
  links = rising_links(pairs)
  ways = all_ways(links, from, to)
  expect route(links, from, to) == links.filter(link => ways.any(way => way.has(link)))
  for link in links {
    expect needs(links, link, from, to) == ways.all(way => way.has(link))
  }
}
