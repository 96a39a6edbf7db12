import ./model { Few, all_ways, links_of }

fn wired(pairs: [(Int, Int)]) -> Wiring {
  var wiring = Wiring()
  for link in links_of(pairs) { expect wiring.add(link) }
  wiring
}

test "a loop of any length is refused, and a shortcut isn't" {
  wiring = wired([(1, 2), (2, 3), (3, 4)])
  expect wiring.judge(Link { from: each(1..=4), to: 1 }) == :would_loop
  expect wiring.judge(Link { from: 1, to: 2 }) == :already_linked
  expect wiring.judge(Link { from: 1, to: 4 }) == :allowed
}

test "once a link is removed, it can be drawn the other way" {
  var wiring = wired([(1, 2), (2, 3)])
  wiring.remove(links_of([(1, 2)]))
  expect wiring.add(Link { from: 2, to: 1 })
  expect wiring.links == links_of([(2, 3), (2, 1)])
}

test "just the repeats and the loops are refused" (pairs: List<(Few, Few)>) {
  var wiring = Wiring(), expected = List<Link>()
  for (from, to) in pairs {
    link = Link { from, to }
    is_allowed = not expected.has(link) and all_ways(expected, to, from).is_empty()
    if is_allowed { expected.push(link) }
    expect wiring.add(link) == is_allowed
    expect wiring.links == expected
  }
}
