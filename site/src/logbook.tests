import ./model { Few, all_ways, day, links_of, log_of, rising_links }

const bell = Check { detector: 1, equipment: 4 }
const door = Check { detector: 1, equipment: 5 }
const links = links_of([(1, 3), (2, 3), (3, 4), (3, 5)])

test "a result is about one detector and one piece of equipment" {
  log = log_of(links, [(1, 4, :worked)])
  expect log.reading(links, bell) == :worked
  expect log.reading(links, door) == :untested
  expect log.reading(links, Check { detector: 2, equipment: 4 }) == :untested
}

test "a second way to the door makes only the door's result stale" {
  log = log_of(links, [(1, 4, :worked), (1, 5, :failed)])
  rewired = links + links_of([(1, 5)])
  expect (log.reading(rewired, bell), log.reading(rewired, door)) == (:worked, :stale)
}

test "cutting the door off makes its result stale" {
  expect log_of(links, [(1, 5, :failed)]).reading(links[..3], door) == :stale
}

test "a spur, another source or another order changes no route" {
  log = log_of(links, [(1, 5, :failed)])
  expect log.reading(links + links_of([(3, 6), (7, 3), (7, 5)]), door) == :failed
  expect log.reading(links.reversed(), door) == :failed
}

test "overall, any failure outweighs a success, and a current result outweighs a stale one like it" {
  expect log_of(links, [(1, 4, :worked), (2, 4, :failed)]).overall(links, 4) == :failed
  log = log_of(links, [(1, 4, :failed), (2, 4, :worked)])
  expect log.overall(links, 4) == :failed
  expect log.overall(links[1..], 4) == :stale
  expect log_of(links, [(1, 4, :worked), (2, 4, :worked)]).overall(links[1..], 4) == :worked
  expect log_of(links, [(1, 4, :failed), (2, 4, :failed)]).overall(links[1..], 4) == :failed
  expect log.overall(links[2..], 4) == :stale
  expect log.overall(links, 5) == :untested
}

test "a result is stale just when its list of ways has changed" (
  kept: List<(Few, Few)>,
  cut: (Few, Few),
  added: (Few, Few),
) {
  (before, after) = (rising_links(kept + [cut]), rising_links([added] + kept))
  is_same = Set.of(all_ways(before, 1, 5)) == Set.of(all_ways(after, 1, 5))
  expected: Reading = if is_same { :failed } else { :stale }
  expect log_of(before, [(1, 5, :failed)]).reading(after, door) == expected
}

test "overall, failures come before successes, and each go current, retest, stale" {
  // Detectors 1 to 6 have those six results in that order, and any two of them are compared.
  order: List<Reading> = [:failed, :retest, :stale, :worked, :retest, :stale]
  star = List.filled_by(6, i => Link { from: i + 1, to: 9 })
  (a, b) = (each(1..=6), each(1..=6))
  var log =
    log_of(star, [a, b].map(it => (it, 9, if it <= 3 { Outcome.failed } else { Outcome.worked })))
  for detector in [2, 5] { log.record_repair(day, :part(detector), "", Map()) }
  expect log.overall(star.filter(link => link.from % 3 != 0), 9) == order[min(a, b) - 1]
}
