import ./buildings
import ./expected
import ./model { all_ways, links_of }
import ./sample
import ./sheet { Sheet }

fn checks(pairs: [(Int, Int)]) -> List<Check> {
  pairs.map(((detector, equipment)) => Check { detector, equipment })
}

// Detector 1 feeds a chain that ends at door 20. Detectors 2, 3 and 4 join it further and further
// along, and detector 5 only rings bell 21.
const chain = links_of([(1, 10), (10, 11), (11, 12), (12, 20)])
const links = chain + links_of([(2, 10), (3, 11), (4, 12), (5, 21)])
const chain_is_suspect = Diagnosis { proved: [], suspects: chain }
const failures = checks([(1, 20)])

test "the next test cuts a chain of suspects in half" {
  open = checks([(2, 20), (3, 20), (4, 20), (5, 21)])
  expect suggest(links, chain_is_suspect, failures, [], open)
    == Suggestion { detector: 3, watch: [20], purpose: :narrow }
}

test "equipment that says nothing about a suspect needn't be watched" {
  with_bell = links + links_of([(3, 21)])
  expect suggest(with_bell, chain_is_suspect, failures, [], checks([(3, 20), (3, 21)]))
    == Suggestion { detector: 3, watch: [20], purpose: :narrow }
}

test "a test that can't tell suspects apart isn't said to" {
  expect suggest(links, chain_is_suspect, failures, [], checks([(5, 21)]))
    == Suggestion { detector: 5, watch: [21], purpose: :survey }
}

test "a test that every suspect would fail alike doesn't narrow them" {
  fork = links_of([(1, 10), (2, 10), (10, 11), (11, 20), (11, 21), (1, 20)])
  found = Diagnosis {
    proved: links_of([(1, 10), (11, 20), (1, 20)]),
    suspects: links_of([(10, 11)]),
  }

  expect suggest(fork, found, failures, [], checks([(2, 21)]))?.purpose == :survey
}

test "with no suspects, the next test proves the most that's new" {
  open = checks([(4, 20), (3, 20), (2, 20)])
  expect suggest(links, Diagnosis { proved: [], suspects: [] }, [], [], open)?.detector == 2
  proved = links_of([(2, 10), (10, 11)])
  expect suggest(links, Diagnosis { proved, suspects: [] }, [], [], open)?.detector == 3
}

test "there's nothing to suggest once everything has been seen" {
  expect suggest(links, chain_is_suspect, failures, [], []) is none
}

test "the link that two failures share is the best lead" {
  fork = links_of([(2, 3), (2, 4), (9, 2)])
  leads = rank_suspects(fork, fork, checks([(9, 3), (9, 4)]))
  expect leads.map(lead => (lead.link.to, lead.explains)) == [(2, 2), (3, 1), (4, 1)]
}

test "a link that has a way round explains no failure by itself" {
  diamond = links_of([(1, 2), (2, 3), (2, 4), (3, 5), (4, 5), (5, 6)])
  leads = rank_suspects(diamond, diamond.reversed(), checks([(1, 6)]))
  expect leads.map(lead => (lead.link.from, lead.link.to, lead.explains))
    == [(1, 2, 1), (5, 6, 1), (2, 3, 0), (2, 4, 0), (3, 5, 0), (4, 5, 0)]
}

test "a failure on a proved way is a contradiction" {
  expect clashes.contradictions(links, chain, checks([(1, 20), (2, 20)]), []) == checks([(1, 20)])
}

test "a test that's bound to fail in the same way isn't offered as narrowing" {
  fork = links_of([(1, 10), (2, 10), (10, 11), (11, 20), (11, 21)])
  found = Diagnosis { proved: fork[..1], suspects: fork[2..] }
  next = suggest(fork, found, checks([(1, 20), (1, 21)]), [], checks([(2, 20), (2, 21)]))
  expect next?.purpose == :survey
}

test "a contradiction elsewhere doesn't stop the suspects from being narrowed" {
  found = Diagnosis { proved: links_of([(5, 21)]), suspects: chain }
  failed = checks(each([(5, 21), (1, 20)], [(1, 20), (5, 21)]))
  expect clashes.contradictions(links, found.proved, failed, []) == checks([(5, 21)])
  expect suggest(links, found, failed, [], checks([(2, 20), (3, 20), (4, 20)]))
    == Suggestion { detector: 3, watch: [20], purpose: :narrow }
}

test "a door that fails by two separate feeds could itself be dead" {
  feeds = links_of([(1, 3), (2, 3)])
  expect [1, 2, 3].filter(part => could_be_dead(feeds, part, checks([(1, 3), (2, 3)]), [])) == [3]
}

test "wherever the sample is broken, following the advice makes that link a best lead" {
  var drawn = sample.library()
  drawn.clear_results()
  wires = copy drawn.wiring.links
  broken = wires[each(0..21)]
  var failed = List<Check>()
  loop {
    open = drawn.all_checks().filter(check => drawn.reading(check).is_open())
    worked = diagnosis.checks_that(drawn.log, wires, :worked)
    next = suggest(wires, diagnosis.diagnose(drawn.log, wires), failed, worked, open) else break
    for equipment in next.watch {
      check = Check { detector: next.detector, equipment }
      works = all_ways(wires, next.detector, equipment).any(way => not way.has(broken))
      drawn.mark(check, if works { :worked } else { :failed })
      if not works { failed.push(check) }
    }
  }

  // Each of the stair fan's two branches hides a break in the other.
  found = diagnosis.diagnose(drawn.log, wires)
  if links_of([(8, 12), (8, 13), (12, 14), (13, 14)]).has(broken) {
    expect failed.is_empty() and found.standing(broken) == :unproved
  } else {
    expect rank_suspects(wires, found.suspects, failed)
      .has(Lead { link: broken, explains: failed.size })
  }
}

fn next_test(drawn: Sheet) -> Suggestion? {
  wires = drawn.wiring.links
  open = drawn.all_checks().filter(check => drawn.reading(check).is_open())
  suggest(
    wires,
    diagnosis.diagnose(drawn.log, wires),
    diagnosis.checks_that(drawn.log, wires, :failed),
    diagnosis.checks_that(drawn.log, wires, :worked),
    open,
  )
}

test "in a made-up building, the next test is the model's" (seed: u32) {
  drawn = buildings.inspected(seed)
  expect next_test(drawn) == expected.next_test(drawn)
}

test "in a made-up building, the contradictions are the model's" (seed: u32) {
  drawn = buildings.inspected(seed)
  proved = expected.proved(drawn)
  (failed, worked) = (expected.checks(drawn, :failed), expected.checks(drawn, :worked))
  expect clashes.contradictions(drawn.wiring.links, proved, failed, worked)
    == expected.contradictions(drawn, proved)
}

test "retests go by the most failures and then the lowest number, and not by how many there are" {
  due = checks([(3, 20), (3, 21), (1, 20), (1, 21), (1, 22), (2, 20)])
  expect suggest_retest(due, checks([(3, 21)]))
    == Suggestion { detector: 3, watch: [20, 21], purpose: :retest }
  expect suggest_retest(due, checks([(3, 21), (2, 20)]))?.detector == 2
  expect suggest_retest(due, [])?.detector == 1
  expect suggest_retest([], []) is none
}
