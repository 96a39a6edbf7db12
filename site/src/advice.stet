// Where to send the technician, and which detector to try next.
import ./clashes
import ./diagnosis { Diagnosis, is_only_way, really_works }
import ./gaps
import ./logbook { Check, Logbook, shows }
import ./paths { Link, Way, joins, touches }
import ./routes

// A suspect, and how many of the failures a break in it would explain by itself.
pub data Lead { link: Link, explains: Int }

// The best leads come first.
pub fn rank_suspects(links: [Link], suspects: [Link], failures: [Check]) -> List<Lead> {
  claim is_permutation(result.map(lead => lead.link), suspects)
  claim every lead in result {
    lead.explains == failures.count(check => is_only_way(links, lead.link, check))
  }

  claim every at in 1..result.size { result[at - 1].explains >= result[at].explains }

  // The harm would be to blame it all on a link whose break would have left something working.
  claim every lead in result {
    if lead.explains == failures.size {
      every check in failures { not really_works(links, [lead.link], check) }
    }
  }

  needed = failures.map(check => diagnosis.proved_by(links, check))
  leads =
    suspects.map(link => Lead { link, explains: needed.count(some_links => some_links.has(link)) })
  leads.sorted_by(lead => (-lead.explains, lead.link.from, lead.link.to))
}

// If one broken link is behind all that was seen, it's hatched, and no lead explains more.
pub proof fn lone_break_is_a_best_lead(
  log: Logbook,
  links: [Link],
  broken: Link,
  failures: [Check],
) {
  require every check: Check {
    if shows(log, links, check, :worked) { really_works(links, [broken], check) }
  }

  require failures.size > 0 and every check in failures {
    shows(log, links, check, :failed)
      and really_works(links, [], check)
      and not really_works(links, [broken], check)
  }

  spec ranked = rank_suspects(links, diagnosis.diagnose(log, links).suspects, failures)
  claim ranked.has(Lead { link: broken, explains: failures.size })

  prove every check in failures { is_only_way(links, broken, check) } by {
    prove every way: Way {
      if joins(links, way, check.detector, check.equipment) {
        way.steps.has(broken) and paths.can_cross(links, broken, check.detector, check.equipment)
      }
    } by {
      paths.crosses_each_step(links, way, check.detector, check.equipment)
    }
  }

  prove is_only_way(links, broken, failures[0])
  diagnosis.never_clears_a_broken_link(log, links, [broken])
}

// Whether the results are just what they'd be if this part did nothing.
pub fn could_be_dead(links: [Link], part: Int, failures: [Check], successes: [Check]) -> Bool {
  claim result
    == ((every check in failures { not works_without(links, part, check) })
      and every check in successes { works_without(links, part, check) })

  rest = links.filter(link => link.from != part and link.to != part)
  prove every check: Check {
    paths.leads(rest, check.detector, check.equipment) == works_without(links, part, check)
  }

  not failures.any(check => gets_through(rest, check))
    and successes.all(check => gets_through(rest, check))
}

spec fn works_without(links: [Link], part: Int, check: Check) -> Bool {
  any way: Way {
    joins(links, way, check.detector, check.equipment)
      and every link in way.steps { not touches(link, part) }
  }
}

fn gets_through(links: [Link], check: Check) -> Bool {
  claim result == paths.leads(links, check.detector, check.equipment)

  routes.downstream(links, check.detector).has(check.equipment)
}

// A test follows up a repair, tells suspects apart, or just carries on with the inspection.
pub type Purpose = retest | narrow | survey
pub data Suggestion { detector: Int, watch: List<Int>, purpose: Purpose }

// A check that could be made, and the links that its success would newly prove.
data Probe { check: Check, proves: List<Link> }
data Candidate { detector: Int, probes: List<Probe> }

// `due` has the checks that read as RETEST, and `failed` those of them that were failures.
pub fn suggest_retest(due: [Check], failed: [Check]) -> Suggestion? {
  claim (result is none) == due.is_empty()
  claim if result is some(next) {
    next.purpose is :retest and not next.watch.is_empty() and every equipment: Int {
      next.watch.has(equipment) == due.has(Check { detector: next.detector, equipment })
    }
  }

  // No other detector has more failures to retest, or as many and a lower number.
  claim if result is some(next) {
    every other in due {
      own = failed.count(check => check.detector == next.detector)
      theirs = failed.count(check => check.detector == other.detector)
      own > theirs or (own == theirs and next.detector <= other.detector)
    }
  }

  best = try due.min_by(it => (-failed.count(check => check.detector == it.detector), it.detector))
  watch = due.filter(check => check.detector == best.detector).map(check => check.equipment)
  Suggestion { detector: best.detector, watch, purpose: :retest }
}

// `open` has the wired checks that are still to do: UNTESTED, STALE or RETEST. None of those counts
// as evidence, so a RETEST is as good a test as any. It just isn't put first here, which is why the
// page only comes here once `suggest_retest` has none left. In a tie, the lowest detector wins.
pub fn suggest(
  links: [Link],
  found: Diagnosis,
  failures: [Check],
  successes: [Check],
  open: [Check],
) -> Suggestion? {
  // She's never told that she has finished when she hasn't, nor sent to see something again.
  claim (result is none) == open.is_empty()
  claim if result is some(next) {
    not next.watch.is_empty()
      and every equipment in next.watch { open.has(Check { detector: next.detector, equipment }) }
  }

  // Nor is she sent to narrow the suspects by a check that fails whichever of them are broken.
  claim if result is some(next)
      and next.purpose is :narrow
      and gaps.is_wiring(links, found.proved) {
    every equipment in next.watch {
      check = Check { detector: next.detector, equipment }
      every failure in failures {
        clashes.is_contradicted(links, found.proved, successes, failure)
          or gaps.can_work_despite(links, found.proved, check, failure)
      }
    }
  }

  proved = Set.of(found.proved)
  probes = open.map(check => {
    Probe { check, proves: diagnosis.proved_by(links, check).filter(link => not proved.has(link)) }
  })

  telling = probes.filter(probe => probe.proves.any(link => found.suspects.has(link)))

  // A check that's bound to fail would teach nothing, but a contradiction rules nothing out.
  doubted = clashes.contradictions(links, found.proved, failures, successes)
  trusted = failures.filter(failure => not doubted.has(failure))
  possible =
    Set.of(clashes.could_work(links, found.proved, trusted, telling.map(probe => probe.check)))
  hopeful = telling.filter(probe => possible.has(probe.check))
  if narrowing(found.suspects, hopeful) is some(suggestion) { return suggestion }
  surveying(probes)
}

// Supposes that one suspect is broken, each as likely as the next, and picks the detector whose
// results would leave the fewest that could be it.
fn narrowing(suspects: [Link], probes: [Probe]) -> Suggestion? {
  claim if result is some(next) { is_among(next, probes) }

  options = candidates(probes)
  best = try options.min_by(option => option.confusion(suspects))
  if best.confusion(suspects) == suspects.size * suspects.size { return none }
  best.suggestion(:narrow)
}

// Counts the pairs of suspects whose breaks would look the same in this test, each suspect and
// itself included. Divided by the number of suspects, that's how many are expected to be left.
fn Candidate.confusion(self, suspects: [Link]) -> Int {
  symptoms = suspects.map(link => @probes.map(probe => probe.proves.has(link)))
  symptoms.sum(symptom => symptoms.count(other => other == symptom))
}

// Picks the detector that could prove the most links that aren't proved yet.
fn surveying(probes: [Probe]) -> Suggestion? {
  claim if result is some(next) { is_among(next, probes) } else { probes.is_empty() }

  options = candidates(probes)
  best = try options.min_by(option => -Set.of(option.probes.flat_map(probe => probe.proves)).size)
  best.suggestion(:survey)
}

fn Candidate.suggestion(self, purpose: Purpose) -> Suggestion {
  Suggestion { detector: @detector, watch: @probes.map(probe => probe.check.equipment), purpose }
}

fn candidates(probes: [Probe]) -> List<Candidate> {
  claim result.is_empty() == probes.is_empty()
  claim every option in result { is_group(option.probes, option.detector, probes) }

  var groups = Map<Int, List<Probe>>()
  for at, probe in probes.sorted_by(it => (it.check.detector, it.check.equipment)) {
    invariant groups.is_empty() == (at == 0)
    invariant every detector, group in groups { is_group(group, detector, probes) }

    groups.get_or_insert(probe.check.detector, []).push(probe)
  }

  groups.map((detector, group) => Candidate { detector, probes: group })
}

spec fn is_group(group: [Probe], detector: Int, probes: [Probe]) -> Bool {
  not group.is_empty()
    and every probe in group { probe.check.detector == detector and probes.has(probe) }
}

spec fn is_among(next: Suggestion, probes: [Probe]) -> Bool {
  not next.watch.is_empty() and every equipment in next.watch {
    any probe in probes { probe.check == Check { detector: next.detector, equipment } }
  }
}
