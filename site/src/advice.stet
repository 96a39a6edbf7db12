// Where to send the technician, and which detector to try next.
import ./diagnosis { Diagnosis }
import ./logbook { Check }
import ./paths { Link }
import ./routes

// A suspect, and how many of the failures a break in it would explain by itself.
pub data Lead { link: Link, explains: Int }

// The best leads come first.
pub fn rank_suspects(links: [Link], suspects: [Link], failures: [Check]) -> List<Lead> {
  needed = failures.map(check => diagnosis.proved_by(links, check))
  leads =
    suspects.map(link => Lead { link, explains: needed.count(some_links => some_links.has(link)) })
  leads.sorted_by(lead => (-lead.explains, lead.link.from, lead.link.to))
}

// Whether the results are just what they'd be if this part passed nothing on.
pub fn could_be_dead(links: [Link], part: Int, failures: [Check], successes: [Check]) -> Bool {
  rest = links.filter(link => link.from != part)
  not failures.any(check => gets_through(rest, check))
    and successes.all(check => gets_through(rest, check))
}

fn gets_through(links: [Link], check: Check) -> Bool {
  routes.downstream(links, check.detector).has(check.equipment)
}

// The failures that no broken link can explain, since the signal had a way of proved links.
pub fn contradictions(proved: [Link], failures: [Check]) -> List<Check> {
  failures.filter(check => gets_through(proved, check))
}

// A test either tells suspects apart, or just carries on with the inspection.
pub type Purpose = narrow | survey
pub data Suggestion { detector: Int, watch: List<Int>, purpose: Purpose }

// A piece of equipment to watch, and the links of interest that its success would prove.
data Probe { equipment: Int, proves: List<Link> }
data Candidate { detector: Int, probes: List<Probe> }

// `open` has the checks that are untested or stale. In a tie, the lowest detector wins.
pub fn suggest(links: [Link], found: Diagnosis, failures: [Check], open: [Check]) -> Suggestion? {
  hopeful = could_work(links, found, failures, open)
  if narrowing(links, found.suspects, hopeful) is some(suggestion) { return suggestion }
  surveying(links, found.proved, open)
}

// A check is bound to fail, and so would teach nothing, if its success would leave one of the
// failures with no broken link to explain it.
fn could_work(links: [Link], found: Diagnosis, failures: [Check], open: [Check]) -> List<Check> {
  explained = failures.filter(failure => not gets_through(found.proved, failure))
  failed_routes =
    explained.map(failure => (failure, routes.route(links, failure.detector, failure.equipment)))
  proved = Set.of(found.proved)
  open.filter(check => {
    cleared = diagnosis.proved_by(links, check).filter(link => found.suspects.has(link))
    cleared.is_empty() or not failed_routes.any(((failure, route)) => {
      gets_through(route.filter(link => proved.has(link) or cleared.has(link)), failure)
    })
  })
}

// Supposes that one suspect is broken, each as likely as the next, and picks the detector whose
// results would leave the fewest that could be it.
fn narrowing(links: [Link], suspects: [Link], open: [Check]) -> Suggestion? {
  if suspects.size < 2 { return none }
  options = candidates(links, open, suspects)
  best = try options.min_by(option => confusion(option, suspects))
  if confusion(best, suspects) == suspects.size * suspects.size { return none }
  telling = best.probes.filter(probe => not probe.proves.is_empty())
  Suggestion {
    detector: best.detector,
    watch: telling.map(probe => probe.equipment),
    purpose: :narrow,
  }
}

// Counts the pairs of suspects whose breaks would look the same in this test, each suspect and
// itself included. Divided by the number of suspects, that's how many are expected to be left.
fn confusion(candidate: Candidate, suspects: [Link]) -> Int {
  symptoms = suspects.map(link => candidate.probes.map(probe => probe.proves.has(link)))
  symptoms.sum(symptom => symptoms.count(other => other == symptom))
}

// Picks the detector that could prove the most links that aren't proved yet.
fn surveying(links: [Link], proved: [Link], open: [Check]) -> Suggestion? {
  options = candidates(links, open, links.filter(link => not proved.has(link)))
  best = try options.min_by(option => -Set.of(option.probes.flat_map(probe => probe.proves)).size)
  Suggestion {
    detector: best.detector,
    watch: best.probes.map(probe => probe.equipment),
    purpose: :survey,
  }
}

fn candidates(links: [Link], open: [Check], of_interest: [Link]) -> List<Candidate> {
  var probes = Map<Int, List<Probe>>()
  for check in open.sorted_by(it => (it.detector, it.equipment)) {
    proves = diagnosis.proved_by(links, check).filter(link => of_interest.has(link))
    probes.get_or_insert(check.detector, []).push(Probe { equipment: check.equipment, proves })
  }

  probes.map((detector, its_probes) => Candidate { detector, probes: its_probes })
}
