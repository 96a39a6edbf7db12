// What the page should say about a sheet, worked out from README.md by listing every way. It shares
// only types with the code that it checks.
import ./advice { Suggestion }
import ./logbook { Check, Outcome, Reading }
import ./model { all_ways }
import ./paths { Link }
import ./repairs { Subject }
import ./sheet { Sheet }

pub fn detectors(drawn: Sheet) -> List<Int> {
  drawn.parts.keys().filter(number => drawn.parts[number].kind is :detector).sorted()
}

pub fn equipment(drawn: Sheet) -> List<Int> {
  drawn.parts.keys().filter(number => drawn.parts[number].kind is :bell | :door | :fan).sorted()
}

pub fn ways(drawn: Sheet, check: Check) -> List<List<Link>> {
  all_ways(drawn.wiring.links, check.detector, check.equipment)
}

pub fn includes(route: [Link], subject: Subject) -> Bool {
  match subject {
    :link(link) => route.has(link)
    :part(number) =>
      route.map(link => link.from).has(number) or route.map(link => link.to).has(number)
  }
}

// This is none if the two aren't wired together, and nobody saw them when they were.
pub fn reading(drawn: Sheet, check: Check) -> Reading? {
  crossed = Set.of(ways(drawn, check).flatten())
  seen = drawn.log.observations.get(check)
    else return if crossed.is_empty() { none } else { :untested }
  if Set.of(seen.route) != crossed { return :stale }
  for at, repair in drawn.log.repairs {
    if at >= seen.repairs_before and includes(seen.route, repair.subject) { return :retest }
  }

  if seen.outcome is :worked { :worked } else { :failed }
}

pub fn checks(drawn: Sheet, wanted: Reading) -> List<Check> {
  pairs = detectors(drawn)
    .flat_map(detector => equipment(drawn).map(it => Check { detector, equipment: it }))
  pairs.filter(check => reading(drawn, check) == wanted)
}

// The links whose break would each make this check fail.
pub fn needed(drawn: Sheet, check: Check) -> List<Link> {
  found = ways(drawn, check)
  drawn.wiring.links.filter(link => not found.is_empty() and found.all(way => way.has(link)))
}

pub fn proved(drawn: Sheet) -> List<Link> {
  found = checks(drawn, :worked).flat_map(check => needed(drawn, check))
  drawn.wiring.links.filter(link => found.has(link))
}

pub fn suspects(drawn: Sheet) -> List<Link> {
  accused = checks(drawn, :failed).flat_map(check => ways(drawn, check).flatten())
  cleared = proved(drawn)
  drawn.wiring.links.filter(link => accused.has(link) and not cleared.has(link))
}

fn has_way_among(drawn: Sheet, check: Check, sound: [Link]) -> Bool {
  ways(drawn, check).any(way => way.all(link => sound.has(link)))
}

// Whether each way that `check` could work would have made `failure` work too.
fn clash(drawn: Sheet, sound: [Link], check: Check, failure: Check) -> Bool {
  ways(drawn, check).all(way => has_way_among(drawn, failure, sound + way))
}

// The failures that have a way made only of these links, or of these and what a success must have
// used.
pub fn contradictions(drawn: Sheet, sound: [Link]) -> List<Check> {
  successes = checks(drawn, :worked)
  checks(drawn, :failed).filter(failure => {
    has_way_among(drawn, failure, sound)
      or successes.any(check => clash(drawn, sound, check, failure))
  })
}

pub fn statuses(drawn: Sheet) -> List<Text> {
  (failed, worked) = (checks(drawn, :failed), checks(drawn, :worked))
  drawn.log.repairs.map(repair => {
    left = repair.touched.keys().filter(check => not worked.has(check))
    if left.any(check => failed.has(check)) { return "FAILED RETEST" }
    if left.any(check => not ways(drawn, check).is_empty()) { return "AWAITING RETEST" }
    is_verified = left.all(check => repair.touched[check] is :worked)
      and worked.any(check => ways(drawn, check).all(way => includes(way, repair.subject)))
    if is_verified { "VERIFIED" } else { "NOT PROVED" }
  })
}

fn next_retest(drawn: Sheet) -> Suggestion? {
  var best: Suggestion? = none, most = -1
  due = checks(drawn, :retest)
  for detector in detectors(drawn) {
    own = due.filter(check => check.detector == detector)
    failures = own.count(check => drawn.log.observations[check].outcome is :failed)
    if own.is_empty() or failures <= most { continue }
    most = failures
    best = Suggestion { detector, watch: own.map(check => check.equipment), purpose: :retest }
  }

  best
}

pub fn next_test(drawn: Sheet) -> Suggestion? {
  if next_retest(drawn) is some(retest) { return retest }
  (sound, hatched) = (proved(drawn), suspects(drawn))
  open = (checks(drawn, :untested) + checks(drawn, :stale)).filter(
    check => not ways(drawn, check).is_empty()
  )
  impossible = contradictions(drawn, sound)
  failures = checks(drawn, :failed).filter(check => not impossible.has(check))
  telling = open.filter(check => {
    needed(drawn, check).any(link => hatched.has(link))
      and not failures.any(failure => clash(drawn, sound, check, failure))
  })

  // Each suspect is broken in turn, and those that would look the same are left.
  var best: Suggestion? = none, fewest_left = hatched.size * hatched.size
  for detector in detectors(drawn) {
    own = telling.filter(check => check.detector == detector)
    failing = hatched.map(broken => own.filter(check => needed(drawn, check).has(broken)))
    left = failing.sum(seen => failing.count(other => other == seen))
    if left >= fewest_left { continue }
    fewest_left = left
    best = Suggestion {
      detector,
      watch: own.map(check => check.equipment).sorted(),
      purpose: :narrow,
    }
  }

  if best is not none { return best }
  var most_new = -1
  for detector in detectors(drawn) {
    own = open.filter(check => check.detector == detector)
    new = drawn.wiring.links.count(
      link => not sound.has(link) and own.any(check => needed(drawn, check).has(link))
    )
    if own.is_empty() or new <= most_new { continue }
    most_new = new
    best = Suggestion {
      detector,
      watch: own.map(check => check.equipment).sorted(),
      purpose: :survey,
    }
  }

  best
}

// The marks that she'd make by hand for `detector`, if its test went as `source`'s did.
pub fn same_as(drawn: Sheet, detector: Int, source: Int) -> List<(Int, Outcome)> {
  var marks = List<(Int, Outcome)>()
  for number in equipment(drawn) {
    own = Check { detector, equipment: number }
    if ways(drawn, own).is_empty() or reading(drawn, own) is some(:worked | :failed) { continue }
    theirs = reading(drawn, Check { detector: source, equipment: number })
    if theirs == :worked { marks.push((number, :worked)) }
    if theirs == :failed { marks.push((number, :failed)) }
  }

  marks
}
