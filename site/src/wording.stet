// The sentences that the page says about a sheet.
import ./advice { Lead, Suggestion }
import ./copying { Offer }
import ./discarding { Command, Loss }
import ./logbook { Check }
import ./paths { Link }
import ./repairs { Repair, Subject }
import ./sheet { Refusal, Sheet }
import ./verifying { Doubt }

pub const sheet_changed = "Another tab has changed the sheet. Check it, and try again."
pub const drawing_changed = "Another tab has changed the drawing. Check it, and try again."

pub fn verdict(failure_count: Int, contradiction_count: Int, leads: [Lead]) -> Text {
  if failure_count == 0 {
    return "No current result is a failure, so nothing is hatched."
  }

  if contradiction_count == failure_count { return "No broken link fits these results." }
  count = "{leads.size.with_noun("link is", "links are")} in doubt"
  if not leads.any(lead => lead.explains == failure_count) {
    return "{count}, but no one break explains every failure."
  }

  if leads.size == 1 {
    return "One link is left. Check it, and the part at each end."
  }

  "{count} after {failure_count.with_noun("failure", "failures")}."
}

// `dead` has the parts that would each explain every result.
pub fn other_cause(drawn: Sheet, dead: [Int]) -> Text {
  if dead.is_empty() { return "Look for more than one fault." }
  "One dead part would. Check {listed(drawn, dead)} first."
}

pub fn contradiction(drawn: Sheet, check: Check) -> Text {
  "{drawn.label(check.equipment)} failed for {drawn.label(check.detector)} on a route that's "
    + "been seen to work. The fault may come and go, or be in the programming. Test it again."
}

pub fn suggestion(drawn: Sheet, next: Suggestion, suspect_count: Int) -> Text {
  step = "Trip {drawn.label(next.detector)}, and watch {listed(drawn, next.watch)}."
  match next.purpose {
    :retest => "Retest after the repair. {step}"
    :narrow => "{step} That best tells the hatched links apart."
    :survey if suspect_count > 1 =>
      "No test that's left can tell the hatched links apart, so carry on with the rest. {step}"
    :survey => "Carry on with the inspection. {step}"
  }
}

pub fn filled_in(offer: Offer) -> Text {
  worked = offer.marks.count((_, outcome) => outcome is :worked)
  "Marked {worked} as worked and {offer.marks.size - worked} as failed."
}

pub fn refusal(drawn: Sheet, link: Link, reason: Refusal) -> Text {
  (from, to) = (drawn.label(link.from), drawn.label(link.to))
  match reason {
    :would_loop => "That link would form a loop, since {to} already feeds {from}."
    :already_linked => "{from} is already linked to {to}."
    :from_equipment => "{from} is the end of the line, so it can't feed anything."
    :into_detector => "{to} is a detector, so nothing can feed it."
    :no_such_part => "That part is no longer on the sheet."
  }
}

pub fn subject(drawn: Sheet, chosen: Subject) -> Text {
  named(chosen, number => drawn.label(number))
}

// What was repaired, as it was called then.
pub fn repaired(repair: Repair) -> Text { named(repair.subject, number => repair.label(number)) }

fn named(chosen: Subject, label: fn(Int) -> Text) -> Text {
  match chosen {
    :part(number) => label(number)
    :link(link) => "{label(link.from)} → {label(link.to)}"
  }
}

// The failures that a repair touched, in a sentence for each detector.
pub fn failures(repair: Repair) -> List<Text> {
  var by_detector = Map<Int, List<Text>>()
  for check in repair.touched.keys().sorted_by(it => (it.detector, it.equipment)) {
    if repair.touched[check] is :worked { continue }
    by_detector.get_or_insert(check.detector, []).push(repair.label(check.equipment))
  }

  by_detector.map((detector, labels) => "{joined(labels)} failed for {repair.label(detector)}.")
}

// Why a repair isn't proved.
pub fn doubt(drawn: Sheet, repair: Repair, reason: Doubt) -> Text {
  match reason {
    :cut_off(check) =>
      "{repair.label(check.equipment)} is no longer wired to {repair.label(check.detector)}, "
        + "so its failure can't be retested."
    :way_round(check, beside) => {
      success = "{drawn.label(check.equipment)} worked for {drawn.label(check.detector)}"
      other = beside else return "{success}, but the signal had another route."
      "{success}, but the signal could have gone by {drawn.label(other)}."
    }
    :removed => "What was repaired is no longer on the drawing."
    :no_success => "No current success has come this way."
  }
}

pub table question(lost: Loss) -> Str {
  :sheet(:clear_results) => "Clear all results?"
  :sheet(:start_blank)   => "Start a blank sheet?"
  :sheet(:start_example) => "Start from the example?"
  :sheet(:open(_))       => "Open this file?"
  :part(_)               => "Remove this part?"
  :repair(_)             => "Withdraw this repair?"
}

// What will go, if she goes ahead.
pub fn loss(drawn: Sheet, lost: Loss) -> Text {
  match lost {
    :sheet(command) => discarded(drawn, command)
    :part(number) => removal(drawn, number)
    :repair(at) => withdrawal(drawn.log.repairs[at])
  }
}

fn withdrawal(repair: Repair) -> Text {
  count = repair.touched.count((_, outcome) => outcome is :failed)
  record = if count == 0 {
    ""
  } else {
    ", with its record of {count.with_noun("failure", "failures")}"
  }

  "The repair of {repaired(repair)} will go{record}. "
    + "Results will read as if it had never been recorded, and later marks will stay."
}

fn removal(drawn: Sheet, number: Int) -> Text {
  lost = discarding.results_of(drawn, number)
  "{drawn.label(number)} will go, with its {lost.results.with_noun("result", "results")}, "
    + "including {lost.failures.with_noun("failure", "failures")}."
}

fn discarded(drawn: Sheet, command: Command) -> Text {
  building = if drawn.building.is_blank() { "This unnamed building" } else { drawn.building }
  stale = drawn.log.observations.count((check, _) => drawn.reading(check) is :stale)
  aside = if stale > 0 { ", of which {stale.with_noun("is", "are")} stale," } else { "" }
  var counts: List<Text> = [drawn.log.observations.size.with_noun("result", "results") + aside]
  if not drawn.log.repairs.is_empty() {
    counts.push(drawn.log.repairs.size.with_noun("repair", "repairs"))
  }

  if command is :clear_results { return sentence("{building} will lose its {joined(counts)}") }
  counts.insert(0, drawn.parts.size.with_noun("part", "parts"))
  sentence("{building} will go, with its {joined(counts)}")
}

// The full stop takes the place of the comma that closes a last aside.
fn sentence(words: Str) -> Text { "{words.strip_suffix(",") else words}." }

fn listed(drawn: Sheet, numbers: [Int]) -> Text {
  joined(numbers.map(number => drawn.label(number)))
}

fn joined(take labels: List<Text>) -> Text {
  last = labels.pop() else return "nothing"
  if labels.is_empty() { last } else { "{labels.join(", ")} and {last}" }
}
