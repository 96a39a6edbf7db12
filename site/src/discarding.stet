// Discarding a sheet, its results, a part or a repair, and when she has to agree first. In each
// rule, `agreed` is the sheet that she was asked about, once she has said to go ahead.
import ./sample
import ./sheet { Sheet }

pub type Loss = sheet(Command) | part(number: Int) | repair(at: Int)

pub type Command = clear_results | start_blank | start_example | open(Sheet)

// It's `outdated` if the sheet has changed since she was asked.
pub type Ending = done | needs_consent | outdated

pub fn attempt(edit drawn: Sheet, loss: Loss, agreed: read Sheet?) -> Ending {
  match loss {
    :sheet(command) => carry_out(edit drawn, command, agreed)
    :part(number) => remove_part(edit drawn, number, agreed)
    :repair(at) => withdraw_repair(edit drawn, at, agreed)
  }
}

// The sheet that the command leaves in the place of `drawn`.
fn Command.leaves(self, take drawn: Sheet) -> Sheet {
  match self {
    :clear_results => {
      drawn.clear_results()
      drawn
    }
    :start_blank => Sheet("New building")
    :start_example => sample.library()
    :open(opened) => opened
  }
}

pub fn carry_out(edit drawn: Sheet, command: Command, agreed: read Sheet?) -> Ending {
  claim if result is :done {
    drawn == command.leaves(old drawn)
  } else {
    identical(drawn, old drawn)
  }

  claim (result is :outdated) == (agreed is not none and agreed != old drawn)
  claim (result is :needs_consent)
    == (agreed is none
      and old drawn != sample.library()
      and ((old drawn).parts.size > 0 or (old drawn).log.repairs.size > 0)
      and command.leaves(old drawn) != old drawn)

  // The harm would be to lose a part, result or repair of her own that she hadn't agreed to lose.
  claim if agreed != old drawn and old drawn != sample.library() {
    (every number, part in (old drawn).parts { drawn.parts.get(number) == part })
      and (every at, repair in (old drawn).log.repairs { drawn.log.repairs.get(at) == repair })
      and every check, seen in (old drawn).log.observations {
        drawn.log.observations.get(check) == seen
      }
  }

  // A repair outlasts its parts, so a sheet that has none may still have something to lose.
  is_blank = drawn.parts.is_empty() and drawn.log.repairs.is_empty()
  next = command.leaves(drawn)
  if agreed is some(told) {
    if told != drawn { return :outdated }
  } else if next != drawn and not is_blank and drawn != sample.library() {
    return :needs_consent
  }

  drawn = next
  :done
}

// Even in the untouched example, a part that has results of its own needs her consent.
pub fn remove_part(edit drawn: Sheet, number: Int, agreed: read Sheet?) -> Ending {
  spec has_results = any check, _ in (old drawn).log.observations {
    check.detector == number or check.equipment == number
  }

  claim (result is :outdated) == (agreed is not none and agreed != old drawn)
  claim (result is :needs_consent) == (agreed is none and has_results)
  claim if result is :done { not drawn.parts.has(number) } else { identical(drawn, old drawn) }

  // The harm would be to lose a result that she hadn't agreed to lose.
  claim every check, seen in (old drawn).log.observations {
    drawn.log.observations.get(check) == seen
      or (agreed == old drawn and (check.detector == number or check.equipment == number))
  }

  if agreed is some(told) {
    if told != drawn { return :outdated }
  } else if results_of(drawn, number).results > 0 {
    return :needs_consent
  }

  drawn.remove_part(number)
  :done
}

// A withdrawal always needs her consent. Only in the sheet that she was asked about is `at` sure to
// be the place of the repair that she meant.
pub fn withdraw_repair(edit drawn: Sheet, at: Int, agreed: read Sheet?) -> Ending {
  require agreed != drawn or 0 <= at < drawn.log.repairs.size
  spec before = old drawn
  claim (result is :outdated) == (agreed is not none and agreed != before)
  claim (result is :needs_consent) == (agreed is none)
  claim if result is :done {
    drawn.log.repairs == before.log.repairs[..at] + before.log.repairs[at + 1..]
  } else {
    identical(drawn, before)
  }

  // The harm would be to lose a part, a link or a result along with it.
  claim drawn.has_same_drawing(before)
  claim every check, was in before.log.observations {
    drawn.log.observations.get(check) is some(now) and now.outcome == was.outcome
  }

  told = agreed else return :needs_consent
  if told != drawn { return :outdated }
  drawn.withdraw_repair(at)
  :done
}

pub data Tally { results: Int, failures: Int }

// A part's own results, however they read now.
pub fn results_of(drawn: Sheet, number: Int) -> Tally {
  own = drawn.log.observations.filter((check, _) => check.has_end(number))
  Tally { results: own.size, failures: own.count((_, seen) => seen.outcome is :failed) }
}
