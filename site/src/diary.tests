// A model that keeps her whole order of work, and reads the rules on repairs straight from that.
import random
import ./buildings
import ./expected
import ./logbook { Check, Outcome, Reading }
import ./model { day }
import ./paths { Link }
import ./repairs { Subject }
import ./saved
import ./sheet { Sheet }
import ./verifying

data Mark { check: Check, outcome: Outcome, route: List<Link> }
type Entry = marked(Mark) | rubbed_out(Check) | repaired(Subject)

// The marks that stand after these entries, each with whether a repair has touched it.
fn standing(diary: [Entry]) -> List<(Mark, Bool)> {
  var marks = List<(Mark, Bool)>()
  for entry in diary {
    match entry {
      :marked(mark) => {
        marks.retain(it => it.0.check != mark.check)
        marks.push((mark, false))
      }
      :rubbed_out(check) => marks.retain(it => it.0.check != check)
      :repaired(subject) =>
        marks = marks.map(it => (it.0, it.1 or expected.includes(it.0.route, subject)))
    }
  }

  marks
}

fn repair_places(diary: [Entry]) -> List<Int> {
  List.filled_by(diary.size, at => Int(at)).filter(at => diary[at] is :repaired(_))
}

fn compare(drawn: Sheet, diary: [Entry]) {
  marks = standing(diary)
  expect drawn.log.observations.size == marks.size
  for (mark, is_touched) in marks {
    is_stale = Set.of(mark.route) != Set.of(expected.ways(drawn, mark.check).flatten())
    reading: Reading = if is_stale {
      :stale
    } else if is_touched {
      :retest
    } else {
      mark.outcome.reading()
    }

    expect drawn.reading(mark.check) == reading
  }

  expect drawn.log.repairs.size == repair_places(diary).size
  for i, at in repair_places(diary) {
    repair = drawn.log.repairs[i]
    touched = standing(diary[..at]).filter(it => expected.includes(it.0.route, repair.subject))
    expect diary[at] == :repaired(repair.subject)
    expect repair.touched == Map.of(touched, it => (it.0.check, it.0.outcome))
  }

  statuses = verifying.statuses(drawn).map(status => match status {
    :failed_retest => "FAILED RETEST"
    :awaiting_retest => "AWAITING RETEST"
    :verified => "VERIFIED"
    :not_proved(_) => "NOT PROVED"
  })

  expect statuses.join(", ") == expected.statuses(drawn).join(", ")
}

test "after any order of work, the readings and the repairs are the diary's" (seed: u32) {
  set_time_limit(3m)
  var rng = random.new(seed), drawn = buildings.inspected(seed), diary = List<Entry>()
  drawn.clear_results()
  (checks, links) = (drawn.all_checks(), copy drawn.wiring.links)
  if checks.is_empty() { return }
  for _ in 0..rng.below(80) {
    (check, link) = (checks[rng.below(checks.size)], links[rng.below(links.size)])
    match rng.below(16) {
      0 | 1 => {
        subject = buildings.any_subject(drawn, rng.below(1000))
        drawn.record_repair(day, subject, "")
        diary.push(:repaired(subject))
      }
      2 if not drawn.log.repairs.is_empty() => {
        at = rng.below(drawn.log.repairs.size)
        drawn.withdraw_repair(at)
        _ = diary.remove(repair_places(diary)[at])
      }
      3 => {
        drawn.unmark(check)
        diary.push(:rubbed_out(check))
      }
      4 => drawn.disconnect(link)
      5 => for original in links { _ = drawn.connect(original) }
      else => {
        outcome: Outcome = if rng.below(4) == 0 { :failed } else { :worked }
        drawn.mark(check, outcome)
        route = expected.ways(drawn, check).flatten()
        if not route.is_empty() { diary.push(:marked(Mark { check, outcome, route })) }
      }
    }
  }

  compare(drawn, diary)
  expect saved.read(saved.write(drawn)) == drawn
}
