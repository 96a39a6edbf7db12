// What the open sheet's results add up to: what has failed, where to look, and what to try next.
import ./advice { Suggestion }
import ./clashes
import ./job

pub live failures = job.lines.filter(line => line.reading is :failed).map(line => line.check)
live successes = job.lines.filter(line => line.reading is :worked).map(line => line.check)

pub live leads = advice.rank_suspects(job.links, job.found.suspects, @failures)
pub live contradictions = clashes.contradictions(job.links, job.found.proved, @failures, @successes)

pub live dead_parts = job.drawn.parts.keys()
  .filter(part => advice.could_be_dead(job.links, part, @failures, @successes))

pub live stale_count = job.lines.count(line => line.reading is :stale)

live open =
  job.lines.filter(line => line.is_wired and line.reading.is_open()).map(line => line.check)

pub live retests = job.lines.filter(line => line.reading is :retest).map(line => line.check)
live failures_to_retest = @retests.filter(check => job.log.observations[check].outcome is :failed)

pub live suggestion: Suggestion? = advice.suggest_retest(@retests, @failures_to_retest)
  else advice.suggest(job.links, job.found, @failures, @successes, @open)
