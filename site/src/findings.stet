// What the results add up to: where to look, and what to try next.
import icons { Icon }
import ./advice { Suggestion }
import ./clashes
import ./job
import ./labels { PartName }
import ./recording { RepairButton }
import ./selection
import ./tracing
import ./wording

pub live failures = job.lines.filter(line => line.reading is :failed).map(line => line.check)
live successes = job.lines.filter(line => line.reading is :worked).map(line => line.check)

live contradictions = clashes.contradictions(job.links, job.found.proved, @failures, @successes)

live dead_parts = job.drawn.parts.keys()
  .filter(part => advice.could_be_dead(job.links, part, @failures, @successes))

live open =
  job.lines.filter(line => line.is_wired and line.reading.is_open()).map(line => line.check)

live retests = job.lines.filter(line => line.reading is :retest).map(line => line.check)
live failures_to_retest = @retests.filter(check => job.log.observations[check].outcome is :failed)

pub live suggestion: Suggestion? = advice.suggest_retest(@retests, @failures_to_retest)
  else advice.suggest(job.links, job.found, @failures, @successes, @open)

pub view Findings() {
  live leads = advice.rank_suspects(job.links, job.found.suspects, @failures)
  live stale_count = job.lines.count(line => line.reading is :stale)

  <section class="step" id="findings" tabindex="-1">
    <h2>"Where to send the technician"</h2>
    <p class="verdict" role="status">
      {wording.verdict(@failures.size, @contradictions.size, @leads)}
    </p>
    if not @leads.is_empty() {
      if @leads[0].explains < @failures.size and @contradictions.size < @failures.size {
        <p class="verdict">{wording.other_cause(job.drawn, @dead_parts)}</p>
      }
      <ol>
        for lead in @leads key (lead.link.from, lead.link.to) {
          <li class.likely={lead.explains == @failures.size}>
            <button
              class="plain lead"
              aria-pressed={selection.link == lead.link}
              on.click={selection.select(:link(lead.link))}
            >
              <PartName number={lead.link.from}/>" → "<PartName number={lead.link.to}/>
            </button>
            <small data-tip="The failures that a break here would cause by itself">
              "explains {lead.explains} of {@failures.size}"
            </small>
            <RepairButton subject={:link(lead.link)} is_compact={true}/>
          </li>
        }
      </ol>
    }
    for check in @contradictions key (check.detector, check.equipment) {
      <p class="caution">{wording.contradiction(job.drawn, check)}</p>
    }
    if not @retests.is_empty() {
      <p class="caution">
        "{@retests.size.with_noun("result needs", "results need")} a retest after a repair, and won't count until then."
      </p>
    }
    if @stale_count > 0 {
      <p class="caution">
        "Rewiring has made {@stale_count.with_noun("result", "results")} stale. What's stale isn't counted."
      </p>
    }
  </section>
}

pub view NextTest() {
  <section class="step" id="next">
    <h2>"Try next"</h2>
    if @suggestion is some(suggestion) {
      <p>{wording.suggestion(job.drawn, suggestion, job.found.suspects.size)}</p>
      <button
        class="primary"
        on.click={
          tracing.choose(suggestion.detector)
          Window.focus("checklist")
        }
      >
        if suggestion.detector == tracing.detector?.number { "Mark " } else { "Trace " }
        <PartName number={suggestion.detector}/>
        <Icon name={icons.arrow_right}/>
      </button>
    } else {
      <p class="muted">
        "There's nothing left to try: all that's wired to a detector has a result."
      </p>
    }
  </section>
}
