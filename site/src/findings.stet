// The two panels that give the conclusions: where to send the technician, and what to try next.
import icons { Icon }
import ./conclusions
import ./job
import ./labels { PartName }
import ./recording { RepairButton }
import ./selection
import ./tracing
import ./wording

pub view Findings() {
  live failure_count = conclusions.failures.size
  live contradiction_count = conclusions.contradictions.size

  <section class="step" id="findings" tabindex="-1">
    <h2>"Where to send the technician"</h2>
    <p class="verdict" role="status">
      {wording.verdict(@failure_count, @contradiction_count, conclusions.leads)}
    </p>
    if not conclusions.leads.is_empty() {
      if conclusions.leads[0].explains < @failure_count and @contradiction_count < @failure_count {
        <p class="verdict">{wording.other_cause(job.drawn, conclusions.dead_parts)}</p>
      }
      <ol>
        for lead in conclusions.leads key (lead.link.from, lead.link.to) {
          <li class.likely={lead.explains == @failure_count}>
            <button
              class="plain lead"
              aria-pressed={selection.link == lead.link}
              on.click={selection.select(:link(lead.link))}
            >
              <PartName number={lead.link.from}/>" → "<PartName number={lead.link.to}/>
            </button>
            <small data-tip="The failures that a break here would cause by itself">
              "explains {lead.explains} of {@failure_count}"
            </small>
            <RepairButton subject={:link(lead.link)} is_compact={true}/>
          </li>
        }
      </ol>
    }
    for check in conclusions.contradictions key (check.detector, check.equipment) {
      <p class="caution">{wording.contradiction(job.drawn, check)}</p>
    }
    if not conclusions.retests.is_empty() {
      <p class="caution">
        "{conclusions.retests.size.with_noun("result needs", "results need")} a retest after a repair, and won't count until then."
      </p>
    }
    if conclusions.stale_count > 0 {
      <p class="caution">
        "Rewiring has made {conclusions.stale_count.with_noun("result", "results")} stale. What's stale isn't counted."
      </p>
    }
  </section>
}

pub view NextTest() {
  <section class="step" id="next">
    <h2>"Try next"</h2>
    if conclusions.suggestion is some(suggestion) {
      <p>{wording.suggestion(job.drawn, suggestion, job.found.suspects.size)}</p>
      <button
        class="primary"
        on.click={
          tracing.choose(suggestion.detector)
          Window.focus("checklist")
        }
      >
        if suggestion.detector == tracing.detector?.number { "Mark " } else { "Trace " }
        <PartName number={suggestion.detector}/>
        <Icon name={icons.arrow_right}/>
      </button>
    } else {
      <p class="muted">
        "There's nothing left to try: all that's wired to a detector has a result."
      </p>
    }
  </section>
}
