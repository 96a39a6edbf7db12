// The steps of a test: choose a detector, and mark what its equipment did.
import icons { Icon }
import ./job
import ./labels { PartName, ReadingWord }
import ./logbook { Outcome }
import ./results { Line, Progress }
import ./same_as { SameAsMenu }
import ./tracing
import ./wording

pub view DetectorPicker() {
  <section class="step">
    <h2>"Trip a detector"</h2>
    if tracing.detectors.is_empty() {
      <p class="muted">"There are none yet. Add one under Edit."</p>
    }
    <div class="detectors">
      for part in tracing.detectors {
        progress = results.progress(job.lines, part.number)
        <button
          class="small"
          aria-describedby={if progress is none { none } else { "progress-{part.number}" }}
          aria-label="Test {job.drawn.label(part.number)}"
          aria-pressed={part.number == tracing.detector?.number}
          on.click={tracing.choose(part.number)}
        >
          <PartName number={part.number}/>
          if progress is some(known) { <Badge detector={part.number} progress={known}/> }
        </button>
      }
    </div>
  </section>
}

view Badge(detector: Int, progress: Progress) {
  <span
    id="progress-{detector}"
    class="progress {progress.name}"
    role="img"
    aria-label={progress.title}
    data-tip={progress.title}
  >
    match progress {
      :failed => <Icon name={icons.x}/>
      :unfinished => <Icon name={icons.circle_dashed}/>
      :done => <Icon name={icons.check}/>
    }
  </span>
}

pub view Checklist() {
  detector = tracing.detector else return

  <section class="step" id="checklist" tabindex="-1">
    <div class="row">
      <h2>"Mark what happened"</h2>
      <SameAsMenu detector={detector.number} key={detector.number}/>
    </div>
    if tracing.lines.is_empty() {
      <p class="muted">"{detector.name} isn't wired to any bell, door or fan."</p>
    }
    <ul>
      for line in tracing.lines key line.check.equipment { <Row line={line}/> }
    </ul>
    if tracing.lines.any(line => line.reading is :stale) {
      <p class="muted">
        "A stale result was seen on a different route, so it proves and hatches nothing."
      </p>
    }
  </section>
}

view Row(line: Line) {
  label = job.drawn.label(line.check.equipment)

  <li>
    <div>
      <PartName number={line.check.equipment}/>
      if not line.is_wired { <small>"No longer wired to this detector"</small> }
    </div>
    <ReadingWord reading={line.reading}/>
    for outcome in Outcome.all {
      <button
        class="icon small {outcome.name}"
        aria-label="{label} {outcome.name}"
        data-tip="It {outcome.name}"
        aria-pressed={line.reading == outcome.reading()}
        disabled={not line.is_wired}
        on.click={job.mark(line.check, outcome)}
      >
        <Icon name={if outcome is :worked { icons.check } else { icons.x }}/>
      </button>
    }
    <button
      class="icon small ghost"
      aria-label="{label} wasn't observed"
      data-tip="Nobody observed it"
      disabled={line.reading is :untested}
      on.click={job.unmark(line.check)}
    >
      <Icon name={icons.eraser}/>
    </button>
    if line.reading is :retest {
      <p class="since">
        "Repaired since: {job.log.touching(line.check).map(wording.repaired).join("; ")}"
      </p>
    }
  </li>
}
