// The form that records a repair, and the button that opens it.
import icons { Icon }
import locale
import widgets/dialog
import widgets/toasts
import ./job
import ./repairs { Subject }
import ./sheet { Sheet }
import ./wording

// It keeps the sheet that she chose from, since in another building the same numbers are other
// parts.
data Choice { subject: Subject, about: Sheet }

var choice: Choice? = none

pub fn begin(subject: Subject) { @choice = Choice { subject, about: job.drawn } }

fn finish(chosen: Choice, note: Str) {
  today = locale.local_date(Clock.now()) else panic("the browser knows its own time zone")
  if not job.drawn.has_same_drawing(chosen.about) {
    toasts.show(wording.drawing_changed, kind: :warning)
  } else if job.record_repair(today, chosen.subject, note.trim()) {
    @choice = none
    return
  }

  // It was refused. Her note stays, so long as there's something to try again with.
  if job.drawn.has(chosen.subject) { begin(chosen.subject) } else { @choice = none }
}

pub view RepairButton(subject: Subject, is_compact: Bool = false) {
  <button
    class="small repair"
    class.icon={is_compact}
    aria-label="Record a repair of {wording.subject(job.drawn, subject)}"
    data-tip={if is_compact { some("Record a repair") } else { none }}
    on.click={begin(subject)}
  >
    <Icon name={icons.wrench}/>
    if not is_compact { "Record a repair" }
  </button>
}

pub view Recorder() {
  if @choice is some(chosen) { <Form chosen={chosen}/> }
}

view Form(chosen: Choice) {
  var note = ""

  <dialog.Dialog aria-label="Record a repair" aria-describedby="repaired" on.close={@choice = none}>
    <h2>"Record a repair"</h2>
    <p id="repaired"><strong>{wording.subject(chosen.about, chosen.subject)}</strong></p>
    <p>"Each result that came this way will need a retest. Table 3 keeps the failures."</p>
    <form on.submit={finish(chosen, @note)}>
      <label>"Note (optional)" <input autofocus autocomplete="off" value={edit @note}/></label>
      <footer>
        <button type="button" on.click={@choice = none}>"Cancel"</button>
        <button class="primary">"Record"</button>
      </footer>
    </form>
  </dialog.Dialog>
}
