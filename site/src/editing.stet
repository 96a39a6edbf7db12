// Whether the drawing is being tested or edited, and the edits that take more than a change to the
// sheet.
import browser
import widgets/toasts
import ./asking
import ./elements
import ./job
import ./parts { Kind }
import ./paths { Link }
import ./placing
import ./selection
import ./wording

pub table Mode | title: Str {
  testing      | "Test"
  editing      | "Edit"
}

pub var mode = Mode.testing

pub fn switch_to(next: Mode) {
  @mode = next
  selection.clear()
}

pub fn add(kind: Kind) {
  cell = placing.free_cell(job.drawn, kind)
    else return toasts.show("The sheet has no room for another {kind.name}.", kind: :warning)

  number = job.drawn.next_number
  if not job.add_part(kind, cell) { return }
  selection.select(:part(number))
  Window.scroll_into_view(elements.id_of(:part(number)))
}

pub fn connect(wanted: Link) {
  if job.drawn.refusal(wanted) is some(refusal) {
    return toasts.show(wording.refusal(job.drawn, wanted, refusal), kind: :warning, duration: 8s)
  }

  job.connect(wanted)
}

pub fn remove_selected() {
  selected = selection.remembered else return
  match selected {
    :part(number) => asking.attempt(:part(number))
    :link(link) => job.disconnect(link)
  }
}
