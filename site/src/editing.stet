// Whether the drawing is being tested or edited, and what's selected on it.
import browser
import widgets/toasts
import ./asking
import ./job
import ./parts { Kind, Part }
import ./paths { Link }
import ./placing
import ./repairs { Subject }
import ./wording

pub table Mode | title: Str {
  testing      | "Test"
  drawing      | "Edit"
}

pub type Selection = nothing | part(Int) | link(Link)

pub var mode = Mode.testing
var selection = Selection.nothing

pub live is_on = @mode is :drawing

// An Undo can take away what's selected, so these look it up afresh.
pub live part: Part? = if @selection is :part(number) { job.drawn.parts.get(number) } else { none }
pub live link: Link? = job.links.first_where(it => @selection == :link(it))

pub live subject: Subject? = if @link is some(link) {
  :link(link)
} else {
  @part.map(it => Subject.part(it.number))
}

pub fn switch_to(next: Mode) {
  @mode = next
  select(:nothing)
}

pub fn select(next: Selection) { @selection = next }

// Selects what a pointer chose. It takes the focus too, so that the keys go on from there.
pub fn pick(next: Selection) {
  select(next)
  selector = match next {
    :part(number) => "#part-{number} .body"
    :link(picked) => "#link-{picked.from}-{picked.to}"
    :nothing => return
  }

  if document.query_selector(selector) is some(drawn) {
    drawn.focus(focus_visible: false, prevent_scroll: true)
  }
}

pub fn add(kind: Kind) {
  cell = placing.free_cell(job.drawn, kind)
    else return toasts.show("The sheet has no room for another {kind.name}.", kind: :warning)

  number = job.drawn.next_number
  if not job.add_part(kind, cell) { return }
  select(:part(number))
  Window.scroll_into_view("part-{number}")
}

pub fn connect(wanted: Link) {
  if job.drawn.refusal(wanted) is some(refusal) {
    return toasts.show(wording.refusal(job.drawn, wanted, refusal), kind: :warning, duration: 8s)
  }

  job.connect(wanted)
}

pub fn remove_selected() {
  match @selection {
    :part(number) => asking.attempt(:part(number))
    :link(selected) => job.disconnect(selected)
    :nothing => {}
  }
}
