// The part or link that's selected on the drawing, under Test or Edit.
import browser
import ./job
import ./parts { Part }
import ./paths { Link }
import ./repairs { Subject }

// This outlasts an Undo that takes it off the drawing, so after Redo it's selected again.
pub var remembered: Subject? = none

pub live subject: Subject? = if @remembered is some(it) and job.drawn.has(it) { it } else { none }
pub live part: Part? = if @subject is some(:part(number)) { job.drawn.parts[number] } else { none }
pub live link: Link? = if @subject is some(:link(it)) { it } else { none }

pub fn select(next: Subject) { @remembered = next }
pub fn clear() { @remembered = none }

// For what a pointer chose. It takes the focus too, so that the keys go on from there.
pub fn select_and_focus(next: Subject) {
  select(next)
  selector = match next {
    :part(number) => "#part-{number} .body"
    :link(picked) => "#link-{picked.from}-{picked.to}"
  }

  if document.query_selector(selector) is some(drawn) {
    drawn.focus(focus_visible: false, prevent_scroll: true)
  }
}
