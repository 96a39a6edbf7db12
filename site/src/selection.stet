// The part or link that's selected on the drawing, under Test or Edit.
import ./elements
import ./job
import ./parts { Part }
import ./paths { Link }
import ./repairs { Subject }

// This outlasts an Undo that takes it off the drawing, so after Redo it's selected again.
pub var remembered: Subject? = none

pub live subject: Subject? = if @remembered is some(it) and job.drawn.has(it) { it } else { none }
pub live part: Part? = if @subject is some(:part(number)) { job.drawn.parts[number] } else { none }
pub live link: Link? = if @subject is some(:link(it)) { it } else { none }

pub fn select(next: Subject) { @remembered = next }
pub fn clear() { @remembered = none }

// The browser may have focused something else for the press, and the keys should go on from here.
pub fn select_and_focus(next: Subject) {
  select(next)
  elements.focus_quietly(next)
}
