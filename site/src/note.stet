// The line above the drawing. It explains the selected link, or else says what can be done.
import icons { Icon }
import ./editing
import ./evidence
import ./job
import ./paths { Link }
import ./recording { RepairButton }
import ./selection
import ./tracing

pub view Note() {
  <div class="note" role="status">
    if selection.link is some(link) {
      <LinkNote link={link}/>
    } else if job.drawn.parts.is_empty() {
      <p>"The sheet is blank. Under Edit, add a detector and something for it to operate."</p>
    } else if editing.mode is :editing {
      <p>
        "Drag from a ⊕ to another part to link them. Drag a part to move it. Select a link to remove it."
      </p>
    } else if selection.part is some(part) {
      <PartNote number={part.number}/>
    } else if tracing.detector is some(detector) {
      <p>
        <mark>"Tracing {job.drawn.label(detector.number)}."</mark>
        " Mark what it operated, or select a link to see its evidence, or any link or part to record a repair."
      </p>
    }
  </div>
}

view PartNote(number: Int) {
  label = job.drawn.label(number)

  <p>
    if number == tracing.detector?.number {
      <mark>"Tracing {label}."</mark> " Mark what it operated, or choose another detector."
    } else {
      <strong>"{label} is selected."</strong>
    }
  </p>
  <RepairButton subject={:part(number)}/>
}

view LinkNote(link: Link) {
  standing = job.found.standing(link)

  <p>
    <strong class="standing {standing.name}">"{link.from} → {link.to} {standing.title}."</strong>
    " {evidence.explain(job.drawn, link, standing)}"
  </p>
  <RepairButton subject={:link(link)}/>
  if editing.mode is :editing {
    <button class="small" on.click={editing.remove_selected()}>
      <Icon name={icons.unlink}/>"Remove link"
    </button>
  }
}
