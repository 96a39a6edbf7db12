// Each press on a part or a ⊕ under Edit: a click, or a drag that moves the part or links it.
// Nothing changes until the pointer is let go, so a drag that's interrupted leaves nothing behind.
// That includes the selection, since a new one can resize the note and shift the drawing under the
// pointer.
import ./editing
import ./job
import ./layout { Point }
import ./parts { Cell }
import ./paths { Link }
import ./pointing { point_under }
import ./selection
import ./symbols { Symbol }

pub type Purpose = move | link

// `at` is where it has been dragged to on the paper. It's none while the press is still a click.
data Drag { purpose: Purpose, part: Int, press: PointerEvent, at: Point? = none }

// A press that wanders no more than this many pixels on the screen is still a click.
const mouse_slack = 8.0
const finger_slack = 15.0

fn Drag.is_click(self, now: PointerEvent) -> Bool {
  slack = if now.touch or now.pen { finger_slack } else { mouse_slack }
  @at is none and (now.client_x - @press.client_x).hypot(now.client_y - @press.client_y) <= slack
}

var drag: Drag? = none

// A button that's let go in another window is never reported.
task cancel_on_leaving {
  loop {
    await Window.wait_for(["blur"])
    cancel()
  }
}

pub fn grab(purpose: Purpose, part: Int, event: PointerEvent) {
  if editing.mode is :testing or event.button != 0 { return }

  // The frame would otherwise pan the drawing.
  event.stop_propagation()
  @drag = Drag { purpose, part, press: event }
}

// Under Edit, a finger on a part or a ⊕ is the page's, and any other is left to the browser. That
// would scroll, or follow a tap with a click on whatever had shifted under the finger by then.
pub fn keep_finger(event: BasicEvent) {
  if editing.mode is :editing { event.prevent_default() }
}

pub fn follow(event: PointerEvent) {
  held = @drag else return
  if held.press.id != event.id or held.is_click(event) { return }
  @drag = Drag { ..held, at: point_under(event) }
}

pub fn release(event: PointerEvent) {
  follow(event)
  held = copy (@drag else return)
  if held.press.id != event.id { return }
  cancel()
  selection.select_and_focus(
    if link_past_ring(held) is some(link) { :link(link) } else { :part(held.part) }
  )
  cell = target(held) else return
  match held.purpose {
    :move => job.move_part(held.part, cell)
    :link => editing.connect(Link { from: held.part, to: job.drawn.part_at(cell) else return })
  }
}

pub fn cancel() { @drag = none }

// A ⊕ can be dragged from well outside its ring, but a click out there is for the link that shows.
fn link_past_ring(held: Drag) -> Link? {
  if held.purpose is :move or held.at is not none { return none }
  part = try job.drawn.parts.get(held.part)
  if not layout.is_past_ring(try point_under(held.press), part.cell) { return none }
  pointing.links_near(held.press).first()
}

// The cell that letting go would move the part to, or link it to.
fn target(held: Drag) -> Cell? {
  at = try held.at
  part = try job.drawn.parts.get(held.part)
  cell = try layout.cell_at(at, layout.row_count(job.drawn))
  is_suitable = match held.purpose {
    :move => part.kind.fits(cell)
    :link => job.drawn.part_at(cell) is not none and layout.is_on_part(at, cell)
  }

  if is_suitable and cell != part.cell { cell } else { none }
}

pub view Ghost() {
  held = @drag else return
  part = job.drawn.parts.get(held.part) else return
  pointer = held.at else return

  <g class="dragged">
    if target(held) is some(cell) {
      (at, half) = (layout.center(cell), layout.part_half_width)
      <rect class="target" x={at.x - half} y={at.y - 52.0} width={2.0 * half} height="106" rx="4"/>
    }
    if held.purpose is :move {
      <g transform="translate({pointer.x} {pointer.y})"><Symbol kind={part.kind}/></g>
    } else {
      from = layout.outlet(part.cell)
      <line class="lead-wire" x1={from.x} y1={from.y} x2={pointer.x} y2={pointer.y}/>
      <circle cx={pointer.x} cy={pointer.y} r="4"/>
    }
  </g>
}
