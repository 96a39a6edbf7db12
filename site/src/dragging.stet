// Dragging a part to another cell, or a new link out of one. The sheet doesn't change until the
// pointer is let go, so a drag that's interrupted leaves nothing behind.
import page
import ./editing
import ./job
import ./layout { Point }
import ./parts { Cell }
import ./paths { Link }
import ./symbols { Symbol }

pub type Purpose = move | link
data Drag { purpose: Purpose, part: Int, pointer: Int, start: Point, at: Point }

// A press that wanders less than this is still a click.
const slack = 8.0

fn Drag.is_click(self) -> Bool { (@at.x - @start.x).abs() + (@at.y - @start.y).abs() < slack }

var drag: Drag? = none

// A button that's let go in another window is never reported.
task cancel_on_leaving {
  loop {
    await Window.wait_for(["blur"])
    cancel()
  }
}

pub fn grab(purpose: Purpose, part: Int, event: PointerEvent) {
  if not editing.is_on or event.button != 0 { return }

  // The frame would otherwise pan the drawing.
  event.stop_propagation()
  at = point_under(event) else return
  editing.select(:part(part))
  @drag = Drag { purpose, part, pointer: event.id, start: at, at }
}

pub fn follow(event: PointerEvent) {
  held = @drag else return
  if held.pointer == event.id { @drag = Drag { ..held, at: point_under(event) else return } }
}

pub fn release(event: PointerEvent) {
  held = copy (@drag else return)
  if held.pointer != event.id { return }
  cancel()
  cell = target(held) else return
  match held.purpose {
    :move => job.move_part(held.part, cell)
    :link => editing.connect(Link { from: held.part, to: job.drawn.part_at(cell) else return })
  }
}

pub fn cancel() { @drag = none }

fn point_under(event: PointerEvent) -> Point? {
  frame = try page.rect("#paper")
  scale = layout.width / frame.width
  Point { x: (event.client_x - frame.x) * scale, y: (event.client_y - frame.y) * scale }
}

// The cell that letting go would move the part to, or link it to.
fn target(held: Drag) -> Cell? {
  if held.is_click() { return none }
  part = try job.drawn.parts.get(held.part)
  cell = try layout.cell_at(held.at, layout.row_count(job.drawn))
  is_suitable = match held.purpose {
    :move => part.kind.fits(cell)
    :link => job.drawn.part_at(cell) is not none and layout.is_on_part(held.at, cell)
  }

  if is_suitable and cell != part.cell { cell } else { none }
}

pub view Ghost() {
  held = @drag else return
  part = job.drawn.parts.get(held.part) else return

  if held.is_click() { return }

  <g class="dragged">
    if target(held) is some(cell) {
      at = layout.center(cell)
      <rect class="target" x={at.x - 70.0} y={at.y - 52.0} width="140" height="106" rx="4"/>
    }
    if held.purpose is :move {
      <g transform="translate({held.at.x} {held.at.y})"><Symbol kind={part.kind}/></g>
    } else {
      from = layout.outlet(part.cell)
      <line class="lead-wire" x1={from.x} y1={from.y} x2={held.at.x} y2={held.at.y}/>
      <circle cx={held.at.x} cy={held.at.y} r="4"/>
    }
  </g>
}
