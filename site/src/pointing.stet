// Which link a pointer is at. Crowded links overlap, and the browser would give a click to the one
// that's drawn last, so this goes by the distance to each line.
import page
import ./job
import ./layout { Point }
import ./paths { Link }
import ./selection
import ./wires

// A link can be chosen from this far on the paper, or this many pixels if that's further.
const reach_on_paper = 13.0
const reach_on_screen = 8.0

pub live laid_out = wires.lay_out(job.drawn)

// The link that a click would select.
pub var hovered: Link? = none

// A click's own place is rounded to a whole pixel, and links can be closer together than that.
var near_press = List<Link>()

fn units_per_pixel() -> F64? { page.rect("#paper").map(frame => layout.width / frame.width) }

pub fn point_under(event: PointerEvent) -> Point? {
  (frame, scale) = (try page.rect("#paper"), try units_per_pixel())
  Point { x: (event.client_x - frame.x) * scale, y: (event.client_y - frame.y) * scale }
}

// The nearest is first.
pub fn links_near(event: PointerEvent) -> List<Link> {
  at = point_under(event) else return []
  scale = units_per_pixel() else return []
  wires.near(@laid_out, at, max(reach_on_paper, reach_on_screen * scale))
}

pub fn hover(event: PointerEvent) {
  if not event.touch { @hovered = links_near(event).first() }
}

pub fn leave() { @hovered = none }

pub fn note_press(event: PointerEvent) { @near_press = links_near(event) }

// Selects the link that was nearest to the press, or clears the selection if none was near.
// `target` is the link that the browser gave the click to. If the press was nowhere near that, the
// click came from a screen reader, which means that very link.
pub fn select_nearest(target: Link? = none) {
  near = replace(edit @near_press, [])
  chosen = if target is some(link) and not near.has(link) { target } else { near.first() }
  if chosen is some(link) { selection.select_and_focus(:link(link)) } else { selection.clear() }
}
