// One link on the drawing, the trace, and the key to how links are drawn. pointing.stet decides
// which link a click is for.
import ./diagnosis { Standing }
import ./elements
import ./job
import ./paths { Link }
import ./pointing
import ./selection
import ./tracing
import ./wires { Wire }

// The links are one stop for Tab, and the arrow keys go round them in this order.
live in_order = job.links.sorted_by(link => (link.from, link.to))
live tab_stop: Link? = if selection.link is none { @in_order.first() } else { selection.link }

pub view WireView(wire: Wire) {
  <g
    id={elements.id_of(:link(wire.link))}
    class="wire"
    class.selected={selection.link == wire.link}
    class.hovered={pointing.hovered == wire.link}
    data-link="{wire.link.from}-{wire.link.to}"
    role="button"
    tabindex={if @tab_stop == wire.link { 0 } else { -1 }}
    aria-label="Link from {wire.link.from} to {wire.link.to}"
    on.click={
      event.stop_propagation()
      pointing.select_nearest(target: wire.link)
    }
    on.keydown={step_from(wire.link, event)}
    on.keydown.enter={selection.select(:link(wire.link))}
    on.keydown.space.prevent={selection.select(:link(wire.link))}
  >
    <path class="reach" d={wire.path()}/>
    <Stroke path={wire.path()} standing={job.found.standing(wire.link)}/>
  </g>
}

fn step_from(link: Link, event: KeyEvent) {
  step = match event.key {
    "ArrowLeft" | "ArrowUp" => -1
    "ArrowRight" | "ArrowDown" => 1
    else => return
  }

  event.prevent_default()
  event.stop_propagation()
  at = @in_order.find(link) else panic("a link that's drawn is on the sheet")
  next = @in_order[(at + step).floor_mod(@in_order.size)]
  selection.select(:link(next))
  Window.focus(elements.id_of(:link(next)))
}

// A highlighter runs along everything that the chosen detector feeds, from left to right.
pub view Trace(laid: [Wire]) {
  <g key={tracing.detector?.number else 0}>
    for wire in laid key (wire.link.from, wire.link.to) {
      if not tracing.reached.has(wire.link.from) { continue }
      <path
        class="trace"
        data-link="{wire.link.from}-{wire.link.to}"
        d={wire.path()}
        pathLength="1"
        style.animation-delay="{wire.points[0].x - 140.0}ms"
      />
    }
  </g>
}

view Stroke(path: Str, standing: Standing) {
  <g class="stroke {standing.name}">
    <path class="line" d={path}/>
    if standing is :suspect { <path class="hatching" d={path} stroke="url(#hatch)"/> }
  </g>
}

pub view Key(x: F64, y: F64) {
  <defs>
    <pattern
      id="hatch"
      width="5"
      height="5"
      patternUnits="userSpaceOnUse"
      patternTransform="rotate(35)"
    >
      <rect class="between-hatches" width="5" height="5"/>
      <rect class="hatch" width="1.8" height="5"/>
    </pattern>
  </defs>
  for i, standing in Standing.all key i {
    <g transform="translate({x + F64(i) * 250.0} {y})">
      <Stroke path="M0 0 h48" standing={standing}/>
      <text class="term" x="60" y="-3">{standing.title}</text>
      <text class="meaning" x="60" y="15">{meaning(standing)}</text>
    </g>
  }
}

table meaning(standing: Standing) -> Str {
  :suspect  => "Leads to a failure, not proved"
  :proved   => "A success had no other route"
  :unproved => "No evidence either way"
}
