// One part on the drawing. drawing.stet says what each press on it does.
import ./conclusions
import ./dragging
import ./editing
import ./elements
import ./job
import ./layout
import ./parts { Cell, Kind, Part }
import ./selection
import ./stamp { FailedElsewhere, Stamp, TickBoxes }
import ./symbols { Symbol }
import ./tracing

pub view PartView(part: Part) {
  live at = layout.center(part.cell)
  live is_traced = tracing.reached.has(part.number)

  // Equipment that the traced detector operates shows that test's result, and the rest is summed
  // up. Paper has no trace, so there it's all summed up.
  live line = tracing.lines.first_where(it => @is_traced and it.check.equipment == part.number)
  live has_operated = @line?.reading == :worked
  live overall = job.log.overall(job.links, part.number)
  live has_failed_elsewhere = conclusions.failures.any(
    check => check.equipment == part.number and check.detector != tracing.detector?.number
  )

  // Under Edit it only selects, as dragging.stet has already done if this is a pointer's click.
  fn select_and_trace() {
    if editing.mode is :testing and part.kind is :detector { tracing.choose(part.number) }
    selection.select(:part(part.number))
  }

  <g
    id={elements.id_of(:part(part.number))}
    class="part"
    class.selected={selection.part?.number == part.number}
    class.traced={@is_traced}
    data-part={part.number}
    transform="translate({@at.x} {@at.y})"
  >
    // The empty on.pointermove makes it keep hold of the pointer, whose moves then bubble up to the
    // drawing even from outside it.
    <g
      class="body"
      role="button"
      tabindex="0"
      aria-label={job.drawn.label(part.number)}
      on.pointerdown={dragging.grab(:move, part.number, event)}
      on.touchstart={dragging.keep_finger(event)}
      on.pointermove={}
      on.click={select_and_trace()}
      on.keydown={nudge(part, event)}
      on.keydown.enter={select_and_trace()}
      on.keydown.space.prevent={select_and_trace()}
    >
      <circle class="halo" cy="-3" r="37"/>
      <Terminals kind={part.kind}/>
      <g class.screen-only={@has_operated}>
        <Symbol kind={part.kind} has_operated={@has_operated}/>
      </g>
      if @has_operated { <g class="paper-only"><Symbol kind={part.kind}/></g> }
      <Balloon number={part.number}/>
      if editing.mode is :testing and conclusions.suggestion?.detector == part.number {
        <NextFlag/>
      }
      <text class="name" y="46">{layout.clipped(part.name, 20)}</text>
    </g>
    if part.kind.role is :effect {
      <g class.paper-only={@line is not none}><Stamp reading={@overall} y={0}/></g>
    }
    if editing.mode is :editing and part.kind.sends() { <LinkHandle number={part.number}/> }
    if @line is some(line) {
      <g class="screen-only">
        <Stamp reading={line.reading} y={-16}/>
        <TickBoxes line={line}/>
        if @has_failed_elsewhere { <FailedElsewhere/> }
      </g>
    }
  </g>
}

fn nudge(part: Part, event: KeyEvent) {
  if editing.mode is :testing { return }
  (across, down) = match event.key {
    "ArrowLeft" => (-1, 0)
    "ArrowRight" => (1, 0)
    "ArrowUp" => (0, -1)
    "ArrowDown" => (0, 1)
    else => return
  }

  event.prevent_default()
  event.stop_propagation()
  selection.select(:part(part.number))
  job.move_part(part.number, Cell { column: part.cell.column + across, row: part.cell.row + down })
}

// The ⊕ that a link is dragged from. Its empty handler keeps hold of the pointer, as above.
view LinkHandle(number: Int) {
  <g
    class="handle"
    transform="translate({layout.ring_offset} 0)"
    aria-hidden="true"
    on.pointerdown={dragging.grab(:link, number, event)}
    on.touchstart={dragging.keep_finger(event)}
    on.pointermove={}
  >
    <circle class="reach" cx="8" r="22"/>
    <circle class="ring" r={layout.ring_radius}/>
    <path d="M-5 0 h10 M0 -5 v10"/>
  </g>
}

view NextFlag() {
  <g class="next-flag">
    <path d="M-86 -11 h40 l10 11 l-10 11 h-40z"/>
    <text x="-64" y="4.5">"Next"</text>
  </g>
}

view Terminals(kind: Kind) {
  if kind.receives() {
    <path class="terminal" d="M{-layout.terminal} -5 l10 5 h14 h-14 l-10 5z"/>
  }
  if kind.sends() {
    <path class="terminal" d="M0 0 H{layout.terminal}"/>
    <circle class="terminal" cx={layout.terminal} r="3"/>
  }
}

// The part's number in a circle, on a thin leader line.
view Balloon(number: Int) {
  <g class="balloon">
    <path d="M-40 -37 h9 L-14 -14"/>
    <circle class="tip" cx="-14" cy="-14" r="1.5"/>
    <circle cx="-51" cy="-37" r="11"/>
    <text x="-51" y="-32.5">"{number}"</text>
  </g>
}
