import extra/zoomable { Zoomable }
import ./dragging { Ghost }
import ./editing
import ./job
import ./layout
import ./note { Note }
import ./paper { Paper }
import ./part_view { PartView }
import ./wire_view { Key, Trace, WireView }
import ./wires

pub view Drawing() {
  live height = layout.height(layout.row_count(job.drawn))
  live laid = wires.lay_out(job.drawn)

  <div class="figure">
    <div class="mount">
      <Note/>
      <Zoomable label="Drawing">
        <svg
          id="sheet"
          viewBox="0 0 {layout.width} {@height}"
          on.pointermove={dragging.follow(event)}
          on.pointerup={dragging.release(event)}
          on.pointercancel={dragging.cancel()}
          class.editing={editing.is_on}
          role="group"
          aria-label="Parts and links"
        >
          <rect
            id="paper"
            width={layout.width}
            height={@height}
            role="presentation"
            on.click={editing.select(:nothing)}
          />
          <Paper building={job.drawn.building} height={@height}/>
          <Key x={34.0} y={@height - layout.margin - layout.footer_height / 2.0}/>
          <Trace laid={@laid}/>
          <g>
            for wire in @laid key (wire.link.from, wire.link.to) { <WireView wire={wire}/> }
          </g>
          for part in job.drawn.parts.values() { <PartView part={part}/> }
          <Ghost/>
        </svg>
      </Zoomable>
    </div>
  </div>
}
