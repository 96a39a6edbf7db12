import extra/zoomable { Zoomable }
import ./dragging { Ghost }
import ./editing
import ./job
import ./layout
import ./note { Note }
import ./paper { Paper }
import ./part_view { PartView }
import ./pointing
import ./wire_view { Key, Trace, WireView }

pub view Drawing() {
  live height = layout.height(layout.row_count(job.drawn))

  <div class="figure">
    <div class="mount">
      <Note/>
      <Zoomable label="Drawing">
        <svg
          id="sheet"
          viewBox="0 0 {layout.width} {@height}"
          on.pointermove={dragging.follow(event)}
          on.pointerup={dragging.release(event)}
          on.pointercancel={dragging.cancel()}
          class.editing={editing.mode is :editing}
          role="group"
          aria-label="Parts and links"
        >
          <g
            class.over-link={pointing.hovered is not none}
            role="presentation"
            on.pointerdown={pointing.press(event)}
            on.pointermove={pointing.hover(event)}
            on.pointerleave={pointing.leave()}
            on.click={pointing.click()}
          >
            // Without a handler of its own, the browser would give a touch to the nearest part.
            <rect id="paper" width={layout.width} height={@height} role="presentation" on.click={}/>
            <Paper building={job.drawn.building} height={@height}/>
            <Key x={34.0} y={@height - layout.margin - layout.footer_height / 2.0}/>
            <Trace laid={pointing.laid_out}/>
            <g>
              for wire in pointing.laid_out key (wire.link.from, wire.link.to) {
                <WireView wire={wire}/>
              }
            </g>
          </g>
          for part in job.drawn.parts.values() { <PartView part={part}/> }
          <Ghost/>
        </svg>
      </Zoomable>
    </div>
  </div>
}
