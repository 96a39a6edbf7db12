// The drawing. What a press does on it depends on where it begins, and on the mode:
//
//   It begins on   Mode     It's taken by    And then
//   a part         Test     part_view.stet   A click selects the part, and traces a detector.
//   a part         Edit     dragging.stet    Letting go selects the part, and a drag moves it too.
//   a ⊕            Edit     dragging.stet    Letting go selects its part, and a drag links it too.
//                                            A click past the ring selects the link that's there.
//   a tick box     Test     stamp.stet       A click marks the result.
//   a stamp        either   nothing          A click does nothing.
//   anything else  either   pointing.stet    A click selects the nearest link, or else nothing.
//
// A drag that dragging.stet doesn't take scrolls the page or pans a zoomed drawing, if it does
// anything. part_view.stet and wire_view.stet pass on the presses that the browser gives to them.
import extra/zoomable { Zoomable }
import ./dragging { Ghost }
import ./editing
import ./job
import ./layout
import ./note { Note }
import ./paper { Paper }
import ./part_view { PartView }
import ./pointing
import ./wire_view { Key, Trace, WireView }

pub view Drawing() {
  live height = layout.height(layout.row_count(job.drawn))

  <div class="figure">
    <div class="mount">
      <Note/>
      <Zoomable label="Drawing">
        <svg
          id="sheet"
          viewBox="0 0 {layout.width} {@height}"
          on.pointermove={dragging.follow(event)}
          on.pointerup={dragging.release(event)}
          on.pointercancel={dragging.cancel()}
          class.editing={editing.mode is :editing}
          role="group"
          aria-label="Parts and links"
        >
          // The parts are drawn over this group, so it gets each press that isn't on one of them.
          <g
            class.over-link={pointing.hovered is not none}
            role="presentation"
            on.pointerdown={pointing.note_press(event)}
            on.pointermove={pointing.hover(event)}
            on.pointerleave={pointing.leave()}
            on.click={pointing.select_nearest()}
          >
            // Without a handler of its own, the browser would give a touch to the nearest part.
            <rect id="paper" width={layout.width} height={@height} role="presentation" on.click={}/>
            <Paper building={job.drawn.building} height={@height}/>
            <Key x={34.0} y={@height - layout.margin - layout.footer_height / 2.0}/>
            <Trace laid={pointing.laid_out}/>
            <g>
              for wire in pointing.laid_out key (wire.link.from, wire.link.to) {
                <WireView wire={wire}/>
              }
            </g>
          </g>
          for part in job.drawn.parts.values() { <PartView part={part}/> }
          <Ghost/>
        </svg>
      </Zoomable>
    </div>
  </div>
}
