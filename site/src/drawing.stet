import extra/zoomable { Zoomable }
import ./job
import ./layout
import ./paper { Paper }
import ./part_view { PartView }

pub view Drawing() {
  live height = layout.height(layout.row_count(job.drawn))

  <div class="figure">
    <Zoomable label="Drawing" fills={true}>
      <svg
        id="sheet"
        viewBox="0 0 {layout.width} {@height}"
        role="group"
        aria-label="Parts and links"
      >
        <Paper building={job.drawn.building} height={@height}/>
        for part in job.drawn.parts.values() { <PartView part={part}/> }
      </svg>
    </Zoomable>
  </div>
}
