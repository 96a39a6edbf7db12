// The detector that's being tested, and everything that it should operate.
import storage
import ./editing
import ./job
import ./parts { Part }
import ./routes
import ./sample
import ./selection

// It's this tab's alone, and no part of the sheet. The page's notice about saving is for the sheet.
live chosen = storage.slot("detector", sample.corridor, area: :session, shows_notice: false)

// If the chosen detector has gone, the first one takes its place.
pub live detectors = job.drawn.with_role(:cause)
pub live detector: Part? = @detectors.min_by(part => (part.number != @chosen.value, part.number))

pub live lines = job.lines.filter(line => line.check.detector == @detector?.number)

pub live reached = if editing.mode is :testing and @detector is some(detector) {
  routes.downstream(job.links, detector.number)
} else {
  Set<Int>()
}

pub fn choose(number: Int) {
  @chosen.set(number)
  selection.clear()
}
