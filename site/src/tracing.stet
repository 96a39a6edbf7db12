// The detector that's being tested, and everything that it should operate.
import ./editing
import ./job
import ./parts { Part }
import ./routes
import ./sample

var chosen = sample.corridor

// If the chosen detector has gone, the first one takes its place.
pub live detectors = job.drawn.with_role(:cause)
pub live detector: Part? = @detectors.min_by(part => (part.number != @chosen, part.number))

pub live lines = job.lines.filter(line => line.check.detector == @detector?.number)

pub live reached = if not editing.is_on and @detector is some(detector) {
  routes.downstream(job.links, detector.number)
} else {
  Set<Int>()
}

pub fn choose(number: Int) {
  @chosen = number
  editing.select(:nothing)
}
