// The sheet that's open.
import ./diagnosis
import ./sample

pub var drawn = sample.library()

pub live found = diagnosis.diagnose(@drawn.log, @drawn.wiring.links)
