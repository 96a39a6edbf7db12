// The sheet that's open.
import ./sample

pub var drawn = sample.library()
