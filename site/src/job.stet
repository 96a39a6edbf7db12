// The sheet that's open, what follows from it, and its history.
import extra/undo
import ./diagnosis
import ./logbook { Check, Outcome }
import ./results
import ./sample
import ./sheet { Sheet }

pub var drawn = sample.library()
pub var history = undo.History<Sheet>.new(max_steps: 200)

pub live found = diagnosis.diagnose(@drawn.log, @drawn.wiring.links)
pub live lines = results.lines(@drawn)

// Each change is one step for Undo, unless it changes nothing.
fn change(make_change: fn(edit Sheet)) { @history.change(edit @drawn, make_change) }

pub fn step_back() { @history.undo(edit @drawn) }
pub fn step_forward() { @history.redo(edit @drawn) }

pub fn mark(check: Check, outcome: Outcome) { change(it => it.mark(check, outcome)) }
pub fn unmark(check: Check) { change(it => it.unmark(check)) }
