// The sheet that's open, what follows from it, and its history.
import router
import storage
import time { Date }
import extra/undo
import widgets/toasts
import ./copying { Offer }
import ./diagnosis
import ./discarding { Command, Ending }
import ./logbook { Check, Outcome }
import ./results
import ./sample
import ./saved
import ./sheet { Sheet }
import ./parts { Cell, Kind }
import ./paths { Link }
import ./repairs { Subject }
import ./wording

live slot = storage.slot(
  "sheet",
  saved.from_sheet(sample.library()),
  from_text: saved.checked,
  area: :unsent,
  on.outside_change: follow_storage(),
)

pub live is_unreadable = @slot.is_unreadable

pub var drawn = stored()
pub var history = undo.History<Sheet>.new(max_steps: 200)

// Whatever a handler does, the browser is left holding the sheet that's on show, or else text from
// elsewhere that the page says it can't read.
tested claim @is_unreadable or @slot.value == saved.from_sheet(@drawn)

task guard_unsaved_work {
  run while @slot.has_failed or (@is_unreadable and @drawn != sample.library())

  await router.ask_before_leaving("This sheet hasn't been saved. Leave anyway?")
}

// These two don't change when a part is renamed or moved, so the diagnosis isn't made again then.
pub live links = @drawn.wiring.links
pub live log = @drawn.log

pub live found = diagnosis.diagnose(@log, @links)
pub live lines = results.lines(@drawn)

// The name that's being typed in. A burst of typing is one step for Undo.
type Field = building | part(Int)
var typing_in: Field? = none

// Each change is one step for Undo. Returns false, and makes no step, if it changed nothing.
fn change(make_change: fn(edit Sheet), field: Field? = none) -> ignorable Bool {
  // She meant it for the drawing that she could see, though another tab's results do no harm.
  seen = copy @drawn
  catch_up()
  if not @drawn.has_same_drawing(seen) {
    toasts.show(wording.drawing_changed, kind: :warning)
    return false
  }

  var next = copy @drawn
  make_change(edit next)
  if next == @drawn { return false }
  if field is none or field != @typing_in { @history.record(@drawn) }
  @typing_in = field
  @drawn = next
  store()
  true
}

fn stored() -> Sheet {
  @slot.value.to_sheet() else panic("the slot only takes what can be drawn")
}

fn store() { @slot.set(saved.from_sheet(@drawn)) }

// Another tab may have saved something that this one hasn't heard of yet.
fn catch_up() { @slot.read_again() }

fn follow_storage() {
  // A newer version of the page may have written it, so it stays until there's a change here.
  if @is_unreadable { return }

  // The browser's data has been cleared, so this tab may have the last copy.
  if @slot.found is none { return store() }

  // The history goes, or an Undo here would erase what was done in the other tab.
  @drawn = stored()
  @history.clear()
  stop_typing()
}

pub fn stop_typing() { @typing_in = none }

pub fn step_back() {
  catch_up()
  stop_typing()
  if @history.undo(edit @drawn) { store() }
}

pub fn step_forward() {
  catch_up()
  stop_typing()
  if @history.redo(edit @drawn) { store() }
}

// Returns none if the change was refused before the command could be tried.
pub fn discard(command: Command, agreed: read Sheet?) -> Ending? {
  var ending: Ending? = none
  change(it => ending = discarding.carry_out(edit it, command, agreed))
  ending
}

pub fn mark(check: Check, outcome: Outcome) { change(it => it.mark(check, outcome)) }
pub fn unmark(check: Check) { change(it => it.unmark(check)) }
pub fn connect(link: Link) { change(it => _ = it.connect(link)) }
pub fn disconnect(link: Link) { change(it => it.disconnect(link)) }

// Returns none as `discard` does.
pub fn fill_in(offer: Offer) -> Ending? {
  var ending: Ending? = none
  change(it => ending = if copying.fill_in(edit it, offer) { :done } else { :outdated })
  ending
}

pub fn record_repair(day: Date, subject: Subject, note: Str) -> Bool {
  change(it => it.record_repair(day, subject, note))
}

// `agreed` is the sheet that she was asked about. Returns none as `discard` does.
pub fn withdraw_repair(at: Int, agreed: Sheet) -> Ending? {
  var ending: Ending? = none
  change(it => {
    ending = if it == agreed { :done } else { :outdated }
    if ending == :done { it.withdraw_repair(at) }
  })

  ending
}

pub fn add_part(kind: Kind, cell: Cell) -> Bool {
  change(it => _ = it.add_part(kind, kind.title, cell))
}

pub fn move_part(number: Int, cell: Cell) { change(it => it.move_part(number, cell)) }

// Returns none as `discard` does.
pub fn remove_part(number: Int, agreed: read Sheet?) -> Ending? {
  var ending: Ending? = none
  change(it => ending = discarding.remove_part(edit it, number, agreed))
  ending
}

pub fn rename(number: Int, name: Str) {
  change(it => it.rename(number, name), field: :part(number))
}

pub fn rename_building(name: Str) { change(it => it.building = name.trim(), field: :building) }
