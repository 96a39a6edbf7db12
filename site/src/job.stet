// The sheet that's open, what follows from it, and its history.
import router
import storage
import time { Date }
import extra/undo
import widgets/toasts
import ./copying { Offer }
import ./diagnosis
import ./discarding { Ending, Loss }
import ./logbook { Check, Outcome }
import ./results
import ./sample
import ./saved
import ./sheet { Sheet }
import ./parts { Cell, Kind }
import ./paths { Link }
import ./repairs { Subject }
import ./wording

live slot = storage.slot(
  "sheet",
  saved.from_sheet(sample.library()),
  from_text: saved.checked,
  area: :unsent,
  on.outside_change: follow_storage(),
)

pub live is_unreadable = @slot.is_unreadable

pub var drawn = stored()
pub var history = undo.History<Sheet>.new(max_steps: 200)

// Whatever a handler does, the browser is left holding the sheet that's on show, or else text from
// elsewhere that the page says it can't read.
tested claim @is_unreadable or @slot.value == saved.from_sheet(@drawn)

task guard_unsaved_work {
  run while @slot.has_failed or (@is_unreadable and @drawn != sample.library())

  await router.ask_before_leaving("This sheet hasn't been saved. Leave anyway?")
}

// These two don't change when a part is renamed or moved, so the diagnosis isn't made again then.
pub live links = @drawn.wiring.links
pub live log = @drawn.log

pub live found = diagnosis.diagnose(@log, @links)
pub live lines = results.lines(@drawn)

// The name that's being typed in. A burst of typing is one step for Undo.
type Field = building | part(Int)
var typing_in: Field? = none

// Returns false if the change was refused, or changed nothing.
fn change(make_change: fn(edit Sheet), field: Field? = none) -> ignorable Bool {
  var next = draft() else return false
  make_change(edit next)
  adopt(next, field: field)
}

// A copy of the newest sheet, to make a change in. It's none if that change has to be refused.
fn draft() -> Sheet? {
  // She meant it for the drawing that she could see. Another tab's results and repairs do no harm.
  seen = copy @drawn
  catch_up()
  if @drawn.has_same_drawing(seen) { return @drawn }
  toasts.show(wording.drawing_changed, kind: :warning)
  none
}

// Each change is one step for Undo. Returns false, and makes no step, if the draft has no change.
fn adopt(take next: Sheet, field: Field? = none) -> ignorable Bool {
  if next == @drawn { return false }
  if field is none or field != @typing_in { @history.record(@drawn) }
  @typing_in = field
  @drawn = next
  store()
  true
}

fn warn_of_other_tab() { toasts.show(wording.sheet_changed, kind: :warning) }

fn stored() -> Sheet {
  @slot.value.to_sheet() else panic("the slot only takes what can be drawn")
}

fn store() { @slot.set(saved.from_sheet(@drawn)) }

// Another tab may have saved something that this one hasn't heard of yet.
fn catch_up() { @slot.read_again() }

fn follow_storage() {
  // A newer version of the page may have written it, so it stays until there's a change here.
  if @is_unreadable { return }

  // The browser's data has been cleared, so this tab may have the last copy.
  if @slot.found is none { return store() }

  // The history goes, or an Undo here would erase what was done in the other tab.
  @drawn = stored()
  @history.clear()
  stop_typing()
}

pub fn stop_typing() { @typing_in = none }

pub fn step_back() {
  catch_up()
  stop_typing()
  if @history.undo(edit @drawn) { store() }
}

pub fn step_forward() {
  catch_up()
  stop_typing()
  if @history.redo(edit @drawn) { store() }
}

// Returns none if it was refused before the rule on consent could be tried.
pub fn discard(loss: Loss, agreed: read Sheet?) -> Ending? {
  var next = try draft()
  ending = discarding.attempt(edit next, loss, agreed)
  adopt(next)
  if ending is :outdated { warn_of_other_tab() }
  ending
}

pub fn mark(check: Check, outcome: Outcome) { change(it => it.mark(check, outcome)) }
pub fn unmark(check: Check) { change(it => it.unmark(check)) }
pub fn connect(link: Link) { change(it => _ = it.connect(link)) }
pub fn disconnect(link: Link) { change(it => it.disconnect(link)) }

// Returns whether the marks were made.
pub fn fill_in(offer: Offer) -> Bool {
  change(it => if not copying.fill_in(edit it, offer) { warn_of_other_tab() })
}

pub fn record_repair(day: Date, subject: Subject, note: Str) -> Bool {
  change(it => it.record_repair(day, subject, note))
}

pub fn add_part(kind: Kind, cell: Cell) -> Bool {
  change(it => _ = it.add_part(kind, kind.title, cell))
}

pub fn move_part(number: Int, cell: Cell) { change(it => it.move_part(number, cell)) }

pub fn rename(number: Int, name: Str) {
  change(it => it.rename(number, name), field: :part(number))
}

pub fn rename_building(name: Str) { change(it => it.building = name.trim(), field: :building) }
