// Commands for the sheet as a whole. Those that discard it go by way of asking.stet.
import browser
import icons { Icon }
import uploads
import widgets/dialog
import widgets/menus
import widgets/toasts
import ./asking
import ./discarding { Command }
import ./editing
import ./job
import ./sample
import ./saved
import ./sheet { Sheet }
import ./tracing

var is_opening = false

action open_file(file: File) {
  restart if running

  text = await Files.read_text(file)
  opened = saved.read(text else "")
    else return toasts.show("That file isn't a sheet that this page can read.", kind: :error)

  @is_opening = false
  attempt(:open(opened))
}

fn cancel_opening() {
  open_file.stop()
  @is_opening = false
}

pub fn save_file() {
  Files.download(File([saved.write(job.drawn)], "cause-and-effect.json"))
}

fn attempt(command: Command) { asking.attempt(:sheet(command)) }

// Once a command has been carried out, this sets the page up for the sheet that it left.
pub fn follow_up(command: Command, before: Sheet) {
  if command is :clear_results { return }
  if job.drawn != before { toasts.show("Undo brings back the sheet that you had.") }
  editing.switch_to(if command is :start_blank { :editing } else { :testing })
  if command is :start_example { tracing.choose(sample.corridor) }
}

pub view SheetMenu() {
  <menus.Menu class="ghost" aria-label="Sheet">
    view label() {
      <Icon name={icons.file_text}/><span class="wide-only">"Sheet"</span>
    }
    <menus.MenuItem on.click={save_file()}>"Save to a file"</menus.MenuItem>
    <menus.MenuItem on.click={@is_opening = true}>"Open a file…"</menus.MenuItem>
    <menus.MenuItem on.click={Window.print()}>"Print"</menus.MenuItem>
    <hr/>
    <menus.MenuItem on.click={attempt(:clear_results)}>"Clear all results"</menus.MenuItem>
    <menus.MenuItem on.click={attempt(:start_blank)}>"Start a blank sheet"</menus.MenuItem>
    <menus.MenuItem on.click={attempt(:start_example)}>"Start from the example"</menus.MenuItem>
  </menus.Menu>
  if @is_opening {
    <dialog.Dialog aria-label="Open a sheet" on.close={cancel_opening()}>
      <h2>"Open a sheet"</h2>
      <uploads.DropZone class="empty" on.files={for file in value { open_file(file) }}>
        <p>"Drop a file that was saved from this page."</p>
        <uploads.FileButton
          accept=".json"
          multiple={false}
          on.files={for file in value { open_file(file) }}
        >
          "Choose a file"
        </uploads.FileButton>
      </uploads.DropZone>
      <footer><button on.click={cancel_opening()}>"Cancel"</button></footer>
    </dialog.Dialog>
  }
}
