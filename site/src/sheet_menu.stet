// Commands for the sheet as a whole. Each can be undone, so none of them asks first.
import browser
import icons { Icon }
import uploads
import widgets/dialog
import widgets/menus
import widgets/toasts
import ./editing
import ./job
import ./sample
import ./saved
import ./sheet { Sheet }
import ./tracing

var is_opening = false

action open_file(file: File) {
  restart if running

  text = await Files.read_text(file)
  opened = saved.read(text else "")
    else return toasts.show("That file isn't a sheet that this page can read.", kind: :error)

  @is_opening = false
  start(opened, :testing)
}

fn start(drawn: Sheet, mode: editing.Mode) {
  if job.replace_with(drawn) { toasts.show("Undo brings back the sheet that you had.") }
  if job.drawn == drawn { editing.switch_to(mode) }
}

fn start_sample() {
  start(sample.library(), :testing)
  if job.drawn == sample.library() { tracing.choose(sample.corridor) }
}

pub view SheetMenu() {
  <menus.Menu class="ghost" aria-label="Sheet">
    view label() {
      <Icon name={icons.file_text}/><span class="wide-only">"Sheet"</span>
    }
    <menus.MenuItem
      on.click={Files.download(File([saved.write(job.drawn)], "cause-and-effect.json"))}
    >
      "Save to a file"
    </menus.MenuItem>
    <menus.MenuItem on.click={@is_opening = true}>"Open a file…"</menus.MenuItem>
    <menus.MenuItem on.click={Window.print()}>"Print"</menus.MenuItem>
    <hr/>
    <menus.MenuItem on.click={job.clear_results()}>"Clear all results"</menus.MenuItem>
    <menus.MenuItem on.click={start(Sheet("New building"), :drawing)}>
      "Start a blank sheet"
    </menus.MenuItem>
    <menus.MenuItem on.click={start_sample()}>"Start from the example"</menus.MenuItem>
  </menus.Menu>
  if @is_opening {
    <dialog.Dialog aria-label="Open a sheet" on.close={@is_opening = false}>
      <h2>"Open a sheet"</h2>
      <uploads.DropZone class="empty" on.files={for file in value { open_file(file) }}>
        <p>"Drop a file that was saved from this page."</p>
        <uploads.FileButton
          accept=".json"
          multiple={false}
          on.files={for file in value { open_file(file) }}
        >
          "Choose a file"
        </uploads.FileButton>
      </uploads.DropZone>
      <footer><button on.click={@is_opening = false}>"Cancel"</button></footer>
    </dialog.Dialog>
  }
}
