// The keyboard shortcuts, and the help that lists them.
import icons { Icon }
import page
import widgets/dialog
import widgets/shortcuts { Command }
import ./dragging
import ./editing
import ./job
import ./recording
import ./selection

type Action = undo | redo | switch_mode | repair | remove | cancel | help

const commands: List<Command<Action>> = [
  Command { id: Action.undo, label: "Undo", keys: "mod+z" },
  Command { id: Action.redo, label: "Redo", keys: "mod+shift+z" },
  Command { id: Action.switch_mode, label: "Switch between Test and Edit", keys: "e" },
  Command { id: Action.repair, label: "Record a repair of what's selected", keys: "r" },
  Command { id: Action.remove, label: "Remove what's selected, under Edit", keys: "delete" },
  Command { id: Action.cancel, label: "Let go of a drag or a selection", keys: "escape" },
  Command { id: Action.help, label: "Show this help", keys: "?" },
]

// On a Mac, the key that's marked "delete" is Backspace.
const all_commands = commands + [Command { id: Action.remove, label: "Remove", keys: "backspace" }]

var listener = shortcuts.Listener()
var shows_help = false

pub fn press(event: KeyEvent) {
  // An open menu has the keyboard, as a dialog does.
  if page.rect("[role=menu]:focus-within") is not none { return }
  pressed = @listener.press(event, all_commands) else return
  match pressed {
    :undo => job.step_back()
    :redo => job.step_forward()
    :switch_mode => editing.switch_to(if editing.mode is :editing { :testing } else { :editing })
    :repair => if selection.subject is some(subject) { recording.begin(subject) }
    :remove => if editing.mode is :editing { editing.remove_selected() }
    :cancel => selection.clear()
    :help => @shows_help = true
  }

  // Any of those may have changed what a drag was about.
  dragging.cancel()
}

pub view Help() {
  <button class="ghost" aria-label="Help" on.click={@shows_help = true}>
    <Icon name={icons.book_open}/><span class="wide-only">"Help"</span>
  </button>
  if @shows_help {
    <dialog.Dialog aria-label="How to read this sheet" on.close={@shows_help = false}>
      <h2 tabindex="-1" autofocus>"How to read this sheet"</h2>
      <p>
        "Trip a detector in the building, choose it here, and mark what each bell, door and fan did. "
        "Whatever nobody observed stays " <b>"untested"</b> "."
      </p>
      <p>
        "If a test went the same way as another detector's, pick that one from the "
        <b>"Same as…"</b>
        " menu. Whatever is still to do here takes its marks, apart from any that are stale or "
        "need a retest. The new marks are this detector's own, and one Undo takes them all back."
      </p>
      <p>
        "A success " <b>"proves"</b> " a link only if the signal had no other route. A link is "
        <b>"hatched"</b> " if it leads to a failure and hasn't been proved. It "
        <b>"explains"</b> " the failures that a break in it would cause by itself."
      </p>
      <p>
        "If an edit changes the route from a detector to a piece of equipment, that result goes "
        <b>"stale"</b> ". It proves and hatches nothing until you test it again, or undo the edit."
      </p>
      <p>
        "Select any link or part to record a repair. Each result that came that way then reads "
        <b>"retest"</b> ", and proves and hatches nothing until you mark it again. "
        "Table 3 keeps the failures, and lets you withdraw a repair."
      </p>
      <p>
        "Highlighted equipment shows its result for the chosen detector. "
        "The rest is stamped over all its detectors, where a failure outweighs any success, "
        "even if it's stale or needs a retest."
      </p>
      <p>
        "A detector's button has a cross if something failed, a dashed circle if there's more to do, "
        "and a tick once it's done."
      </p>
      <p>"To read a link's evidence without a pointer, Tab to the links and use the arrow keys."</p>
      <shortcuts.Sheet commands={commands}/>
      <footer><button class="primary" on.click={@shows_help = false}>"Close"</button></footer>
    </dialog.Dialog>
  }
}
