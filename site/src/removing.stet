// Removing a part, and the question first if it has results of its own.
import widgets/dialog
import widgets/toasts
import ./job
import ./sheet { Sheet }
import ./wording

// It keeps the sheet as it was when she was asked, so another tab can't change what she agrees to.
data Question { number: Int, about: Sheet }

var question: Question? = none

pub fn attempt(number: Int, agreed: read Sheet? = none) {
  ending = job.remove_part(number, agreed)
  @question = if ending == :needs_consent { Question { number, about: job.drawn } } else { none }
  if ending == :outdated { toasts.show(wording.sheet_changed, kind: :warning) }
}

pub view RemoveQuestion() {
  asked = @question else return

  <dialog.AlertDialog
    aria-label="Remove this part?"
    aria-describedby="loss"
    on.close={@question = none}
  >
    <h2>"Remove this part?"</h2>
    <p id="loss">{wording.removal(asked.about, asked.number)}</p>
    <footer>
      <button autofocus on.click={@question = none}>"Cancel"</button>
      <button class="danger" on.click={attempt(asked.number, agreed: asked.about)}>
        "Go ahead"
      </button>
    </footer>
  </dialog.AlertDialog>
}
