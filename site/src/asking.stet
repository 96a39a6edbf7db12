// The question before a loss, since Undo doesn't outlast the tab. discarding.stet says when she has
// to be asked.
import widgets/dialog
import ./discarding { Loss }
import ./job
import ./sheet { Sheet }
import ./sheet_menu
import ./wording

// It keeps the sheet as it was when she was asked, so another tab can't change what she agrees to.
data Question { loss: Loss, about: Sheet }

var question: Question? = none

// Asks about the sheet that's on show.
pub fn ask(loss: Loss) { @question = Question { loss, about: job.drawn } }

// Goes ahead with the loss, or asks first if the newest sheet calls for that.
pub fn attempt(loss: Loss, agreed: read Sheet? = none) {
  @question = none
  before = copy job.drawn
  ending = job.discard(loss, agreed)
  if ending == :needs_consent { ask(loss) }
  if ending == :done and loss is :sheet(command) { sheet_menu.follow_up(command, before) }
}

pub view QuestionDialog() {
  asked = @question else return
  title = wording.question(asked.loss)

  // Before the whole sheet goes, she can still save it or print it.
  is_whole_sheet = asked.loss is :sheet(_)

  <dialog.AlertDialog
    class.screen-only={is_whole_sheet}
    aria-label={title}
    aria-describedby="loss"
    on.close={@question = none}
  >
    <h2>{title}</h2>
    <p id="loss">{wording.loss(asked.about, asked.loss)}</p>
    <footer>
      <button autofocus on.click={@question = none}>"Cancel"</button>
      if is_whole_sheet {
        <button on.click={sheet_menu.save_file()}>"Save to a file"</button>
      }
      <button class="danger" on.click={attempt(asked.loss, agreed: asked.about)}>"Go ahead"</button>
    </footer>
  </dialog.AlertDialog>
}
