// Withdrawing a repair that was recorded by mistake.
import widgets/dialog
import widgets/toasts
import ./job
import ./repairs { Repair }
import ./sheet { Sheet }
import ./wording

// It keeps the sheet as it was when she was asked, since another tab could move a repair's place.
data Question { at: Int, about: Sheet }

var question: Question? = none

fn go_ahead(asked: Question) {
  if job.withdraw_repair(asked.at, agreed: asked.about) == :outdated {
    toasts.show(wording.sheet_changed, kind: :warning)
  }

  @question = none
}

pub view WithdrawButton(at: Int, repair: Repair) {
  <button
    class="small"
    aria-label="Withdraw repair {at + 1}, of {wording.repaired(repair)}"
    on.click={@question = Question { at, about: job.drawn }}
  >
    "Withdraw"
  </button>
}

pub view WithdrawQuestion() {
  asked = @question else return

  <dialog.AlertDialog
    aria-label="Withdraw this repair?"
    aria-describedby="loss"
    on.close={@question = none}
  >
    <h2>"Withdraw this repair?"</h2>
    <p id="loss">{wording.withdrawal(asked.about.log.repairs[asked.at])}</p>
    <footer>
      <button autofocus on.click={@question = none}>"Cancel"</button>
      <button class="danger" on.click={go_ahead(asked)}>"Go ahead"</button>
    </footer>
  </dialog.AlertDialog>
}
