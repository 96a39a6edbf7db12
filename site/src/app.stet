import icons { Icon }
import widgets/tooltips
import ./checklist { Checklist, DetectorPicker }
import ./drawing { Drawing }
import ./findings { Findings, NextTest }
import ./job

view Page() {
  <div class="manual">
    <header>
      <h1>"Alarm Cause and Effect"</h1>
      <p>"Trip a detector, mark what happened, and see where the fault lies."</p>
      <div class="tools">
        <button
          class="ghost"
          aria-label="Undo"
          disabled={not job.history.can_undo()}
          on.click={job.step_back()}
        >
          <Icon name={icons.undo_2}/><span class="wide-only">"Undo"</span>
        </button>
        <button
          class="ghost"
          aria-label="Redo"
          disabled={not job.history.can_redo()}
          on.click={job.step_forward()}
        >
          <Icon name={icons.redo_2}/><span class="wide-only">"Redo"</span>
        </button>
      </div>
    </header>
    <main>
      <div class="bench">
        <Drawing/>
        <aside>
          <DetectorPicker/>
          <Checklist/>
          <Findings/>
          <NextTest/>
        </aside>
      </div>
    </main>
    <tooltips.Tooltips/>
  </div>
}
