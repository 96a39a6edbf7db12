import icons { Icon }
import widgets/tabs
import widgets/toasts
import widgets/tooltips
import ./asking { QuestionDialog }
import ./checklist { Checklist, DetectorPicker }
import ./commands { Help }
import ./discarding
import ./drawing { Drawing }
import ./editing { Mode }
import ./editor { Editor }
import ./findings { Findings, NextTest }
import ./job
import ./matrix { Matrix }
import ./parts_list { PartsList }
import ./recording { Recorder }
import ./repairs_list { RepairsList }
import ./sheet { Sheet }
import ./sheet_menu { SheetMenu }

// Any key or button that removes a part or a repair, now or later, has to go by its rule on
// consent.
claim never uses Sheet.remove_part except [discarding.remove_part]
claim never uses Sheet.withdraw_repair except [discarding.withdraw_repair]

view Page() {
  <div class="manual" on.keydown={commands.press(event)}>
    <header>
      <h1>"Alarm Cause and Effect"</h1>
      <p>"Trip a detector, mark what happened, and see where the fault lies."</p>
      <div class="tools">
        <button
          class="ghost"
          aria-label="Undo"
          disabled={not job.history.can_undo()}
          on.click={job.step_back()}
        >
          <Icon name={icons.undo_2}/><span class="wide-only">"Undo"</span>
        </button>
        <button
          class="ghost"
          aria-label="Redo"
          disabled={not job.history.can_redo()}
          on.click={job.step_forward()}
        >
          <Icon name={icons.redo_2}/><span class="wide-only">"Redo"</span>
        </button>
        <SheetMenu/>
        <Help/>
      </div>
      // On a large sheet, it opens from the menu twice as fast here as it does outside the header.
      <QuestionDialog/>
    </header>
    <main>
      if job.is_unreadable {
        <p class="alert warning" role="alert">
          "The sheet that was saved here can't be read. The next change saves this one in its place."
        </p>
      }
      <div class="bench">
        <Drawing/>
        <SidePanel/>
      </div>
      <Matrix/>
      <PartsList/>
      if not job.log.repairs.is_empty() { <RepairsList/> }
    </main>
    <Recorder/>
    <toasts.ToastList/>
    <tooltips.Tooltips/>
  </div>
}

view SidePanel() {
  <aside>
    <tabs.Tabs
      id="mode"
      aria-label="Mode"
      items={Mode.all}
      selected={editing.mode}
      on.select={editing.switch_to(value)}
    >
      view label(mode) {
        <Icon name={if mode is :testing { icons.clipboard_check } else { icons.pencil_ruler }}/>
        {mode.title}
      }
    </tabs.Tabs>
    <tabs.Panel id="mode">
      <div class="work">
        if editing.mode is :editing { <Editor/> } else { <DetectorPicker/> <Checklist/> }
      </div>
      <Findings/>
      if editing.mode is :testing { <NextTest/> }
    </tabs.Panel>
  </aside>
}
