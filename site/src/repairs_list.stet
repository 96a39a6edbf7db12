// Table 3: each repair, the failures that it touched, and how it stands.
import fields
import locale
import extra/data_table
import ./asking
import ./job
import ./repairs { Repair }
import ./verifying { Status }
import ./wording

// A repair is known by its place in the logbook.
data Row { at: Int }
Row is fields.Fields

pub view RepairsList() {
  live statuses = verifying.statuses(job.drawn)
  live columns = [
    data_table.column("date", "Date", has_data: false),
    data_table.column("subject", "Repaired", has_data: false),
    data_table.column("note", "Note", has_data: false),
    data_table.column("failures", "Failures touched", has_data: false),
    data_table.column("status", "Status", has_data: false),
    data_table.actions_column("Withdraw", width: 104),
  ]
  live rows = List.filled_by(job.log.repairs.size, at => Row { at })

  // One page has every row, since an unpaged table only draws those that are in view.
  live table =
    data_table.table(@rows, row => "{row.at}", @columns, data_table.Query { page_size: @rows.size })

  <section class="schedule" id="repairs">
    <h2>"Table 3 · Repairs"</h2>
    <data_table.Table table={@table} label="Repairs" cards={false}>
      view cell(row, field) {
        if job.log.repairs.get(row.at) is some(repair) and @statuses.get(row.at) is some(status) {
          match field {
            "date" => <time datetime="{repair.day}">{locale.date(repair.day)}</time>
            "subject" => "{wording.repaired(repair)}"
            "note" => "{repair.note}"
            "failures" => <Failures repair={repair}/>
            "status" => <StatusWords repair={repair} status={status}/>
            else => <WithdrawButton at={row.at} repair={repair}/>
          }
        }
      }
    </data_table.Table>
  </section>
}

// It asks at once, and doesn't attempt the loss, since in a newer sheet `at` could be another
// repair.
view WithdrawButton(at: Int, repair: Repair) {
  <button
    class="small"
    aria-label="Withdraw repair {at + 1}, of {wording.repaired(repair)}"
    on.click={asking.ask(:repair(at))}
  >
    "Withdraw"
  </button>
}

view Failures(repair: Repair) {
  live lines = wording.failures(repair)

  if @lines.is_empty() { "None" }
  for line in @lines { <div>{line}</div> }
}

view StatusWords(repair: Repair, status: Status) {
  match status {
    :failed_retest => <b class="failed">"Failed retest"</b>
    :awaiting_retest => <b class="retest">"Awaiting retest"</b>
    :verified => <b class="proved">"Verified"</b>
    :not_proved(doubt) => {
      <b class="unproved">"Not proved"</b>
      <div>{wording.doubt(job.drawn, repair, doubt)}</div>
    }
  }
}
