// The tables under the drawing.
import fields
import locale
import extra/data_table
import ./asking
import ./job
import ./labels { PartName, ReadingWord }
import ./logbook { Check, Reading }
import ./parts { Part }
import ./repairs { Repair }
import ./tracing
import ./verifying { Status }
import ./wording

data Row { number: Int, name: Text, kind: Text, feeds: Text }
Row is fields.Fields

fn row_for(part: Part) -> Row {
  fed = job.links.filter(link => link.from == part.number).map(link => link.to)
  Row {
    number: part.number,
    name: part.name,
    kind: part.kind.title,
    feeds: fed.sorted().map(number => "{number}").join(", "),
  }
}

live readings = Map.of(job.lines, line => (line.check, line.reading))

// How many pieces of equipment fit across upright A4, beside the detectors' names.
const block_width = 6

fn matrix_columns(equipment: [Part]) -> List<data_table.Column> {
  [data_table.column("name", "Detector")] + equipment.map(part => {
    data_table.column("{part.number}", job.drawn.label(part.number), has_data: false)
  })
}

pub view Matrix() {
  live equipment = job.drawn.with_role(:effect)
  live columns = matrix_columns(@equipment)
  live rows = tracing.detectors.map(part => row_for(part))
  live table = data_table.table(@rows, row => "{row.number}", @columns, is_paged: false)
  live is_split = @equipment.size > block_width

  <section id="matrix">
    <h2>"Table 1 · Cause and effect"</h2>
    <p>
      "What each detector should operate, and what it did. A dash means that the two aren't wired together."
    </p>
    <div class.screen-only={@is_split}><MatrixTable table={@table}/></div>
    if @is_split {
      for i, block in @equipment.chunks(block_width) key i {
        <PrintedBlock rows={@table.matching_rows()} equipment={block}/>
      }
    }
  </section>
}

// Its rows are all on one page, since an unpaged table only draws those that are in view.
view PrintedBlock(rows: List<Row>, equipment: [Part]) {
  live columns = matrix_columns(equipment)
  live table = data_table.table(rows, row => "{row.number}", @columns, data_table.Query {
    page_size: parts.max_rows,
  })

  <div class="block paper-only"><MatrixTable table={@table}/></div>
}

view MatrixTable(table: data_table.table<Row>) {
  <data_table.Table
    table={table}
    label="Cause and effect"
    class="pin-first"
    cards={false}
    empty="There are no detectors yet."
  >
    view cell(row, field) {
      if field.to_int() is some(equipment) {
        if @readings.get(Check { detector: row.number, equipment }) is some(reading) {
          <ReadingWord reading={reading}/>
        } else {
          "–"
        }
      } else {
        <PartName number={row.number}/>
      }
    }
  </data_table.Table>
}

pub view PartsList() {
  live columns = [
    data_table.column("number", "No.", width: 56),
    data_table.column("name", "Part", width: 208),
    data_table.column("kind", "Kind", width: 96),
    data_table.column("feeds", "Feeds", sortable: false),
    data_table.column("results", "Results", cell_class: "wrap", has_data: false),
  ]
  live rows = job.drawn.parts.map((_, part) => row_for(part))
  live table = data_table.table(@rows, row => "{row.number}", @columns, is_paged: false)

  <section id="parts">
    <h2>"Table 2 · Key to the parts"</h2>
    <data_table.Table table={@table} label="Parts" cards={false} empty="There are no parts yet.">
      view cell(row, field) {
        if field == "results" {
          <ReadingCounts number={row.number}/>
        } else {
          "{@table.cell_text(row, field)}"
        }
      }
    </data_table.Table>
  </section>
}

view ReadingCounts(number: Int) {
  live own = job.lines.filter(line => line.check.has_end(number))

  if @own.is_empty() and job.drawn.has_role(number, :effect) { <ReadingWord reading={:untested}/> }
  for reading in Reading.all.reversed() {
    count = @own.count(line => line.reading == reading)
    if count > 0 {
      <span class="count">"{count} "<ReadingWord reading={reading}/></span>" "
    }
  }
}

// A repair is known by its place in the logbook.
data RepairRow { at: Int }
RepairRow is fields.Fields

pub view RepairsList() {
  live statuses = verifying.statuses(job.drawn)
  live columns = [
    data_table.column("date", "Date", has_data: false),
    data_table.column("subject", "Repaired", has_data: false),
    data_table.column("note", "Note", has_data: false),
    data_table.column("failures", "Failures touched", has_data: false),
    data_table.column("status", "Status", has_data: false),
    data_table.actions_column("Withdraw", width: 104),
  ]
  live rows = List.filled_by(job.log.repairs.size, at => RepairRow { at })

  // As in a printed block, one page has every row.
  live table =
    data_table.table(@rows, row => "{row.at}", @columns, data_table.Query { page_size: @rows.size })

  <section id="repairs">
    <h2>"Table 3 · Repairs"</h2>
    <data_table.Table table={@table} label="Repairs" cards={false}>
      view cell(row, field) {
        if job.log.repairs.get(row.at) is some(repair) and @statuses.get(row.at) is some(status) {
          match field {
            "date" => <time datetime="{repair.day}">{locale.date(repair.day)}</time>
            "subject" => "{wording.repaired(repair)}"
            "note" => "{repair.note}"
            "failures" => <Failures repair={repair}/>
            "status" => <StatusWords repair={repair} status={status}/>
            else => <WithdrawButton at={row.at} repair={repair}/>
          }
        }
      }
    </data_table.Table>
  </section>
}

// It asks at once, and doesn't attempt the loss, since in a newer sheet `at` could be another
// repair.
view WithdrawButton(at: Int, repair: Repair) {
  <button
    class="small"
    aria-label="Withdraw repair {at + 1}, of {wording.repaired(repair)}"
    on.click={asking.ask(:repair(at))}
  >
    "Withdraw"
  </button>
}

view Failures(repair: Repair) {
  live lines = wording.failures(repair)

  if @lines.is_empty() { "None" }
  for line in @lines { <div>{line}</div> }
}

view StatusWords(repair: Repair, status: Status) {
  match status {
    :failed_retest => <b class="failed">"Failed retest"</b>
    :awaiting_retest => <b class="retest">"Awaiting retest"</b>
    :verified => <b class="proved">"Verified"</b>
    :not_proved(doubt) => {
      <b class="unproved">"Not proved"</b>
      <div>{wording.doubt(job.drawn, repair, doubt)}</div>
    }
  }
}
