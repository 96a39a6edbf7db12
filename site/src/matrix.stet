// Table 1: what each detector should operate, and what it did.
import fields
import extra/data_table
import ./job
import ./labels { PartName, ReadingWord }
import ./logbook { Check }
import ./parts { Part }
import ./tracing

// One detector.
data Row { number: Int, name: Text }
Row is fields.Fields

live readings = Map.of(job.lines, line => (line.check, line.reading))

// How many pieces of equipment fit across upright A4, beside the detectors' names.
const block_width = 6

fn matrix_columns(equipment: [Part]) -> List<data_table.Column> {
  [data_table.column("name", "Detector")] + equipment.map(part => {
    data_table.column("{part.number}", job.drawn.label(part.number), has_data: false)
  })
}

pub view Matrix() {
  live equipment = job.drawn.with_role(:effect)
  live columns = matrix_columns(@equipment)
  live rows = tracing.detectors.map(part => Row { number: part.number, name: part.name })
  live table = data_table.table(@rows, row => "{row.number}", @columns, is_paged: false)
  live is_split = @equipment.size > block_width

  <section class="schedule" id="matrix">
    <h2>"Table 1 · Cause and effect"</h2>
    <p>
      "What each detector should operate, and what it did. A dash means that the two aren't wired together."
    </p>
    <div class.screen-only={@is_split}><MatrixTable table={@table}/></div>
    if @is_split {
      for i, block in @equipment.chunks(block_width) key i {
        <PrintedBlock rows={@table.matching_rows()} equipment={block}/>
      }
    }
  </section>
}

// Its rows are all on one page, since an unpaged table only draws those that are in view.
view PrintedBlock(rows: List<Row>, equipment: [Part]) {
  live columns = matrix_columns(equipment)
  live table = data_table.table(rows, row => "{row.number}", @columns, data_table.Query {
    page_size: parts.max_rows,
  })

  <div class="block paper-only"><MatrixTable table={@table}/></div>
}

view MatrixTable(table: data_table.table<Row>) {
  <data_table.Table
    table={table}
    label="Cause and effect"
    class="pin-first"
    cards={false}
    empty="There are no detectors yet."
  >
    view cell(row, field) {
      if field.to_int() is some(equipment) {
        if @readings.get(Check { detector: row.number, equipment }) is some(reading) {
          <ReadingWord reading={reading}/>
        } else {
          "–"
        }
      } else {
        <PartName number={row.number}/>
      }
    }
  </data_table.Table>
}
