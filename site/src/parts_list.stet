// Table 2: each part, what it feeds, and how its results read.
import fields
import extra/data_table
import ./job
import ./labels { ReadingWord }
import ./logbook { Reading }
import ./parts { Part }

data Row { number: Int, name: Text, kind: Text, feeds: Text }
Row is fields.Fields

fn row_for(part: Part) -> Row {
  fed = job.links.filter(link => link.from == part.number).map(link => link.to)
  Row {
    number: part.number,
    name: part.name,
    kind: part.kind.title,
    feeds: fed.sorted().map(number => "{number}").join(", "),
  }
}

pub view PartsList() {
  live columns = [
    data_table.column("number", "No.", width: 56),
    data_table.column("name", "Part", width: 208),
    data_table.column("kind", "Kind", width: 96),
    data_table.column("feeds", "Feeds", sortable: false),
    data_table.column("results", "Results", cell_class: "wrap", has_data: false),
  ]
  live rows = job.drawn.parts.map((_, part) => row_for(part))
  live table = data_table.table(@rows, row => "{row.number}", @columns, is_paged: false)

  <section class="schedule" id="parts">
    <h2>"Table 2 · Key to the parts"</h2>
    <data_table.Table table={@table} label="Parts" cards={false} empty="There are no parts yet.">
      view cell(row, field) {
        if field == "results" {
          <ReadingCounts number={row.number}/>
        } else {
          "{@table.cell_text(row, field)}"
        }
      }
    </data_table.Table>
  </section>
}

view ReadingCounts(number: Int) {
  live own = job.lines.filter(line => line.check.has_end(number))

  if @own.is_empty() and job.drawn.has_role(number, :effect) { <ReadingWord reading={:untested}/> }
  for reading in Reading.all.reversed() {
    count = @own.count(line => line.reading == reading)
    if count > 0 {
      <span class="count">"{count} "<ReadingWord reading={reading}/></span>" "
    }
  }
}
