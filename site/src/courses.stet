// Plans the rough course of each link, so that none runs through a part. Wires run up and down in
// channels, where channel n is to the right of column n. They run across on levels, where level 2n
// is row n, and level 2n + 1 is the gutter under it.
import ./parts { Cell }
import ./paths { Link }
import ./sheet { Sheet }

// A stretch across the sheet, from one channel to another, or to the same one.
pub data Run { level: Int, from: Int, to: Int }

// Each run ends in the channel where the next one starts.
pub data Course { link: Link, start: Cell, end: Cell, runs: List<Run> }

pub fn Run.overlaps(self, other: Run) -> Bool {
  @level == other.level
    and min(@from, @to) <= max(other.from, other.to)
    and min(other.from, other.to) <= max(@from, @to)
}

pub fn plan(drawn: Sheet) -> List<Course> {
  taken = Set.of(drawn.parts.map((_, part) => part.cell))
  drawn.wiring.links.map(link => {
    (start, end) = (drawn.parts[link.from].cell, drawn.parts[link.to].cell)
    Course { link, start, end, runs: runs_between(start, end, taken) }
  })
}

// Crosses on the last row or the first, if one of them is clear, and otherwise in a gutter.
fn runs_between(start: Cell, end: Cell, taken: Set<Cell>) -> List<Run> {
  (from, to) = (start.column, end.column - 1)
  leaving = Run { level: 2 * start.row, from, to: from }
  arriving = Run { level: 2 * end.row, from: to, to }
  if is_clear(end.row, from, to, taken) {
    across = Run { ..arriving, from }
    return if start.row == end.row { [across] } else { [leaving, across] }
  }

  if is_clear(start.row, from, to, taken) { return [Run { ..leaving, to }, arriving] }
  gutter = if end.row > start.row { arriving.level - 1 } else { arriving.level + 1 }
  [leaving, Run { level: gutter, from, to }, arriving]
}

fn is_clear(row: Int, from: Int, to: Int, taken: Set<Cell>) -> Bool {
  for column in from + 1..=to {
    if taken.has(Cell { column, row }) { return false }
  }

  from <= to
}
