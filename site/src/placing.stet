// Chooses where a new part goes.
import ./parts { Cell, Kind }
import ./sheet { Sheet }

// The highest free cell in the kind's usual columns. The sheet grows to show it.
pub fn free_cell(drawn: Sheet, kind: Kind) -> Cell? {
  (first, last) = match kind {
    :zone => (1, 1)
    :relay => (2, 3)
    else => parts.columns_for(kind.role)
  }

  for row in 0..parts.max_rows {
    for column in first..=last {
      if drawn.part_at(Cell { column, row }) is none { return Cell { column, row } }
    }
  }

  none
}
