// Chooses where a new part goes.
import ./parts { Cell, Kind }
import ./sheet { Sheet }

// The highest free cell in the kind's usual columns. The sheet grows to show it.
pub fn free_cell(drawn: Sheet, kind: Kind) -> Cell? {
  // The sheet never refuses the cell that's offered, so no press of "Add" is silently lost.
  claim if result is some(cell) {
    drawn.has_numbers_left()
      and kind.fits(cell)
      and every _, part in drawn.parts { part.cell != cell }
  }

  // She's only told that there's no room when there's none.
  claim if result is none and drawn.has_numbers_left() {
    every cell: Cell {
      if kind.fits(cell) {
        any _, part in drawn.parts { part.cell == cell }
      }
    }
  }

  if not drawn.has_numbers_left() { return none }
  (first, last) = match kind {
    :zone => (1, 1)
    :relay => (2, 3)
    else => parts.columns_for(kind.role)
  }

  for row in 0..parts.max_rows {
    for column in first..=last {
      if drawn.part_at(Cell { column, row }) is none { return Cell { column, row } }
    }
  }

  none
}
