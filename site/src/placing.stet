// Chooses where a new part goes.
import ./parts { Cell, Kind }
import ./sheet { Sheet }

// The highest free cell in the kind's usual columns, or else in any that it may stand in. The sheet
// grows to show it.
pub fn free_cell(drawn: Sheet, kind: Kind) -> Cell? {
  // The sheet never refuses the cell that's offered.
  claim if result is some(cell) {
    drawn.has_numbers_left()
      and kind.fits(cell)
      and every _, part in drawn.parts { part.cell != cell }
  }

  // She's only told that there's no room when there's none.
  claim if result is none and drawn.has_numbers_left() {
    every cell: Cell { is_taken(drawn, cell) or not kind.fits(cell) }
  }

  if not drawn.has_numbers_left() { return none }
  allowed = parts.columns_for(kind.role)
  usual = match kind {
    :zone => (1, 1)
    :relay => (2, 3)
    else => allowed
  }

  if highest_free(drawn, usual.0, usual.1) is some(cell) { return cell }
  highest_free(drawn, allowed.0, allowed.1)
}

fn highest_free(drawn: Sheet, first: Int, last: Int) -> Cell? {
  for row in 0..parts.max_rows {
    invariant every cell: Cell {
      if first <= cell.column <= last and 0 <= cell.row < row { is_taken(drawn, cell) }
    }

    for column in first..=last {
      invariant every cell: Cell {
        if first <= cell.column < column and cell.row == row { is_taken(drawn, cell) }
      }

      if drawn.part_at(Cell { column, row }) is none { return Cell { column, row } }
    }
  }

  none
}

spec fn is_taken(drawn: Sheet, cell: Cell) -> Bool {
  any _, part in drawn.parts { part.cell == cell }
}
