// Where things are on the paper, in the drawing's own units.
import ./parts { Cell }
import ./sheet { Sheet }

pub data Point { x: F64, y: F64 }

pub const width = 1180.0
pub const column_width = 218.0
pub const row_height = 110.0
pub const footer_height = 66.0
pub const margin = 12.0

// Wires end this far to each side of a part's center.
pub const terminal = 40.0

// A part takes up this much of its cell to each side of its center. The rest is for the wires.
pub const part_half_width = 70.0

// The ring of a ⊕ has its center this far to the right of its part's.
pub const ring_offset = terminal + 2.0
pub const ring_radius = 10.0

const first_center = Point { x: 104.0, y: 108.0 }
const least_rows = 6

pub fn center(cell: Cell) -> Point {
  Point {
    x: first_center.x + F64(cell.column) * column_width,
    y: first_center.y + F64(cell.row) * row_height,
  }
}

pub fn outlet(cell: Cell) -> Point { Point { ..center(cell), x: center(cell).x + terminal } }
pub fn inlet(cell: Cell) -> Point { Point { ..center(cell), x: center(cell).x - terminal } }

pub fn cell_at(point: Point, rows: Int) -> Cell? {
  column = try ((point.x - first_center.x) / column_width).round().to_int()
  row = try ((point.y - first_center.y) / row_height).round().to_int()
  if 0 <= column < parts.column_count and 0 <= row < rows { Cell { column, row } } else { none }
}

// Whether a point in the cell is over its part, and not in the channels to each side.
pub fn is_on_part(point: Point, cell: Cell) -> Bool {
  (point.x - center(cell).x).abs() <= part_half_width
}

// Whether a point is to the right of the ⊕ of the part in this cell, and just clear of its ring.
pub fn is_past_ring(point: Point, cell: Cell) -> Bool {
  point.x > center(cell).x + ring_offset + ring_radius + 2.0
}

pub fn row_count(drawn: Sheet) -> Int {
  max(least_rows, drawn.parts.map((_, part) => part.cell.row + 1).max() else 0)
}

pub fn height(rows: Int) -> F64 {
  first_center.y + (F64(rows) - 0.35) * row_height + footer_height + margin
}

// Shortens a name to the room that the drawing has for it.
pub fn clipped(name: Str, most: Int) -> Text {
  if name.char_count() <= most { return name }
  var start = ""
  for letter in name.chars {
    if start.char_count() == most - 1 { break }
    start.push_char(letter)
  }

  "{start.trim()}…"
}

expect clipped("Café door", 9) == "Café door"
expect clipped("Café door", 6) == "Café…"
