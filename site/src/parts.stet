// The kinds of part, and the grid that they stand on.

pub type Role = cause | control | effect

pub table Kind | title: Str | role: Role {
  detector     | "Detector" | :cause
  zone         | "Zone"     | :control
  relay        | "Relay"    | :control
  bell         | "Bell"     | :effect
  door         | "Door"     | :effect
  fan          | "Fan"      | :effect
}

pub const column_count = 5
pub const max_rows = 30

pub data Cell { column: Int, row: Int }
pub data Part { key number: Int, kind: Kind, name: Text, cell: Cell }

pub fn Kind.sends(self) -> Bool { @role is not :effect }
pub fn Kind.receives(self) -> Bool { @role is not :cause }

// The sheet reads from left to right, so each role has its own columns, from a first to a last.
pub table columns_for(role: Role) -> (Int, Int) {
  :cause   => (0, 0)
  :control => (1, 3)
  :effect  => (4, 4)
}

pub fn Kind.fits(self, cell: Cell) -> Bool {
  (first, last) = columns_for(@role)
  first <= cell.column <= last and 0 <= cell.row < max_rows
}
