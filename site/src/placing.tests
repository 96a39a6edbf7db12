test "zones and relays use each other's columns once their own are full" {
  (kind, columns) = each((Kind.zone, [1, 1, 2, 3]), (Kind.relay, [2, 3, 2, 1]))
  var drawn = Sheet("Tower")
  while free_cell(drawn, kind) is some(cell) { _ = drawn.add_part(kind, kind.title, cell) }
  expect drawn.parts.size == 90
  expect [1, 30, 31, 90].map(number => drawn.parts[number].cell.column) == columns
}
