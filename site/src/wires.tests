import ./sample

type Column = Int where 1 <= it <= 3
type Row = Int where 0 <= it <= 2

// Puts a relay at each end of each link.
fn tangle(links: [(Column, Row, Column, Row)]) -> Sheet {
  var drawn = Sheet("")
  for (a, b, c, d) in links {
    ends = [Cell { column: a, row: b }, Cell { column: c, row: d }]
    for cell in ends { _ = drawn.add_part(:relay, "Relay", cell) }
    numbers = ends.filter_map(cell => drawn.part_at(cell))
    _ = drawn.connect(Link { from: numbers[0], to: numbers[1] })
  }

  drawn
}

data Extent { left: F64, top: F64, right: F64, bottom: F64 }

// The level and upright stretches of a wire, without its splayed ends.
fn stretches(wire: Wire) -> List<Extent> {
  List.filled_by(wire.points.size - 3, i => {
    (a, b) = (wire.points[i + 1], wire.points[i + 2])
    Extent { left: min(a.x, b.x), top: min(a.y, b.y), right: max(a.x, b.x), bottom: max(a.y, b.y) }
  })
}

// Lines that only cross don't count.
fn share_more_than_a_point(a: Extent, b: Extent) -> Bool {
  across = min(a.right, b.right) - max(a.left, b.left)
  down = min(a.bottom, b.bottom) - max(a.top, b.top)
  across >= 0.0 and down >= 0.0 and across + down > 0.0
}

test "each wire of the sample joins its own two parts" {
  drawn = sample.library()
  laid = lay_out(drawn)
  expect laid.size == 21
  for wire in laid {
    expect wire.points.first() == layout.outlet(drawn.parts[wire.link.from].cell)
    expect wire.points.last() == layout.inlet(drawn.parts[wire.link.to].cell)
  }
}

test "no wire runs along another, or through a part" (links: List<(Column, Row, Column, Row)>) {
  drawn = tangle(links)
  centers = drawn.parts.map((_, part) => layout.center(part.cell))
  var obstacles = centers.map(at => Extent {
    left: at.x - 35.0,
    top: at.y - 35.0,
    right: at.x + 35.0,
    bottom: at.y + 35.0,
  })

  for wire in lay_out(drawn) {
    for stretch in stretches(wire) {
      expect stretch.left == stretch.right or stretch.top == stretch.bottom
      expect not obstacles.any(obstacle => share_more_than_a_point(stretch, obstacle))
    }

    obstacles += stretches(wire)
  }
}
