// Made-up buildings, which are small enough for the model and tangled enough to have ways round.
import random
import ./parts { Cell, Kind }
import ./paths { Link }
import ./sheet { Sheet }

const kinds: List<Kind> = [
  :detector, :detector, :detector, :detector, :zone, :zone, :relay, :relay, :relay, :bell, :door,
  :fan,
]

// A building that has no results yet.
pub fn wired(seed: u32) -> Sheet {
  var rng = random.new(seed), drawn = Sheet("Café \"{seed}\"")
  for row, kind in kinds {
    _ = drawn.add_part(kind, kind.title, Cell { column: parts.columns_for(kind.role).0, row })
  }

  // The sheet refuses some of these. Most skip only a few parts, which makes the routes long.
  for _ in 0..15 + rng.below(25) {
    from = 1 + rng.below(9)
    _ = drawn.connect(Link { from, to: max(from, 4) - 1 + rng.below(6) })
  }

  drawn
}

// Its results needn't agree with each other, and it has been rewired since some of them.
pub fn inspected(seed: u32) -> Sheet {
  var rng = random.new(Int(seed) + 1), drawn = wired(seed)
  for check in copy drawn.all_checks() {
    if rng.below(2) == 0 {
      drawn.mark(check, if rng.below(3) == 0 { :failed } else { :worked })
    }
  }

  for link in copy drawn.wiring.links {
    if rng.below(20) == 0 { drawn.disconnect(link) }
  }

  if rng.below(4) == 0 { drawn.remove_part(1 + rng.below(kinds.size)) }
  drawn
}
