import random
import ./samples { kit_of }

// The plain version takes one pair of kits and one instrument at a time.
fn plain_overlap(a: Kit, b: Kit) -> Int {
  var total = 0
  for ours in a.lines {
    for theirs in b.lines {
      if ours.instrument == theirs.instrument { total += min(ours.quantity, theirs.quantity) }
    }
  }

  total
}

// Most quantities are 0, and a few need more than a byte.
fn random_kit(edit rng: random.Rng) -> Kit {
  kit_of(List.filled_by(8, _ => if rng.chance(0.7) { 0 } else { rng.below(20).pow(3) }))
}

test "every column's overlap is the plain one, as columns are replaced" (seed: Int, columns: u8) {
  var rng = random.new(seed)
  var kits = List.filled_by(columns % 70 + 1, _ => random_kit(edit rng))
  var grid = Grid.of(8, kits)
  for _ in 0..6 {
    asked = random_kit(edit rng)
    expect grid.overlaps(asked).map(n => Int(n)) == kits.map(kit => plain_overlap(asked, kit))

    column = rng.below(kits.size)
    next = random_kit(edit rng)
    grid.replace(column, kits[column], next)
    kits[column] = next
  }
}

test "a column can be filled in a block that its row left out" {
  var kits = List.filled(49, Kit.empty())
  kits[48] = kit_of([3])
  var grid = Grid.of(1, kits)
  grid.replace(17, Kit.empty(), kit_of([9]))
  overlaps = grid.overlaps(kit_of([5]))
  expect overlaps[17] == 5 and overlaps[48] == 3 and overlaps.count(n => n > 0) == 2
}

test "the largest kit fills a lane without wrapping, and an empty grid has no columns" {
  full = kit_of([40_000, 25_535])
  expect Grid.of(2, [full, kit_of([65_535])]).overlaps(full) == [65_535, 40_000]
  expect Grid.of(2, []).overlaps(full).is_empty()
}
