import random
import ./samples { kit_of }

// The plain version takes one pair of kits and one instrument at a time.
fn plain_overlap(a: Kit, b: Kit) -> Int {
  var total = 0
  for ours in a.lines {
    for theirs in b.lines {
      if ours.instrument == theirs.instrument { total += min(ours.quantity, theirs.quantity) }
    }
  }

  total
}

fn grid_of(instrument_count: Size, kits: [Kit]) -> Grid {
  Grid.of(instrument_count, kits.size, column => kits[column])
}

fn Grid.overlaps(self, kit: Kit) -> List<Pieces> {
  var totals = List.filled(@width(), Pieces(65_535))
  @compare(kit.lines, @blocks, edit totals)
  totals
}

// Most quantities are 0, and a few need more than a byte.
fn random_kit(edit rng: random.Rng) -> Kit {
  kit_of(List.filled_by(8, _ => if rng.chance(0.7) { 0 } else { rng.below(20).pow(3) }))
}

test "every column's overlap is the plain one, as columns are replaced" (seed: Int, columns: u8) {
  var rng = random.new(seed)
  var kits = List.filled_by(Int(columns) + 1, _ => random_kit(edit rng))
  var grid = grid_of(8, kits)
  for _ in 0..6 {
    asked = random_kit(edit rng)
    overlaps = grid.overlaps(asked).map(n => Int(n))
    expect overlaps[..kits.size] == kits.map(kit => plain_overlap(asked, kit))
    expect overlaps[kits.size..].all(n => n == 0)

    column = rng.below(kits.size)
    next = random_kit(edit rng)
    grid.replace(column, kits[column], next)
    kits[column] = next
  }
}

test "a column can be filled in a row that had no room for it" {
  var kits = List.filled(49, Kit.empty())
  kits[48] = kit_of([3])
  var grid = grid_of(1, kits)
  grid.replace(17, Kit.empty(), kit_of([9]))
  overlaps = grid.overlaps(kit_of([5]))
  expect overlaps[17] == 5 and overlaps[48] == 3 and overlaps.count(n => n > 0) == 2
}

test "the largest kit fills a lane without wrapping, and an empty grid has no columns" {
  full = kit_of([40_000, 25_535])
  expect grid_of(2, [full, kit_of([65_535])]).overlaps(full)[..2] == [65_535, 40_000]
  expect grid_of(2, []).overlaps(full).is_empty()
}

test "a kit with more lines or pieces than a byte can add up is compared in the blocks asked for" {
  kit = kit_of(List.filled(each(64, 65, 150), each(1, 4, 255, 256)))
  grid = grid_of(150, List.filled(130, kit))
  var totals = List.filled(grid.width(), Pieces(7))
  grid.compare(kit.lines, [1], edit totals)
  expect totals[128..131] == [kit.pieces, kit.pieces, 0]
}

// Instruments 0 and 1 have dense rows, and only 0 needs cells too. The rest usually have just
// cells.
fn wide_kits(edit rng: random.Rng) -> List<Kit> {
  List.filled_by(300, _ => {
    rare = List.filled_by(2, _ => if rng.chance(0.01) { rng.below(10).pow(3) } else { 0 })
    kit_of([rng.below(10).pow(3), rng.below(9)] + rare)
  })
}

test "an excerpt compares as its columns do in the whole grid" (seed: u8) {
  var rng = random.new(seed)
  (kits, asked) = (wide_kits(edit rng), kit_of(List.filled_by(4, _ => rng.below(10).pow(3))))
  columns = List.filled_by(kits.size, column => u32(column)).filter(_ => rng.chance(0.5))
  excerpt = grid_of(4, kits).excerpt(asked.lines, columns)
  overlaps = excerpt.overlaps(kit_of(asked.lines.map(line => Int(line.quantity))))
  expect overlaps[..columns.size].map(n => Int(n))
    == columns.map(column => plain_overlap(asked, kits[column]))
  expect overlaps[columns.size..].all(n => n == 0)
}

test "the dense rows are all there is to compare in a block with no cells" (seed: u8) {
  var rng = random.new(seed), with_cells = List<BlockId>(), without = List<BlockId>()
  kits = wide_kits(edit rng)
  asked = kit_of([0, rng.below(9), 1 + rng.below(400)])
  grid = grid_of(4, kits)
  grid.split_blocks(asked.lines, edit with_cells, edit without)
  expect (with_cells + without).sorted() == grid.blocks

  var totals = List.filled(grid.width(), Pieces(7))
  grid.compare_dense_rows(asked.lines, without, edit totals)
  for column, kit in kits {
    if not without.has(u32(column / block_size)) { continue }
    expect totals[column] == plain_overlap(asked, kit) <= grid.most_in_dense_rows(asked.lines)
  }
}
