// Compares one kit with thousands of others at once, by SIMD.
//
// The grid has a row for each instrument and a column for each kit, so one vector holds the
// quantities of an instrument in 16 kits. A comparison reads only the rows of the instruments that
// it asks about. Most instruments are in few kits, so a row leaves out its blocks of zeros.
import ./kit { Kit, Line, Pieces }

const lanes = 16

type Block { first_column: u32, quantities: [Pieces; lanes] }

// Each row's blocks are in order of their columns.
pub type Grid { rows: List<List<Block>>, column_count: Size }

pub fn Grid.of(instrument_count: Size, kits: [Kit]) -> Grid {
  var grid = Grid { rows: List.filled_by(instrument_count, _ => []), column_count: kits.size }
  for column, kit in kits { grid.replace(column, Kit.empty(), kit) }
  grid
}

// `before` is the kit that the column has now.
pub fn Grid.replace(edit self, column: Size, before: Kit, after: Kit) {
  require column < @column_count

  for line in before.lines { set_cell(edit @rows[line.instrument], column, 0) }
  for line in after.lines { set_cell(edit @rows[line.instrument], column, line.quantity) }
}

fn set_cell(edit row: List<Block>, column: Size, quantity: Pieces) {
  first_column = u32(column.round_down(lanes))
  at = row.partition_point(block => block.first_column < first_column)
  if row.get(at)?.first_column != first_column {
    row.insert(at, Block { first_column, quantities: [0; lanes] })
  }

  row[at].quantities[column % lanes] = quantity
}

// Returns how many pieces each column has in common with the kit. If one of the two is a tray and
// the other is a procedure, the rest of the tray is surplus, and the rest of the needs is missing.
pub fn Grid.overlaps(self, kit: Kit) -> List<Pieces> {
  var totals = List.filled(@column_count.round_up(lanes), Pieces(0))
  add_overlaps(@rows, kit.lines, edit totals)
  totals.truncate(@column_count)
  totals
}

simd fn add_overlaps(rows: [List<Block>], lines: [Line], edit totals: [Pieces]) {
  for line in lines {
    for block in rows[line.instrument] {
      add_block(block.quantities, line.quantity, edit totals, block.first_column)
    }
  }
}

// A total is at most the kit's pieces, so it never wraps, and the lanes need no guard.
inline fn add_block(quantities: [Pieces; lanes], most: Pieces, edit totals: [Pieces], at: Size) {
  require at + lanes <= totals.size

  var sums = [Pieces(0); lanes]
  for k in 0..lanes { sums[k] = totals[at + k] +% min(quantities[k], most) }
  for k in 0..lanes { totals[at + k] = sums[k] }
}
