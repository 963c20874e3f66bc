// Compares one kit with thousands of others at once, by SIMD.
//
// The grid has a row for each instrument and a column for each kit. An instrument that's in many
// kits has a dense row, with a byte for each column, so one vector holds its quantities in 32 or 64
// kits. The others only list the columns that have them. A comparison reads just the rows of the
// instruments that it asks about.
import ./kit { Kit, Line, Pieces, count_in, max_pieces, pieces_in }
import ./model { lines_on, overlap }

part proofs/grid

// Columns are compared a block at a time.
pub const block_size = 128
pub type BlockId = u32

const lanes = 64
type Vector = [u8; lanes]

// Below one kit in this many, a list of cells is quicker to add up than a dense row.
const columns_per_cell = 64

type Cell { column: u32, quantity: Pieces }

// The bytes of a dense row hold up to 255 of each quantity, and its cells hold any more.
type Row {
  in_bytes: u8 = 0,  // 255 for a dense row, and otherwise 0
  first_vector: u32 = 0,
  first_cell: u32 = 0,
  cell_count: u32 = 0,
  room: u32 = 0,  // for cells
}

pub type Grid {
  pub readonly blocks: List<BlockId>,  // all of them
  rows: List<Row>,
  vectors: List<Vector>,
  cells: List<Cell>,
}

// Each column has the kit of the same number, and any further ones are empty.
pub spec fn Grid.holds(self, kits: [Kit]) -> Bool {
  kits.size <= @width()
    and every column in 0..@width() { @column_is(column, lines_on(kits, column)) }
}

spec fn Grid.column_is(self, column: Int, lines: [Line]) -> Bool {
  every instrument in 0..@rows.size { @has(instrument, column, count_in(lines, instrument)) }
}

// As much of the quantity as fits is in a byte, and any more is in just one cell.
spec fn Grid.has(self, instrument: Int, column: Int, quantity: Int) -> Bool {
  row = @rows.get(instrument) else return false
  cells = cells_of(row, @cells)
  byte_of(row, @vectors, column) == min(quantity, Int(row.in_bytes))
    and in_cells(cells, column) == max(0, quantity - row.in_bytes)
    and cells.count(cell => cell.column == column) == Int(quantity > row.in_bytes)
}

spec fn byte_at(vectors: [Vector], first_vector: Int, column: Int) -> Int {
  if column >= 0 and vectors.get(first_vector + column / lanes) is some(vector) {
    vector[column % lanes]
  } else {
    0
  }
}

spec fn byte_of(row: Row, vectors: [Vector], column: Int) -> Int {
  if row.in_bytes > 0 { byte_at(vectors, row.first_vector, column) } else { 0 }
}

spec fn cells_of(row: Row, cells: [Cell]) -> [Cell] {
  end = row.first_cell + row.cell_count
  if end <= cells.size { cells[row.first_cell..end] } else { [] }
}

spec fn in_cells(cells: [Cell], column: Int) -> Int {
  cells.sum(cell => if cell.column == column { Int(cell.quantity) } else { 0 })
}

pub fn Grid.of(instrument_count: Size, column_count: Size, kit_at: fn(Size) -> read Kit) -> Grid {
  blocks = List.filled_by(column_count.ceil_div(block_size), block => BlockId(block))
  var rows = List.filled(instrument_count, Row {})
  for column in 0..column_count {
    for line in kit_at(column).lines { rows[line.instrument].room += 1 }
  }

  var vector_count = 0, cell_count = 0
  for edit row in rows {
    if Int(row.room) * columns_per_cell > blocks.size * block_size {
      row = Row { in_bytes: 255, first_vector: u32(vector_count) }
      vector_count += blocks.size * (block_size / lanes)
    } else {
      row.first_cell = u32(cell_count)
      cell_count += row.room
    }
  }

  vectors = List.filled(vector_count, [u8(0); lanes])
  cells = List.filled(cell_count, Cell { column: 0, quantity: 0 })
  var grid = Grid { blocks, rows, vectors, cells }
  for column in 0..column_count {
    for line in kit_at(column).lines { grid.add(u32(column), line) }
  }

  grid
}

// Returns a grid of just these columns, which are in order. Its instrument 0 is the first line's,
// and so on.
pub fn Grid.excerpt(self, lines: [Line], columns: [u32]) -> Grid {
  blocks = List.filled_by(columns.size.ceil_div(block_size), block => BlockId(block))
  width = blocks.size * block_size
  rows =
    List.filled_by(lines.size, at => Row { in_bytes: 255, first_vector: u32(at * width / lanes) })
  vectors = List.filled(lines.size * width / lanes, [u8(0); lanes])
  var excerpt = Grid { blocks, rows, vectors, cells: [] }
  for nth, line in lines {
    row = @rows[line.instrument]
    if row.in_bytes > 0 {
      from = @vectors[row.first_vector..]
      edit to = excerpt.vectors[nth * width / lanes..]
      for at, column in columns {
        to[at / lanes][at % lanes] = from[column / lanes][column % lanes]
      }
    }

    for cell in @cells[row.first_cell..Int(row.first_cell) + row.cell_count] {
      at = columns.partition_point(column => column < cell.column)
      if columns.get(at) != cell.column { continue }
      excerpt.add(u32(at), Line { instrument: u32(nth), quantity: cell.quantity + row.in_bytes })
    }
  }

  excerpt
}

// The number of columns, with the empty ones that fill the last block.
pub fn Grid.width(self) -> Size { @blocks.size * block_size }

// `before` is the kit that the column has now.
pub fn Grid.replace(edit self, column: Size, before: Kit, after: Kit) {
  require column < @width()

  // Most changes leave most lines as they are.
  var at: Size = 0
  for line in before.lines {
    while at < after.lines.size and after.lines[at].instrument < line.instrument {
      @add(u32(column), after.lines[at])
      at += 1
    }

    if after.lines.get(at) == line { at += 1 } else { @remove(u32(column), line) }
  }

  for line in after.lines[at..] { @add(u32(column), line) }
}

inline fn Grid.add(edit self, column: u32, line: Line) {
  edit row = @rows[line.instrument]
  in_byte = min(line.quantity, Pieces(row.in_bytes))
  if in_byte > 0 {
    @vectors[row.first_vector + column / lanes][column % lanes] = u8(in_byte)
  }

  if in_byte == line.quantity { return }

  if row.cell_count == row.room {
    moved_to = @cells.size
    row.room = 2 * row.room + 1
    @cells.grow_by(row.room, Cell { column: 0, quantity: 0 })
    @cells.copy_items(row.first_cell, moved_to, row.cell_count)
    row.first_cell = u32(moved_to)
  }

  @cells[row.first_cell + row.cell_count] = Cell { column, quantity: line.quantity - in_byte }
  row.cell_count += 1
}

inline fn Grid.remove(edit self, column: u32, line: Line) {
  edit row = @rows[line.instrument]
  if row.in_bytes > 0 {
    @vectors[row.first_vector + column / lanes][column % lanes] = 0
  }

  if line.quantity <= row.in_bytes { return }

  edit cells = @cells[row.first_cell..row.first_cell + row.cell_count]
  at = cells.find_where(cell => cell.column == column) else panic("the column has this line")
  cells[at] = cells[cells.size - 1]
  row.cell_count -= 1
}

// Sorts the blocks by whether they have a cell for any of these lines.
pub fn Grid.split_blocks(
  self,
  lines: [Line],
  edit with_cells: List<BlockId>,
  edit without: List<BlockId>,
) {
  var has_cells = List.filled(@blocks.size, false)
  for line in lines {
    row = @rows[line.instrument]
    for cell in @cells[row.first_cell..Int(row.first_cell) + row.cell_count] {
      has_cells[cell.column / block_size] = true
    }
  }

  with_cells.clear()
  without.clear()
  for block in @blocks {
    if has_cells[block] { with_cells.push(block) } else { without.push(block) }
  }
}

// The most that a column in a block with no cells for these lines can have in common with them.
pub fn Grid.most_in_dense_rows(self, lines: [Line]) -> Int {
  lines.sum(line => min(Int(line.quantity), Int(@rows[line.instrument].in_bytes)))
}

// A dense row, and how many of its instrument are asked about.
type Term { first_vector: u32, quantity: u8 }

const most_terms = 64

// Works out how many pieces each column has in common with a kit's lines. If one of the two is a
// tray and the other is a procedure, the rest of the tray is surplus, and the rest of the needs is
// missing. Only the totals in the given blocks mean anything afterward.
pub fn Grid.compare(self, lines: [Line], blocks: [BlockId], edit totals: [Pieces]) {
  require totals.size == @width()
  claim every kits: List<Kit> {
    every column in 0..totals.size {
      if @holds(kits) and is_asked(lines, blocks, column) {
        totals[column] == overlap(lines, lines_on(kits, column))
      }
    }
  }

  @compare_dense_rows(lines, blocks, edit totals)
  for at, line in lines {
    invariant every column in 0..totals.size {
      if is_asked(lines, blocks, column) {
        totals[column]
          == (@dense_overlap(lines, column) + @cell_overlap(lines[..at], column)) % (1 << 16)
      }
    }

    row = @rows[line.instrument]
    cells = @cells[row.first_cell..Int(row.first_cell) + row.cell_count]
    add_cells(cells, line.quantity.saturating_sub(row.in_bytes), edit totals)
  }

  prove every kits: List<Kit> {
    every column in 0..totals.size {
      if @holds(kits) and is_asked(lines, blocks, column) {
        totals[column] == overlap(lines, lines_on(kits, column))
      }
    }
  } by {
    parts_add_up(self, lines, column, lines_on(kits, column))
  }
}

// The lines are no more than a kit, no block is given twice, and the column is in one of them.
pub spec fn is_asked(lines: [Line], blocks: [BlockId], column: Int) -> Bool {
  pieces_in(lines) <= max_pieces and blocks.all_distinct(block => block) and is_in(blocks, column)
}

spec fn is_in(blocks: [BlockId], column: Int) -> Bool {
  any block in blocks { block == column / block_size }
}

// Only a total that's outside the blocks, and so was never cleared, can wrap.
inline fn add_cells(cells: [Cell], most: Pieces, edit totals: [Pieces]) {
  claim every column in 0..totals.size {
    totals[column] == ((old totals)[column] + capped(cells, column, most)) % (1 << 16)
  }

  for at, cell in cells {
    invariant every column in 0..totals.size {
      totals[column] == ((old totals)[column] + capped(cells[..at], column, most)) % (1 << 16)
    }

    totals[cell.column] = totals[cell.column] +% min(cell.quantity, most)
  }
}

// The part of `compare` that's all there is to do for a block with no cells for these lines.
pub simd fn Grid.compare_dense_rows(self, lines: [Line], blocks: [BlockId], edit totals: [Pieces]) {
  require totals.size == @width()
  claim every column in 0..totals.size {
    if is_asked(lines, blocks, column) { totals[column] == @dense_overlap(lines, column) }
  }

  // Dense rows are added up in bytes, in groups whose quantities come to no more than 255.
  var terms = [Term { first_vector: 0, quantity: 0 }; most_terms]
  var count: Size = 0, pieces = 0, is_first = true
  prove every column in 0..totals.size {
    every end in 0..=lines.size { @dense_overlap(lines[..end], column) <= pieces_in(lines) }
  } by {
    dense_overlap_is_part(self, lines, end, column)
  }

  for at, line in lines {
    invariant count <= most_terms and pieces == asked_in(terms[..count]) <= 255
    invariant every column in 0..totals.size {
      if is_asked(lines, blocks, column) {
        Int(not is_first) * totals[column] + in_terms(@vectors, terms[..count], column)
          == @dense_overlap(lines[..at], column)
      }
    }

    row = @rows[line.instrument]
    quantity = u8(min(line.quantity, Pieces(row.in_bytes)))
    if count == most_terms or pieces + quantity > 255 {
      add_terms(@vectors, terms[..count], blocks, is_first, edit totals)
      (count, pieces, is_first) = (0, 0, false)
    }

    spec before = terms[..count]
    prove every column in 0..totals.size {
      if is_asked(lines, blocks, column) {
        Int(not is_first) * totals[column] + in_terms(@vectors, before, column)
          == @dense_overlap(lines[..at], column)
      }
    }

    terms[count] = Term { first_vector: row.first_vector, quantity }
    count += Int(quantity > 0)
    pieces += quantity
    prove terms[..count]
      == if quantity > 0 {
        before + [Term { first_vector: row.first_vector, quantity }]
      } else {
        before
      }
  }

  add_terms(@vectors, terms[..count], blocks, is_first, edit totals)
}

// A byte's sum is at most its terms' quantities, and a total is at most the kit's pieces. So
// neither wraps, and the lanes need no guard.
simd fn add_terms(
  vectors: [Vector],
  terms: [Term],
  blocks: [BlockId],
  is_first: Bool,
  edit totals: [Pieces],
) {
  proved require asked_in(terms) <= 255
  claim every column in 0..totals.size {
    if blocks.all_distinct(block => block) and is_in(blocks, column) {
      totals[column] == added(is_first, (old totals)[column], in_terms(vectors, terms, column))
    }
  }

  for at, block in blocks {
    invariant every column in 0..totals.size {
      if blocks.all_distinct(each => each) {
        totals[column]
          == if is_in(blocks[..at], column) {
            added(is_first, (old totals)[column], in_terms(vectors, terms, column))
          } else {
            (old totals)[column]
          }
      }
    }

    add_block(vectors, terms, block, is_first, edit totals)
  }
}

inline fn add_block(
  vectors: [Vector],
  terms: [Term],
  block: BlockId,
  is_first: Bool,
  edit totals: [Pieces],
) {
  proved require asked_in(terms) <= 255
  claim every column in 0..totals.size {
    totals[column]
      == if column / block_size == block {
        added(is_first, (old totals)[column], in_terms(vectors, terms, column))
      } else {
        (old totals)[column]
      }
  }

  start = Int(block) * block_size
  var low = [u8(0); lanes], high = [u8(0); lanes]
  for done, term in terms {
    invariant every k in 0..lanes {
      low[k] == in_terms(vectors, terms[..done], start + k) <= asked_in(terms[..done])
    }

    invariant every k in 0..lanes {
      high[k] == in_terms(vectors, terms[..done], start + lanes + k) <= asked_in(terms[..done])
    }

    at = Int(term.first_vector) + 2 * Int(block)
    pair = vectors[at..at + 2]
    prove asked_in(terms[..done]) + term.quantity <= 255
    prove every k in 0..lanes { pair[0][k] == byte_at(vectors, term.first_vector, start + k) }
    prove every k in 0..lanes {
      pair[1][k] == byte_at(vectors, term.first_vector, start + lanes + k)
    }

    for k in 0..lanes { low[k] = low[k] +% min(pair[0][k], term.quantity) }
    for k in 0..lanes { high[k] = high[k] +% min(pair[1][k], term.quantity) }
  }

  edit sums = totals[start..start + block_size]
  if is_first {
    for k in 0..lanes { sums[k] = low[k] }
    for k in 0..lanes { sums[lanes + k] = high[k] }
  } else {
    for k in 0..lanes { sums[k] = sums[k] +% Pieces(low[k]) }
    for k in 0..lanes { sums[lanes + k] = sums[lanes + k] +% Pieces(high[k]) }
  }
}
