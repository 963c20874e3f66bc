// Compares one kit with thousands of others at once, by SIMD.
//
// The grid has a row for each instrument and a column for each kit. An instrument that's in many
// kits has a dense row, with a byte for each column, so one vector holds its quantities in 32 or 64
// kits. The others only list the columns that have them. A comparison reads just the rows of the
// instruments that it asks about.
import ./kit {
  InstrumentId, Kit, Line, Pieces, count_in, count_of_absent, max_pieces, pieces_in, nothing,
}
import ./model { lines_on, overlap }

part proofs/grid

// Columns are compared a block at a time.
pub const block_size = 128
pub type BlockId = u32

const lanes = 64
type Vector = [u8; lanes]

// Below one kit in this many, a list of cells is quicker to add up than a dense row.
const columns_per_cell = 64

type Cell { column: u32, quantity: Pieces }

// The bytes of a dense row hold up to 255 of each quantity, and its cells hold any more.
type Row {
  in_bytes: u8 = 0,  // 255 for a dense row, and otherwise 0
  first_vector: u32 = 0,
  first_cell: u32 = 0,
  cell_count: u32 = 0,
  room: u32 = 0,  // for cells
}

pub type Grid {
  pub readonly blocks: List<BlockId>,  // all of them
  rows: List<Row>,
  vectors: List<Vector>,
  cells: List<Cell>,
}
  claim are_apart(@rows, @blocks.size, @cells.size)
  claim every at, block in @blocks { block == at }

// No two rows share a vector, or room for a cell.
spec fn are_apart(rows: [Row], block_count: Int, cell_count: Int) -> Bool {
  (every row in rows {
    row.cell_count <= row.room and row.first_cell + row.room <= cell_count
  })
    and every later in 0..rows.size {
      every at in 0..later { is_before(rows[at], rows[later], block_count) }
    }
}

spec fn is_before(a: Row, b: Row, block_count: Int) -> Bool {
  (a.first_cell + a.room <= b.first_cell or b.first_cell + b.room <= a.first_cell)
    and (a.in_bytes == 0 or b.in_bytes == 0 or a.first_vector + 2 * block_count <= b.first_vector)
}

// Each column has the kit of the same number, and any further ones are empty.
pub spec fn Grid.holds(self, kits: [Kit]) -> Bool {
  kits.size <= @width()
    and every column in 0..@width() { @column_is(column, lines_on(kits, column)) }
}

pub spec fn Grid.column_is(self, column: Int, lines: [Line]) -> Bool {
  every instrument in 0..@rows.size { @has(instrument, column, count_in(lines, instrument)) }
}

// As much of the quantity as fits is in a byte, and any more is in just one cell.
spec fn Grid.has(self, instrument: Int, column: Int, quantity: Int) -> Bool {
  row = @rows.get(instrument) else return false
  (in_byte, beyond, cell_count) = @entry(instrument, column)
  in_byte == min(quantity, Int(row.in_bytes))
    and beyond == max(0, quantity - row.in_bytes)
    and cell_count == Int(quantity > row.in_bytes)
}

// The grid is as it was before, but for one instrument in one column.
spec fn Grid.differs_only_at(self, before: Grid, instrument: Int, column: Int) -> Bool {
  @blocks == before.blocks and @rows.size == before.rows.size and every other in 0..@rows.size {
    @rows[other].in_bytes == before.rows[other].in_bytes and every each in 0..@width() {
      (other == instrument and each == column) or @entry(other, each) == before.entry(other, each)
    }
  }
}

// A column's byte in one row, its pieces in cells, and how many cells those take.
spec fn Grid.entry(self, instrument: Int, column: Int) -> (Int, Int, Int) {
  opaque
  row = @rows.get(instrument) else return (0, 0, 0)
  cells = cells_of(row, @cells)
  (
    byte_of(row, @vectors, column),
    in_cells(cells, column),
    cells.count(cell => cell.column == column),
  )
}

spec fn byte_at(vectors: [Vector], first_vector: Int, column: Int) -> Int {
  if column >= 0 and vectors.get(first_vector + column / lanes) is some(vector) {
    vector[column % lanes]
  } else {
    0
  }
}

spec fn byte_of(row: Row, vectors: [Vector], column: Int) -> Int {
  if row.in_bytes > 0 { byte_at(vectors, row.first_vector, column) } else { 0 }
}

spec fn cells_of(row: Row, cells: [Cell]) -> [Cell] {
  end = row.first_cell + row.cell_count
  if end <= cells.size { cells[row.first_cell..end] } else { [] }
}

spec fn in_cells(cells: [Cell], column: Int) -> Int {
  cells.sum(cell => if cell.column == column { Int(cell.quantity) } else { 0 })
}

pub fn Grid.of(instrument_count: Size, column_count: Size, kit_at: fn(Size) -> read Kit) -> Grid {
  claim column_count <= result.width() and every column in 0..result.width() {
    result.column_is(column, if column < column_count { kit_at(column).lines } else { [] })
  }

  var rows = List.filled(instrument_count, Row {})
  for column in 0..column_count {
    for line in kit_at(column).lines { rows[line.instrument].room += 1 }
  }

  var grid = Grid.empty(rows, column_count)
  for column in 0..column_count {
    invariant column_count <= grid.width()
    invariant every each in 0..grid.width() {
      grid.column_is(each, if each < column { kit_at(each).lines } else { [] })
    }

    grid.replace(column, nothing, kit_at(column))
  }

  grid
}

// Each row's `room` is the number of kits that will have its instrument.
fn Grid.empty(take rows: List<Row>, column_count: Size) -> Grid {
  claim column_count <= result.width()
  claim every column in 0..result.width() { result.column_is(column, []) }

  blocks = List.filled_by(column_count.ceil_div(block_size), block => BlockId(block))
  var vector_count = 0, cell_count = 0
  for at in 0..rows.size {
    invariant every done in rows[..at] {
      done.cell_count == 0
        and (done.in_bytes == 0 or done.first_vector + 2 * blocks.size <= vector_count)
    }

    room = rows[at].room
    if Int(room) * columns_per_cell > blocks.size * block_size {
      rows[at] = Row { in_bytes: 255, first_vector: u32(vector_count) }
      vector_count += blocks.size * (block_size / lanes)
    } else {
      rows[at] = Row { first_cell: u32(cell_count), room }
      cell_count += room
    }
  }

  vectors = List.filled(vector_count, [u8(0); lanes])
  cells = List.filled(cell_count, Cell { column: 0, quantity: 0 })
  Grid { blocks, rows, vectors, cells }
}

// Returns a grid of just these columns, which are in order. Its instrument 0 is the first line's,
// and so on.
pub fn Grid.excerpt(self, lines: [Line], columns: [u32]) -> Grid {
  blocks = List.filled_by(columns.size.ceil_div(block_size), block => BlockId(block))
  width = blocks.size * block_size
  rows =
    List.filled_by(lines.size, at => Row { in_bytes: 255, first_vector: u32(at * width / lanes) })
  vectors = List.filled(lines.size * width / lanes, [u8(0); lanes])
  var excerpt = Grid { blocks, rows, vectors, cells: [] }
  for nth, line in lines {
    row = @rows[line.instrument]
    if row.in_bytes > 0 {
      from = @vectors[row.first_vector..]
      edit to = excerpt.vectors[nth * width / lanes..]
      for at, column in columns {
        to[at / lanes][at % lanes] = from[column / lanes][column % lanes]
      }
    }

    for cell in @cells[row.first_cell..Int(row.first_cell) + row.cell_count] {
      at = columns.partition_point(column => column < cell.column)
      if columns.get(at) != cell.column { continue }
      excerpt.add(u32(at), Line { instrument: u32(nth), quantity: cell.quantity + row.in_bytes })
    }
  }

  excerpt
}

// The number of columns, with the empty ones that fill the last block.
pub fn Grid.width(self) -> Size { @blocks.size * block_size }

// `before` is the kit that the column has now.
pub fn Grid.replace(edit self, column: Size, before: Kit, after: Kit) {
  require column < @width()
  claim @differs_only_in(old self, column)
  claim if (old self).column_is(column, before.lines) { @column_is(column, after.lines) }

  // Most changes leave most lines as they are.
  spec was_right = @column_is(column, before.lines)
  var at: Size = 0
  for done, line in before.lines {
    invariant at <= after.lines.size and @differs_only_in(old self, column)
    invariant at == 0
      or done == before.lines.size
      or after.lines[at - 1].instrument < before.lines[done].instrument
    invariant if was_right { @column_is(column, after.lines[..at] + before.lines[done..]) }

    while at < after.lines.size and after.lines[at].instrument < line.instrument {
      invariant at <= after.lines.size and @differs_only_in(old self, column)
      invariant at == 0 or after.lines[at - 1].instrument < line.instrument
      invariant if was_right { @column_is(column, after.lines[..at] + before.lines[done..]) }

      proof count_of_absent(after.lines[..at], after.lines[at].instrument)
      proof count_of_absent(before.lines[done..], after.lines[at].instrument)
      spec earlier = self
      @add(u32(column), after.lines[at])
      proof if was_right {
        follows_line(
          earlier,
          self,
          column,
          after.lines[at].instrument,
          after.lines[..at] + before.lines[done..],
          after.lines[..at + 1] + before.lines[done..],
        )
      }

      at += 1
    }

    if after.lines.get(at) == line {
      prove after.lines[..at + 1] + before.lines[done + 1..]
        == after.lines[..at] + before.lines[done..]
      at += 1
    } else {
      proof count_of_absent(after.lines[..at], line.instrument)
      proof count_of_absent(before.lines[done + 1..], line.instrument)
      spec earlier = self
      @remove(u32(column), line)
      proof if was_right {
        follows_line(
          earlier,
          self,
          column,
          line.instrument,
          after.lines[..at] + before.lines[done..],
          after.lines[..at] + before.lines[done + 1..],
        )
      }
    }
  }

  for next in at..after.lines.size {
    invariant @differs_only_in(old self, column)
    invariant if was_right { @column_is(column, after.lines[..next]) }

    proof count_of_absent(after.lines[..next], after.lines[next].instrument)
    spec earlier = self
    @add(u32(column), after.lines[next])
    proof if was_right {
      follows_line(
        earlier,
        self,
        column,
        after.lines[next].instrument,
        after.lines[..next],
        after.lines[..next + 1],
      )
    }
  }
}

pub spec fn Grid.differs_only_in(self, before: Grid, column: Int) -> Bool {
  @blocks == before.blocks and @rows.size == before.rows.size and every other in 0..@rows.size {
    @rows[other].in_bytes == before.rows[other].in_bytes and every each in 0..@width() {
      each == column or @entry(other, each) == before.entry(other, each)
    }
  }
}

inline fn Grid.add(edit self, column: u32, line: Line) {
  claim if column < @width() { @differs_only_at(old self, line.instrument, column) }
  claim if column < @width() and (old self).has(line.instrument, column, 0) {
    @has(line.instrument, column, line.quantity)
  }

  in_byte = min(line.quantity, Pieces(@rows[line.instrument].in_bytes))
  if in_byte > 0 { @set_byte(line.instrument, column, u8(in_byte)) }
  if in_byte < line.quantity {
    @push_cell(line.instrument, Cell { column, quantity: line.quantity - in_byte })
  }
}

inline fn Grid.remove(edit self, column: u32, line: Line) {
  claim if column < @width() { @differs_only_at(old self, line.instrument, column) }
  claim if column < @width() and (old self).has(line.instrument, column, line.quantity) {
    @has(line.instrument, column, 0)
  }

  in_bytes = @rows[line.instrument].in_bytes
  if in_bytes > 0 { @set_byte(line.instrument, column, 0) }
  if line.quantity > in_bytes { @remove_cell(line.instrument, column) }
}

inline fn Grid.set_byte(edit self, instrument: InstrumentId, column: u32, quantity: u8) {
  proved require instrument < @rows.size and @rows[instrument].in_bytes > 0
  spec was = (old self).entry(instrument, column)
  claim if column < @width() { @differs_only_at(old self, instrument, column) }
  claim @entry(instrument, column) == (Int(quantity), was.1, was.2)

  @vectors[@rows[instrument].first_vector + column / lanes][column % lanes] = quantity
}

inline fn Grid.push_cell(edit self, instrument: InstrumentId, cell: Cell) {
  spec was = (old self).entry(instrument, cell.column)
  claim @differs_only_at(old self, instrument, cell.column)
  claim @entry(instrument, cell.column) == (was.0, was.1 + cell.quantity, was.2 + 1)

  edit row = @rows[instrument]
  if row.cell_count == row.room {
    moved_to = @cells.size
    row.room = 2 * row.room + 1
    @cells.grow_by(row.room, Cell { column: 0, quantity: 0 })
    @cells.copy_items(row.first_cell, moved_to, row.cell_count)
    row.first_cell = u32(moved_to)
  }

  @cells[row.first_cell + row.cell_count] = cell
  row.cell_count += 1
  prove cells_of(@rows[instrument], @cells)
    == cells_of((old @rows)[instrument], old @cells) + [cell]
  prove every other in 0..@rows.size {
    other == instrument or cells_of(@rows[other], @cells) == cells_of(@rows[other], old @cells)
  }
}

inline fn Grid.remove_cell(edit self, instrument: InstrumentId, column: u32) {
  spec was = (old self).entry(instrument, column)
  claim @differs_only_at(old self, instrument, column)
  claim if was.2 == 1 { @entry(instrument, column) == (was.0, 0, 0) }

  edit row = @rows[instrument]
  edit cells = @cells[row.first_cell..row.first_cell + row.cell_count]
  at = cells.find_where(cell => cell.column == column) else panic("the column has this line")
  cells[at] = cells[cells.size - 1]
  row.cell_count -= 1
  prove cells_of(@rows[instrument], @cells)
    == cells_of((old @rows)[instrument], old @cells).swap_removed(at)
  prove every other in 0..@rows.size {
    other == instrument or cells_of(@rows[other], @cells) == cells_of(@rows[other], old @cells)
  }

  proof one_cell_is_capped(cells_of(@rows[instrument], @cells), column, 0)
}

// Sorts the blocks by whether they have a cell for any of these lines.
pub fn Grid.split_blocks(
  self,
  lines: [Line],
  edit with_cells: List<BlockId>,
  edit without: List<BlockId>,
) {
  var has_cells = List.filled(@blocks.size, false)
  for line in lines {
    row = @rows[line.instrument]
    for cell in @cells[row.first_cell..Int(row.first_cell) + row.cell_count] {
      has_cells[cell.column / block_size] = true
    }
  }

  with_cells.clear()
  without.clear()
  for block in @blocks {
    if has_cells[block] { with_cells.push(block) } else { without.push(block) }
  }
}

// The most that a column in a block with no cells for these lines can have in common with them.
pub fn Grid.most_in_dense_rows(self, lines: [Line]) -> Int {
  lines.sum(line => min(Int(line.quantity), Int(@rows[line.instrument].in_bytes)))
}

// A dense row, and how many of its instrument are asked about.
type Term { first_vector: u32, quantity: u8 }

const most_terms = 64

// Works out how many pieces each column has in common with a kit's lines. If one of the two is a
// tray and the other is a procedure, the rest of the tray is surplus, and the rest of the needs is
// missing. Only the totals in the given blocks mean anything afterward.
pub fn Grid.compare(self, lines: [Line], blocks: [BlockId], edit totals: [Pieces]) {
  require totals.size == @width()
  claim every kits: List<Kit> {
    every column in 0..totals.size {
      if @holds(kits) and is_asked(lines, blocks, column) {
        totals[column] == overlap(lines, lines_on(kits, column))
      }
    }
  }

  @compare_dense_rows(lines, blocks, edit totals)
  for at, line in lines {
    invariant every column in 0..totals.size {
      if is_asked(lines, blocks, column) {
        totals[column]
          == (@dense_overlap(lines, column) + @cell_overlap(lines[..at], column)) % (1 << 16)
      }
    }

    row = @rows[line.instrument]
    cells = @cells[row.first_cell..Int(row.first_cell) + row.cell_count]
    add_cells(cells, line.quantity.saturating_sub(row.in_bytes), edit totals)
  }

  prove every kits: List<Kit> {
    every column in 0..totals.size {
      if @holds(kits) and is_asked(lines, blocks, column) {
        totals[column] == overlap(lines, lines_on(kits, column))
      }
    }
  } by {
    parts_add_up(self, lines, column, lines_on(kits, column))
  }
}

// The lines are no more than a kit, no block is given twice, and the column is in one of them.
pub spec fn is_asked(lines: [Line], blocks: [BlockId], column: Int) -> Bool {
  pieces_in(lines) <= max_pieces and blocks.all_distinct(block => block) and is_in(blocks, column)
}

spec fn is_in(blocks: [BlockId], column: Int) -> Bool {
  any block in blocks { block == column / block_size }
}

// Only a total that's outside the blocks, and so was never cleared, can wrap.
inline fn add_cells(cells: [Cell], most: Pieces, edit totals: [Pieces]) {
  claim every column in 0..totals.size {
    totals[column] == ((old totals)[column] + capped(cells, column, most)) % (1 << 16)
  }

  for cell in cells {
    totals[cell.column] = totals[cell.column] +% min(cell.quantity, most)
  }
}

// The part of `compare` that's all there is to do for a block with no cells for these lines.
pub simd fn Grid.compare_dense_rows(self, lines: [Line], blocks: [BlockId], edit totals: [Pieces]) {
  require totals.size == @width()
  claim every column in 0..totals.size {
    if is_asked(lines, blocks, column) { totals[column] == @dense_overlap(lines, column) }
  }

  // Dense rows are added up in bytes, in groups whose quantities come to no more than 255.
  var terms = [Term { first_vector: 0, quantity: 0 }; most_terms]
  var count: Size = 0, pieces = 0, is_first = true
  prove every column in 0..totals.size {
    every end in 0..=lines.size { @dense_overlap(lines[..end], column) <= pieces_in(lines) }
  } by {
    dense_overlap_is_part(self, lines, end, column)
  }

  for at, line in lines {
    invariant count <= most_terms and pieces == asked_in(terms[..count]) <= 255
    invariant every column in 0..totals.size {
      if is_asked(lines, blocks, column) {
        Int(not is_first) * totals[column] + in_terms(@vectors, terms[..count], column)
          == @dense_overlap(lines[..at], column)
      }
    }

    row = @rows[line.instrument]
    quantity = u8(min(line.quantity, Pieces(row.in_bytes)))
    if count == most_terms or pieces + quantity > 255 {
      add_terms(@vectors, terms[..count], blocks, is_first, edit totals)
      (count, pieces, is_first) = (0, 0, false)
    }

    terms[count] = Term { first_vector: row.first_vector, quantity }
    count += Int(quantity > 0)
    pieces += quantity
  }

  add_terms(@vectors, terms[..count], blocks, is_first, edit totals)
}

// A byte's sum is at most its terms' quantities, and a total is at most the kit's pieces. So
// neither wraps, and the lanes need no guard.
simd fn add_terms(
  vectors: [Vector],
  terms: [Term],
  blocks: [BlockId],
  is_first: Bool,
  edit totals: [Pieces],
) {
  proved require asked_in(terms) <= 255
  claim every column in 0..totals.size {
    if blocks.all_distinct(block => block) and is_in(blocks, column) {
      totals[column] == added(is_first, (old totals)[column], in_terms(vectors, terms, column))
    }
  }

  for at, block in blocks {
    invariant every column in 0..totals.size {
      if blocks.all_distinct(each => each) {
        totals[column]
          == if is_in(blocks[..at], column) {
            added(is_first, (old totals)[column], in_terms(vectors, terms, column))
          } else {
            (old totals)[column]
          }
      }
    }

    add_block(vectors, terms, block, is_first, edit totals)
  }
}

inline fn add_block(
  vectors: [Vector],
  terms: [Term],
  block: BlockId,
  is_first: Bool,
  edit totals: [Pieces],
) {
  proved require asked_in(terms) <= 255
  claim every column in 0..totals.size {
    totals[column]
      == if column / block_size == block {
        added(is_first, (old totals)[column], in_terms(vectors, terms, column))
      } else {
        (old totals)[column]
      }
  }

  start = Int(block) * block_size
  var low = [u8(0); lanes], high = [u8(0); lanes]
  for done, term in terms {
    invariant every k in 0..lanes {
      low[k] == in_terms(vectors, terms[..done], start + k) <= asked_in(terms[..done])
    }

    invariant every k in 0..lanes {
      high[k] == in_terms(vectors, terms[..done], start + lanes + k) <= asked_in(terms[..done])
    }

    at = Int(term.first_vector) + 2 * Int(block)
    pair = vectors[at..at + 2]

    // This is why a byte can't wrap.
    prove asked_in(terms[..done]) + term.quantity <= 255

    for k in 0..lanes { low[k] = low[k] +% min(pair[0][k], term.quantity) }
    for k in 0..lanes { high[k] = high[k] +% min(pair[1][k], term.quantity) }
  }

  edit sums = totals[start..start + block_size]
  if is_first {
    for k in 0..lanes { sums[k] = low[k] }
    for k in 0..lanes { sums[lanes + k] = high[k] }
  } else {
    for k in 0..lanes { sums[k] = sums[k] +% Pieces(low[k]) }
    for k in 0..lanes { sums[lanes + k] = sums[lanes + k] +% Pieces(high[k]) }
  }
}
