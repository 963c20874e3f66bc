part of grid

spec fn asked_in(terms: [Term]) -> Int { terms.sum(term => Int(term.quantity)) }

spec fn in_terms(vectors: [Vector], terms: [Term], column: Int) -> Int {
  terms.sum(term => min(byte_at(vectors, term.first_vector, column), Int(term.quantity)))
}

spec fn added(is_first: Bool, total: Int, more: Int) -> Int {
  if is_first { more } else { (total + more) % (1 << 16) }
}

spec fn capped(cells: [Cell], column: Int, most: Int) -> Int {
  cells.sum(cell => if cell.column == column { min(Int(cell.quantity), most) } else { 0 })
}

// The part of a column's overlap that's in bytes, and the part that's in cells.
spec fn Grid.dense_overlap(self, lines: [Line], column: Int) -> Int {
  lines.sum(line => if @rows.get(line.instrument) is some(row) {
    min(byte_of(row, @vectors, column), min(Int(line.quantity), Int(row.in_bytes)))
  } else {
    0
  })
}

spec fn Grid.cell_overlap(self, lines: [Line], column: Int) -> Int {
  lines.sum(line => if @rows.get(line.instrument) is some(row) {
    capped(cells_of(row, @cells), column, max(0, line.quantity - row.in_bytes))
  } else {
    0
  })
}

proof fn dense_overlap_is_part(grid: Grid, lines: [Line], end: Int, column: Int) {
  require 0 <= end <= lines.size
  claim 0 <= grid.dense_overlap(lines[..end], column) <= pieces_in(lines[..end]) <= pieces_in(lines)
}

proof fn parts_add_up(grid: Grid, lines: [Line], column: Int, other: [Line]) {
  require grid.column_is(column, other), every line in lines { line.instrument < grid.rows.size }
  claim grid.dense_overlap(lines, column) + grid.cell_overlap(lines, column)
    == overlap(lines, other)
  claim 0 <= overlap(lines, other) <= pieces_in(lines)

  if lines.last() is some(last) {
    parts_add_up(grid, lines[..lines.size - 1], column, other)
    row = grid.rows[last.instrument]
    one_cell_is_capped(cells_of(row, grid.cells), column, max(0, last.quantity - row.in_bytes))
  }
}

proof fn one_cell_is_capped(cells: [Cell], column: Int, most: Int) {
  require most >= 0

  spec count = cells.count(cell => cell.column == column)
  claim if count == 0 { in_cells(cells, column) == 0 }
  claim if count <= 1 {
    capped(cells, column, most) == min(in_cells(cells, column), most)
  }

  if cells.size > 0 { one_cell_is_capped(cells[..cells.size - 1], column, most) }
}

// If just one instrument's count changes, and its entry follows, the column stays right.
proof fn follows_line(
  before: Grid,
  after: Grid,
  column: Int,
  instrument: Int,
  had: [Line],
  has: [Line],
) {
  require 0 <= column < before.width(), before.column_is(column, had)
  require after.differs_only_at(before, instrument, column),
    after.has(instrument, column, count_in(has, instrument))
  require every other in 0..before.rows.size {
    other == instrument or count_in(has, other) == count_in(had, other)
  }

  claim after.column_is(column, has)
}
