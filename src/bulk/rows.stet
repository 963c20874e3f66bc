// Splits some whole lines of a CSV file into cells. Lines with no quotes are split by SIMD.
import csv
import masks
import ../sheet { column_name, has_line_break }

// The quick reader has met something that it leaves to the plain one, which is usually a mistake.
pub data Unusual {}

// The cells of the wanted columns, in the order that they were asked for. The rest are blank.
pub type Cells = [Str; 4]

// How many cells a row has, and where the wanted ones are.
pub type Heading { size: Size, positions: [Size?; 4] }

pub fn Heading.of(line: Str, required: [Text], optional: [Text]) -> Heading {
  var reader = csv.named_reader(line, ',') catch _ { fail Unusual {} }
  if has_line_break(reader.names) { fail Unusual {} }
  reader.rename_columns(column_name) catch _ { fail Unusual {} }
  if not required.all(name => reader.names.has(name)) { fail Unusual {} }

  var positions: [Size?; 4] = [none; 4]
  for at, name in required + optional {
    if reader.names.find(name) is some(position) { positions[at] = position }
  }

  Heading { size: reader.names.size, positions }
}

// Leaves out blank rows.
pub inline fn Heading.each_row(self, text: Str, visit: fn(Cells) fails Unusual) {
  if cell_ends(text.bytes) is some(ends) {
    var first: Size = 1
    for last in ends.lines {
      bounds = ends.cells[first - 1..last + 1]
      first = last + 1
      if bounds.size != @size + 1 {
        if bounds.size == 2 and cell(text, bounds, 0).is_empty() { continue }
        fail Unusual {}
      }

      cells = @wanted(at => cell(text, bounds, at))
      if may_be_blank(cells[0]) and is_blank_row(text, bounds) { continue }
      visit(cells)
    }
  } else {
    // A reader would take this for the mark at the start of a file, and drop it.
    if text.starts_with("\u{feff}") { fail Unusual {} }
    var reader = csv.reader(text, ',')
    while (reader.next() catch _ { fail Unusual {} }) {
      if reader.row.size != @size or has_line_break(reader.row) { fail Unusual {} }
      if reader.row.all(each => each.is_blank()) { continue }
      visit(@wanted(at => reader.row[at][..]))
    }
  }
}

inline fn Heading.wanted(self, cell_at: fn(Size) -> Str) -> Cells {
  var cells: Cells = [""; 4]
  for nth in 0..4 {
    if @positions[nth] is some(at) { cells[nth] = cell_at(at) }
  }

  cells
}

// `bounds` has where each of a row's cells starts, and then where the next row does.
inline fn cell(text: Str, bounds: [u32], at: Size) -> Str {
  (start, end) = (Int(bounds[at]), Int(bounds[at + 1]) - 1)
  if end > start and text[end - 1] == '\r' { text[start..end - 1] } else { text[start..end] }
}

inline fn may_be_blank(cell: Str) -> Bool { cell.is_empty() or cell[0] is not '!'..='~' }

fn is_blank_row(text: Str, bounds: [u32]) -> Bool {
  for at in 0..bounds.size - 1 {
    if not cell(text, bounds, at).is_blank() { return false }
  }

  true
}

// `cells` has 0, and then the position after each comma or line feed. `lines` says which of those
// items end a line.
type Ends { cells: List<u32>, lines: List<u32> }

spec fn ends_cell(bytes: [u8], at: Int) -> Bool { bytes.get(at) == ',' or bytes.get(at) == '\n' }

// What Ends has for the first `count` bytes, as a plain loop would find it.
spec fn cells_in(bytes: [u8], count: Int) -> [Int] {
  if count <= 0 { return [0] }
  cells_in(bytes, count - 1) + if ends_cell(bytes, count - 1) { [count] } else { [] }
}

spec fn lines_in(bytes: [u8], count: Int) -> [Int] {
  if count <= 0 { return [] }
  lines_in(bytes, count - 1)
    + if bytes.get(count - 1) == '\n' { [cells_in(bytes, count - 1).size] } else { [] }
}

spec fn Ends.are_of(self, bytes: [u8], count: Int) -> Bool {
  @cells.map(end => Int(end)) == cells_in(bytes, count)
    and @lines.map(end => Int(end)) == lines_in(bytes, count)
}

proof fn nothing_ends_in(bytes: [u8], from: Int, to: Int) {
  require 0 <= from <= to, every at in from..to { not ends_cell(bytes, at) }
  claim cells_in(bytes, to) == cells_in(bytes, from)
    and lines_in(bytes, to) == lines_in(bytes, from)

  if from < to { nothing_ends_in(bytes, from, to - 1) }
}

// Returns none if there's a quote or a stray CR, or the last line has no ending.
simd fn cell_ends(bytes: [u8]) -> Ends? {
  claim if result is some(ends) { ends.are_of(bytes, bytes.size) and bytes.last() == '\n' }

  if bytes.last() != '\n' { return none }
  var ends = Ends { cells: [0], lines: [] }
  ends.cells.reserve(bytes.size / 8)
  var after_return = u64(0), odd = u64(0), start: Size = 0
  while start < bytes.size {
    // Bytes past the end count as padding, which ends nothing.
    invariant ends.are_of(bytes, start)

    var block = [u8(0); 64]
    if start + 64 <= bytes.size {
      for k in 0..64 { block[k] = bytes[start + k] }
    } else {
      block = padded(bytes[start..])
    }

    feeds = masks.bitmask_x64(k => block[k] == '\n')
    returns = masks.bitmask_x64(k => block[k] == '\r')
    odd |= masks.bitmask_x64(k => block[k] == '"') | (((returns <<% 1) | after_return) & ~feeds)
    after_return = returns >> 63
    ends.add_block(proof_only(bytes), start, feeds, feeds | masks.bitmask_x64(k => block[k] == ','))
    start += 64
  }

  proof nothing_ends_in(bytes, bytes.size, start)
  if odd == 0 { ends } else { none }
}

// The masks have a bit for each of the 64 bytes from `start` on.
inline fn Ends.add_block(
  edit self,
  bytes: ProofOnly<List<u8>>,
  start: Size,
  feeds: u64,
  separators: u64,
) {
  proved require @are_of(bytes, start)
  proved require every k in 0..64 { has_bit(feeds, k) == (bytes.get(start + k) == '\n') }
  proved require every k in 0..64 { has_bit(separators, k) == ends_cell(bytes, start + k) }
  claim @are_of(bytes, start + 64)

  var found = separators
  spec var done = 0
  while found != 0 {
    invariant 0 <= done <= 64 and @are_of(bytes, start + done)
    invariant every k in 0..64 { has_bit(found, k) == (k >= done and has_bit(separators, k)) }

    k = masks.first_set_bit(found)
    prove every at in start + done..start + k { not ends_cell(bytes, at) } by {
      prove not has_bit(found, at - start)
    }

    proof nothing_ends_in(bytes, start + done, start + k)
    if (feeds >> k) & 1 == 1 { @lines.push(u32(@cells.size)) }
    @cells.push(u32(start + k + 1))
    found = masks.clear_first_set_bit(found)
    spec done = k + 1
  }

  prove every at in start + done..start + 64 { not ends_cell(bytes, at) } by {
    prove not has_bit(found, at - start)
  }

  proof nothing_ends_in(bytes, start + done, start + 64)
}

fn padded(bytes: [u8]) -> [u8; 64] {
  var block = [u8(0); 64]
  block[..bytes.size].copy_from(bytes)
  block
}
