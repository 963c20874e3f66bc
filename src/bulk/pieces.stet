// Reads a CSV file a piece at a time, on all cores.
//
// Pieces are cut at line feeds. One that's cut inside a quoted cell ends with its quote open, and
// so is refused.
import cores
import io
import ../sheet { Sheet }
import ./rows { Heading, Unusual }

// A piece is read with this much more, in which its last line has to end.
const overhang = 4096

// `parse` gets the heading and some whole lines, and `add` gets its results in the file's order.
pub fn fold_pieces<S: Owned, R: Copy + Owned>(
  folder: Path,
  sheet: Sheet,
  piece_size: Size,
  take initial: S,
  parse: concurrent fn(Heading, Str) -> R fails Unusual,
  add: concurrent fn(edit S, take R) fails Unusual,
) -> S {
  require piece_size > 0

  file = io.open(sheet.path_in(folder))
  before = file.stat()
  size = before.size
  first_bytes = file.read_exact(0, min(overhang, size)) else fail Unusual {}
  body = next_line(first_bytes, 0, first_bytes.size == size)
  first_line = first_bytes[..body].utf8() else fail Unusual {}
  heading = Heading.of(first_line, sheet.columns, sheet.optional_columns)

  starts = List.filled_by((size - body).ceil_div(piece_size), nth => body + nth * piece_size)
  (result, read_to) = cores.fold(
    starts,
    :in_order,
    (initial, body),
    start => {
      // A piece has the lines that start in it, and the byte before it says whether one starts
      // there.
      end = min(start + piece_size + overhang, size)
      bytes = file.read_exact(start - 1, end - start + 1) else fail Unusual {}
      from = next_line(bytes, 0, end == size)
      lines = bytes[from..next_line(bytes, piece_size, end == size)]
      (start - 1 + from, lines.size, parse(heading, lines.utf8() else fail Unusual {}))
    },
    (edit so_far, take piece) => {
      // No line is left out or read twice if each piece starts just where the last one ended.
      (from, length, parsed) = take piece
      if from != so_far.1 { fail Unusual {} }
      so_far.1 += length
      add(edit so_far.0, parsed)
    },
  )

  if read_to != size or file.stat() != before { fail Unusual {} }
  result
}

// Returns the position after the first line feed from `at` on.
fn next_line(bytes: [u8], at: Size, is_last: Bool) -> Size {
  if at < bytes.size and bytes[at..].find('\n') is some(found) { return at + found + 1 }
  if not is_last { fail Unusual {} }
  bytes.size
}
