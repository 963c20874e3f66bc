// The quick reader, which takes the four files in pieces on all cores. It only ever succeeds, with
// what ../input/required.stet would have read, or gives up. That one then explains any mistake.
import parallel
import unicode
import ../hospital { Entry, Hospital, Instrument, Procedure, Tray }
import ../kit { InstrumentId, Kit, Pieces }
import ../sheet { Sheet, has_letter_or_digit }
import ./names { Names, name_in }
import ./pieces { fold_pieces }
import ./rows { Heading, Unusual }

const usual_piece_size = 128 * 1024

pub fn read_hospital(folder: Path, piece_size: Size = usual_piece_size) -> Hospital? {
  require piece_size > 0

  read_or_fail(folder, piece_size) catch _ { none }
}

fn read_or_fail(folder: Path, piece_size: Size) -> Hospital {
  instruments = read_declared(folder, :instruments, piece_size)
  procedures = read_declared(folder, :procedures, piece_size)
  trays = read_trays(folder, piece_size, instruments.names)
  needs = read_needs(folder, piece_size, instruments.names, take procedures.names)

  same_as = find_same_as(instruments)
  (grams, per_year) = (take instruments.numbers, take procedures.numbers)
  var hospital = Hospital { instruments: [], trays: [], procedures: [] }
  hospital.instruments.reserve_exact(grams.size)
  for id, name in take (take instruments.names).into_list() {
    hospital.instruments.push(Instrument { name, grams: grams[id], same_as: same_as[id] })
  }

  hospital.trays = parallel.filled_by(trays.entries.size, id => {
    contents = Kit.of(trays.entries[id].map(entry => entry.line())) else fail Unusual {}
    Tray { name: trays.names.list[id], contents }
  })

  hospital.procedures = parallel.filled_by(per_year.size, id => {
    if needs.entries[id].is_empty() { fail Unusual {} }
    Procedure.of(needs.names.list[id], per_year[id], needs.entries[id]) else fail Unusual {}
  })

  hospital
}

// The instruments and their weights, or the procedures and their yearly counts.
type Declared {
  names: Names,
  numbers: List<u32> = [],
  makes: Map<Size, Text> = Map(),  // each `same_as` that isn't blank, by position
}

fn read_declared(folder: Path, sheet: Sheet, piece_size: Size) -> Declared {
  fold_pieces(
    folder,
    sheet,
    piece_size,
    Declared { names: Names.new() },
    (heading, text) => {
      var rows = List<(Text, u32, Text)>()
      heading.each_row(text, cells => {
        name = name_in(cells[0]) else fail Unusual {}
        number = u32.of(number_in(cells[1])) else fail Unusual {}

        // Only instruments.csv is asked for a third cell. For a procedure it's blank, even if the
        // file has a `same_as` column.
        same_as = unicode.trim(cells[2])
        rows.push((Text(name), number, Text(same_as)))
      })

      rows
    },
    (edit declared, take rows) => {
      for (name, number, same_as) in take rows {
        if declared.names.add(name) != declared.numbers.size { fail Unusual {} }
        if not same_as.is_empty() { declared.makes[declared.numbers.size] = same_as }
        declared.numbers.push(number)
      }
    },
  )
}

// Returns the instrument that each row names, if any.
fn find_same_as(instruments: Declared) -> List<InstrumentId?> {
  var same_as = List<InstrumentId?>.filled(instruments.numbers.size, none)
  for make, name in instruments.makes {
    named = instruments.names.find(name) else fail Unusual {}
    if instruments.makes.has(named) { fail Unusual {} }
    same_as[make] = named
  }

  same_as
}

// Each tray's or procedure's entries, as they come.
type Lists { names: Names, entries: List<List<Entry>> }

// Trays aren't declared, so their names are added as they're met.
fn read_trays(folder: Path, piece_size: Size, instruments: Names) -> Lists {
  fold_pieces(
    folder,
    :trays,
    piece_size,
    Lists { names: Names.new(), entries: [] },
    (heading, text) => Piece.of(heading, text, instruments),
    (edit lists, take piece) => lists.add(piece, add_to_tray),
  )
}

fn read_needs(folder: Path, piece_size: Size, instruments: Names, take procedures: Names) -> Lists {
  none_yet = List.filled_by(procedures.list.size, _ => List<Entry>())
  fold_pieces(
    folder,
    :needs,
    piece_size,
    Lists { names: procedures, entries: none_yet },
    (heading, text) => Piece.of(heading, text, instruments),
    (edit lists, take piece) => lists.add(piece, add_to_procedure),
  )
}

spec fn Lists.count_of(self, entry: Entry) -> Int { @entries.sum(own => own.count_of(entry)) }

// `add_run` gets each run's name, as it's written, and its entries.
fn Lists.add(edit self, piece: Piece, add_run: fn(edit Lists, Str, [Entry]) fails Unusual) {
  // Each of the piece's rows is added to just one list.
  claim if succeeds {
    every entry: Entry {
      @count_of(entry) == (old self).count_of(entry) + piece.entries.count_of(entry)
    }
  }

  for at, run in piece.runs {
    invariant piece.start_of(at) <= piece.entries.size and every entry: Entry {
      @count_of(entry)
        == (old self).count_of(entry) + piece.entries[..piece.start_of(at)].count_of(entry)
    }

    next = piece.runs.get(at + 1) else piece.next_run()
    add_run(edit self, piece.names[run.name..next.name], piece.entries[run.entries..next.entries])
  }
}

// A tray doesn't exist until it has an entry, but its name is checked all the same.
fn add_to_tray(edit trays: Lists, cell: Str, entries: [Entry]) {
  name = name_in(cell) else fail Unusual {}
  if not has_letter_or_digit(name) { fail Unusual {} }
  if entries.is_empty() { return }
  id = trays.names.find(name) else trays.names.add(name)
  if id == trays.entries.size { trays.entries.push([]) }
  trays.entries[id].extend(entries)
}

fn add_to_procedure(edit needs: Lists, cell: Str, entries: [Entry]) {
  id = needs.names.find(cell) else fail Unusual {}
  needs.entries[id].extend(entries)
}

// Some rows in a row that are for the same tray or procedure. These are where its parts start.
type Run { name: Size, entries: Size }

// Rows with a quantity of 0 are left out.
type Piece { runs: List<Run> = [], names: Text = "", entries: List<Entry> = [] }
  // No row comes before the first run.
  claim @start_of(0) == 0

spec fn Piece.start_of(self, run: Int) -> Int { @runs.get(run)?.entries else @entries.size }

fn Piece.of(heading: Heading, text: Str, instruments: Names) -> Piece {
  var piece = Piece {}
  heading.each_row(text, cells => {
    if not (piece.runs.last() is some(run) and piece.names[run.name..] == cells[0]) {
      piece.runs.push(piece.next_run())
      piece.names.add(cells[0])
    }

    instrument = instruments.find(cells[1]) else fail Unusual {}
    quantity = Pieces.of(number_in(cells[2])) else fail Unusual {}

    // Only needs.csv is asked for a fourth cell. For a tray it's blank, even if the file has an
    // `emergency` column.
    is_emergency = is_yes(cells[3])
    if quantity > 0 {
      piece.entries.push(Entry { instrument, quantity, is_emergency })
    }
  })

  piece
}

fn Piece.next_run(self) -> Run { Run { name: @names.size, entries: @entries.size } }

inline fn number_in(cell: Str) -> Int {
  if cell.size == 1 and cell[0].is_digit() { return Int(cell[0] - '0') }
  unicode.trim(cell).parse_digits(10) else fail Unusual {}
}

inline fn is_yes(cell: Str) -> Bool {
  if cell == "no" or cell.is_empty() { return false }
  word = unicode.trim(cell)
  if word.equals_no_case_ascii("yes") { return true }
  if word.is_empty() or word.equals_no_case_ascii("no") { return false }
  fail Unusual {}
}
