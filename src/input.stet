// Reads the CSV files, and refuses anything that would have to be guessed at.
import csv
import unicode
import ./hospital { Card, Entry, Hospital, Instrument, Lock, Procedure, Tray, TrayId }
import ./kit { Kit, Line, Pieces, max_pieces }
import ./sheet { Mistake, Sheet, column_name, has_letter_or_digit, has_line_break }

// The text of the four files that every folder has.
pub data RequiredSheets { instruments: Text, trays: Text, procedures: Text, needs: Text }

pub fn read_hospital(sheets: RequiredSheets) -> Hospital {
  var instrument_names = Names { column: "instrument", sheet: :instruments }
  var instruments = List<Instrument>(), is_make = List<Bool>()
  each_row(:instruments, sheets.instruments, row => {
    name = instrument_names.declare(row)
    instruments.push(Instrument { name, grams: u32(row.number("grams", u32.max_value())) })
    is_make.push(not row.cell("same_as").is_empty())
  })

  if is_make.has(true) {
    read_same_as(sheets.instruments, instrument_names, is_make, edit instruments)
  }

  trays = read_trays(sheets.trays, instrument_names)
  Hospital { instruments, trays, procedures: read_procedures(sheets, instrument_names) }
}

// This is a second pass, since a make may come before the instrument that it names.
fn read_same_as(text: Str, names: Names, is_make: [Bool], edit instruments: [Instrument]) {
  each_row(:instruments, text, row => {
    make = names.find(row)
    if not is_make[make] { return }
    named = names.find_in("same_as", row)
    if is_make[named] {
      fail row.mistake("same_as names \"{row.cell("same_as")}\", which has a same_as too")
    }

    instruments[make].same_as = u32(named)
  })
}

fn read_trays(text: Str, instruments: Names) -> List<Tray> {
  var listed = Map<Text, (Text, List<Line>)>()
  each_row(:trays, text, row => {
    name = row.name("tray")
    if not has_letter_or_digit(name) {
      fail row.mistake("the tray's name has no letter or digit; write it out")
    }

    line = row.line(instruments)
    if line.quantity > 0 {
      listed.get_or_insert_by(unicode.name_key(name), () => (name, [])).1.push(line)
    }
  })

  listed.map((_, (name, lines)) => Tray {
    name,
    contents: Kit.of(lines) else fail too_many(:trays, name),
  })
}

type Listing { name: Text, per_year: u32, entries: List<Entry> = [] }

fn read_procedures(sheets: RequiredSheets, instruments: Names) -> List<Procedure> {
  var names = Names { column: "procedure", sheet: :procedures }, listings = List<Listing>()
  each_row(:procedures, sheets.procedures, row => {
    name = names.declare(row)
    listings.push(Listing { name, per_year: u32(row.number("per_year", u32.max_value())) })
  })

  each_row(:needs, sheets.needs, row => {
    edit listing = listings[names.find(row)]
    Line { instrument, quantity } = row.line(instruments)
    listing.entries.push(Entry { instrument, quantity, is_emergency: row.is_emergency() })
  })

  listings.map(listing => {
    name = listing.name
    procedure =
      Procedure.of(name, listing.per_year, listing.entries) else fail too_many(:needs, name)

    // Its list has probably been left out, and going on would trim away all that it uses.
    if procedure.needs.is_empty() {
      fail Mistake { sheet: :needs, message: "\"{name}\" requires nothing" }
    }

    procedure
  })
}

pub fn read_cards(text: Str, hospital: Hospital) -> List<Card> {
  (trays, procedures) = (Names.of_trays(hospital), Names.of_procedures(hospital))

  // By procedure: the line that each of its trays is on, with none for a blank tray.
  var cards = List.filled(hospital.procedures.size, Map<TrayId?, Size>())
  each_row(:cards, text, row => {
    edit card = cards[procedures.find(row)]
    tray: TrayId? = if row.cell("tray").is_empty() { none } else { trays.find(row) }
    if card.get(tray) is some(line) { fail row.mistake("this row repeats line {line}") }
    if (if tray is none { card.values().first() } else { card.get(none) }) is some(line) {
      name = row.cell("procedure")
      fail row.mistake("\"{name}\" has both a blank tray and another row, here and on line {line}")
    }

    card[tray] = row.reader.line
  })

  if cards.find_where(card => card.is_empty()) is some(id) {
    name = hospital.procedures[id].name
    fail Mistake {
      sheet: :cards,
      message: "\"{name}\" has no row; if it opens no tray, give it one with the tray blank",
    }
  }

  cards.map(card => card.filter_map((tray, _) => tray))
}

// The hospital has its cards already, if there are any.
pub fn read_locked(text: Str, hospital: Hospital) -> List<Lock> {
  (trays, procedures) = (Names.of_trays(hospital), Names.of_procedures(hospital))
  var locked = List<Lock>()
  each_row(:locked, text, row => {
    locked.push(match row.cell("kind").lower_ascii() {
      "tray" => :tray(trays.find_in("name", row))
      "procedure" if hospital.cards is not none => :procedure(procedures.find_in("name", row))
      "procedure" => fail row.mistake("a procedure can't be locked without cards.csv")
      else => fail row.mistake("kind must be tray or procedure")
    })
  })

  locked
}

fn too_many(sheet: Sheet, name: Str) -> Mistake {
  Mistake { sheet, message: "\"{name}\" has over {max_pieces.with_commas()} instruments" }
}

// The names that one sheet declares and another refers to, each with its position.
type Names { column: Text, sheet: Sheet, positions: Map<Text, Size> = Map() }

fn Names.of_trays(hospital: Hospital) -> Names {
  positions = positions_of(hospital.trays.map(tray => tray.name[..]))
  Names { column: "tray", sheet: :trays, positions }
}

fn Names.of_procedures(hospital: Hospital) -> Names {
  positions = positions_of(hospital.procedures.map(procedure => procedure.name[..]))
  Names { column: "procedure", sheet: :procedures, positions }
}

fn positions_of(names: [Str]) -> Map<Text, Size> {
  Map.of_pairs(List.filled_by(names.size, at => (unicode.name_key(names[at]), Size(at))))
}

fn Names.declare(edit self, row: Row) -> Text {
  name = row.name(@column)
  key = unicode.name_key(name)
  if @positions.has(key) { fail row.mistake("\"{name}\" is listed twice") }
  @positions[key] = @positions.size
  name
}

fn Names.find(self, row: Row) -> Size { @find_in(@column, row) }

fn Names.find_in(self, column: Str, row: Row) -> Size {
  name = row.name_in(column, @column)
  @positions.get(unicode.name_key(name))
    else fail row.mistake("\"{name}\" isn't in {@sheet.file_name()}")
}

type Row { sheet: Sheet, columns: [Text], reader: read csv.Reader }

// A `csv.named_reader` would refuse a repeated heading, even of columns that aren't read.
fn each_row(sheet: Sheet, text: Str, visit: fn(Row) fails Mistake) {
  {
    var reader = csv.reader(text, ',')
    columns = if next_row(sheet, edit reader) { reader.row.map(column_name) } else { List<Text>() }
    wanted = sheet.columns + sheet.optional_columns
    if wanted.any(column => columns.count(other => other == column) > 1) {
      fail csv.ParseError { line: reader.line, kind: :duplicate_column }
    }

    if sheet.columns.first_where(column => not columns.has(column)) is some(missing) {
      fail Mistake { sheet, message: "there's no column named {missing}" }
    }

    while next_row(sheet, edit reader) {
      if reader.row.size != columns.size {
        fail csv.ParseError { line: reader.line, kind: :wrong_cell_count }
      }

      // A spreadsheet saves an empty row as a line of commas.
      if not reader.row.all(cell => cell.is_blank()) { visit(Row { sheet, columns, reader }) }
    }
  } catch csv.ParseError(error) {
    fail Mistake { sheet, message: "{error}" }
  }
}

fn next_row(sheet: Sheet, edit reader: csv.Reader) -> Bool {
  has_row = reader.next() catch error {
    // An error on a later line than the row's first means that a cell has run on to it.
    if error.line > reader.line { fail line_break(sheet, reader.line) }
    if error.kind is :unclosed_quote | :bare_cr {
      fail Mistake { sheet, message: "{error}; {stray_quote_advice}" }
    }

    fail error
  }

  if has_row and has_line_break(reader.row) { fail line_break(sheet, reader.line) }
  has_row
}

const stray_quote_advice = "look for a stray quote"

fn line_break(sheet: Sheet, line: Size) -> Mistake {
  Mistake { sheet, message: "line {line}: a cell has a line break; {stray_quote_advice}" }
}

fn Row.mistake(self, message: Str) -> Mistake {
  Mistake { sheet: @sheet, message: "line {@reader.line}: {message}" }
}

// Only an optional column can be missing, and then it's blank.
fn Row.cell(self, column: Str) -> Str {
  if @columns.find(column) is some(at) { unicode.trim(@reader.row[at]) } else { "" }
}

fn Row.name(self, column: Str) -> Text { @name_in(column, column) }

// `noun` says what it's the name of.
fn Row.name_in(self, column: Str, noun: Str) -> Text {
  name = @cell(column)
  if name.is_empty() { fail @mistake("the {noun} has no name") }

  // A control character in a name could garble a packing list.
  if name.chars.any(char => char.is_unsafe_to_print() or char == '\t') {
    fail @mistake("the {noun}'s name has a control character")
  }

  name
}

fn Row.number(self, column: Str, most: Int) -> Int {
  if @cell(column).parse_digits(10) is some(number) and number <= most { return Int(number) }
  fail @mistake("{column} must be a whole number from 0 to {most.with_commas()}")
}

fn Row.line(self, instruments: Names) -> Line {
  instrument = u32(instruments.find(self))
  Line { instrument, quantity: Pieces(@number("quantity", max_pieces)) }
}

fn Row.is_emergency(self) -> Bool {
  match @cell("emergency").lower_ascii() {
    "yes" => true
    "no" | "" => false
    else => fail @mistake("emergency must be yes, no or blank")
  }
}
