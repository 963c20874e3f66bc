// The plain reader of the four required files. It refuses anything that would have to be guessed
// at.
import unicode
import ../hospital { Entry, Hospital, Instrument, Procedure, Tray }
import ../kit { Kit, Line, Pieces, max_pieces }
import ../sheet { Mistake, Sheet, has_letter_or_digit }
import ./register { Register }
import ./rows { Row, each_row }

// The text of the four files that every folder has.
pub data RequiredSheets { instruments: Text, trays: Text, procedures: Text, needs: Text }

pub fn read_hospital(sheets: RequiredSheets) -> Hospital {
  var instrument_names = Register.new(:instruments, "instrument")
  var instruments = List<Instrument>(), is_make = List<Bool>()
  each_row(:instruments, sheets.instruments, row => {
    name = instrument_names.declare(row)
    instruments.push(Instrument { name, grams: u32(row.number("grams", u32.max_value())) })
    is_make.push(not row.cell("same_as").is_empty())
  })

  if is_make.has(true) {
    read_same_as(sheets.instruments, instrument_names, is_make, edit instruments)
  }

  trays = read_trays(sheets.trays, instrument_names)
  Hospital { instruments, trays, procedures: read_procedures(sheets, instrument_names) }
}

// This is a second pass, since a make may come before the instrument that it names.
fn read_same_as(text: Str, names: Register, is_make: [Bool], edit instruments: [Instrument]) {
  each_row(:instruments, text, row => {
    make = names.find(row)
    if not is_make[make] { return }
    named = names.find_in("same_as", row)
    if is_make[named] {
      fail row.mistake("same_as names \"{row.cell("same_as")}\", which has a same_as too")
    }

    instruments[make].same_as = u32(named)
  })
}

fn read_trays(text: Str, instruments: Register) -> List<Tray> {
  var listed = Map<Text, (Text, List<Line>)>()
  each_row(:trays, text, row => {
    name = row.name("tray")
    if not has_letter_or_digit(name) {
      fail row.mistake("the tray's name has no letter or digit; write it out")
    }

    line = line_in(row, instruments)
    if line.quantity > 0 {
      listed.get_or_insert_by(unicode.name_key(name), () => (name, [])).1.push(line)
    }
  })

  listed.map((_, (name, lines)) => Tray {
    name,
    contents: Kit.of(lines) else fail too_many(:trays, name),
  })
}

type Listing { name: Text, per_year: u32, entries: List<Entry> = [] }

fn read_procedures(sheets: RequiredSheets, instruments: Register) -> List<Procedure> {
  var names = Register.new(:procedures, "procedure"), listings = List<Listing>()
  each_row(:procedures, sheets.procedures, row => {
    name = names.declare(row)
    listings.push(Listing { name, per_year: u32(row.number("per_year", u32.max_value())) })
  })

  each_row(:needs, sheets.needs, row => {
    edit listing = listings[names.find(row)]
    Line { instrument, quantity } = line_in(row, instruments)
    listing.entries.push(Entry { instrument, quantity, is_emergency: is_emergency(row) })
  })

  listings.map(listing => {
    name = listing.name
    procedure =
      Procedure.of(name, listing.per_year, listing.entries) else fail too_many(:needs, name)

    // Its list has probably been left out, and going on would trim away all that it uses.
    if procedure.needs.is_empty() {
      fail Mistake { sheet: :needs, message: "\"{name}\" requires nothing" }
    }

    procedure
  })
}

fn line_in(row: Row, instruments: Register) -> Line {
  instrument = u32(instruments.find(row))
  Line { instrument, quantity: Pieces(row.number("quantity", max_pieces)) }
}

fn is_emergency(row: Row) -> Bool {
  match row.cell("emergency").lower_ascii() {
    "yes" => true
    "no" | "" => false
    else => fail row.mistake("emergency must be yes, no or blank")
  }
}

fn too_many(sheet: Sheet, name: Str) -> Mistake {
  Mistake { sheet, message: "\"{name}\" has over {max_pieces.with_commas()} instruments" }
}
