// The names that one sheet declares and another refers to, each with its position.
import unicode
import ../hospital { Hospital }
import ../sheet { Sheet }
import ./rows { Row }

pub type Register { column: Text, sheet: Sheet, positions: Map<Text, Size> = Map() }

pub fn Register.new(sheet: Sheet, column: Str) -> Register { Register { column, sheet } }

pub fn Register.of_trays(hospital: Hospital) -> Register {
  positions = positions_of(hospital.trays.map(tray => tray.name[..]))
  Register { column: "tray", sheet: :trays, positions }
}

pub fn Register.of_procedures(hospital: Hospital) -> Register {
  positions = positions_of(hospital.procedures.map(procedure => procedure.name[..]))
  Register { column: "procedure", sheet: :procedures, positions }
}

fn positions_of(names: [Str]) -> Map<Text, Size> {
  Map.of_pairs(List.filled_by(names.size, at => (unicode.name_key(names[at]), Size(at))))
}

pub fn Register.declare(edit self, row: Row) -> Text {
  name = row.name(@column)
  key = unicode.name_key(name)
  if @positions.has(key) { fail row.mistake("\"{name}\" is listed twice") }
  @positions[key] = @positions.size
  name
}

pub fn Register.find(self, row: Row) -> Size { @find_in(@column, row) }

pub fn Register.find_in(self, column: Str, row: Row) -> Size {
  name = row.name_in(column, @column)
  @positions.get(unicode.name_key(name))
    else fail row.mistake("\"{name}\" isn't in {@sheet.file_name()}")
}
