// Writes known rows out in the ways that a spreadsheet might, and reads them back with both
// readers. What's expected comes from the rows, so a mistake that the readers share is caught too.
import random
import system { FakeDisk }
import ../hospital { Hospital }
import ../input as plain
import ../kit { Kit }
import ./reader as quick

with Fs, Disk, FileInfo, FileControl = FakeDisk.new()

const instrument_count = 12
const owner_count = 5

// The owner is a tray or a procedure.
type Row { owner: Int, instrument: Int, quantity: Int, is_emergency: Bool }

// Each owner has something, and may have further rows anywhere.
fn random_rows(edit rng: random.Rng, count: Int) -> List<Row> {
  List.filled_by(owner_count + count, at => Row {
    owner: if at < owner_count { at } else { rng.below(owner_count) },
    instrument: rng.below(instrument_count),
    quantity: Int(at < owner_count) + rng.below(12),
    is_emergency: rng.chance(0.3),
  })
}

fn respelled(edit rng: random.Rng, cell: Str) -> Text {
  match rng.below(200) {
    0 => "\"{cell}\""
    1..=20 => " {cell} "
    21..=40 => cell.upper_ascii()
    else => cell
  }
}

fn sheet(edit rng: random.Rng, heading: Str, rows: [List<Text>]) -> Text {
  ending = if rng.chance(0.5) { "\n" } else { "\r\n" }
  var text = Text(heading)
  for row in rows {
    if rng.chance(0.05) { text += ending + ",".repeat(row.size - 1) }
    text += ending + row.map(cell => respelled(edit rng, cell)).join(",")
  }

  if rng.chance(0.5) { text + ending } else { text }
}

fn declared(name: Str, count: Int) -> List<List<Text>> {
  List.filled_by(count, id => ["{name} {id}", "{id}"])
}

fn Row.cells(self, owner: Str) -> List<Text> {
  mark = if @is_emergency { "yes" } else { "no" }
  ["{owner} {@owner}", "clamp {@instrument}", "{@quantity}", mark]
}

fn expect_kit(kit: Kit, rows: [Row]) {
  expect kit.pieces == rows.sum(row => row.quantity)
  for id in 0..instrument_count {
    expect kit.quantity_of(u32(id))
      == rows.filter(row => row.instrument == id).sum(row => row.quantity)
  }
}

fn expect_rows(hospital: Hospital, trays: [Row], needs: [Row]) {
  expect hospital.instruments.map(each => Int(each.grams))
    == List.filled_by(instrument_count, id => id)
  expect hospital.trays.size == owner_count and hospital.procedures.size == owner_count
  for id, procedure in hospital.procedures {
    expect hospital.trays[id].name.lower_ascii() == "tray {id}"
    expect_kit(hospital.trays[id].contents, trays.filter(row => row.owner == id))
    expect procedure.name.lower_ascii() == "hip {id}" and procedure.per_year == id
    expect_kit(procedure.needs, needs.filter(row => row.owner == id))
    expect_kit(procedure.emergency, needs.filter(row => row.owner == id and row.is_emergency))
  }
}

fn expect_read_back(edit rng: random.Rng, row_count: Int, piece_size: Size) {
  (trays, needs) = (random_rows(edit rng, row_count), random_rows(edit rng, row_count))
  sheets = plain.Sheets {
    instruments: sheet(edit rng, "instrument,grams", declared("clamp", instrument_count)),
    trays: sheet(
      edit rng,
      "tray,instrument,quantity,emergency",
      trays.map(row => row.cells("tray")),
    ),
    procedures: sheet(edit rng, "procedure,per_year", declared("hip", owner_count)),
    needs: sheet(
      edit rng,
      "procedure,instrument,quantity,emergency",
      needs.map(row => row.cells("hip")),
    ),
  }

  expect_rows(plain.read_hospital(sheets), trays, needs)

  Fs.files["ward/instruments.csv"] = copy sheets.instruments.bytes
  Fs.files["ward/trays.csv"] = copy sheets.trays.bytes
  Fs.files["ward/procedures.csv"] = copy sheets.procedures.bytes
  Fs.files["ward/needs.csv"] = copy sheets.needs.bytes
  hospital = quick.read_hospital("ward", piece_size) else panic("the quick reader gave up")
  expect_rows(hospital, trays, needs)
}

test "every row of a short file is counted once, wherever it's cut" (seed: Int) {
  var rng = random.new(seed)
  expect_read_back(edit rng, rng.below(20), 1 + rng.below(100))
}

test "every row is counted once in a file that's far longer than a piece's overhang" (seed: Int) {
  var rng = random.new(seed)
  expect_read_back(edit rng, 400, 200 + rng.below(3000))
}
