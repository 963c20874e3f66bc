// Writes known rows out in the ways that a spreadsheet might, and reads them back with both
// readers. What's expected comes from the rows, so a mistake that the readers share is caught too.
import random
import system { FakeDisk }
import ../hospital { Hospital }
import ../kit { Kit }
import ../input/samples { with_column }
import ../sheet { Sheet }
import ./readings { plain_reading, quick_reading }

with Fs, Disk, FileInfo, FileControl = FakeDisk.new()

const instrument_count = 12
const owner_count = 5

// The owner is a tray or a procedure.
type Row { owner: Int, instrument: Int, quantity: Int, is_emergency: Bool }

// Each owner has something, and may have further rows anywhere.
fn random_rows(edit rng: random.Rng, count: Int) -> List<Row> {
  List.filled_by(owner_count + count, at => Row {
    owner: if at < owner_count { at } else { rng.below(owner_count) },
    instrument: rng.below(instrument_count),
    quantity: Int(at < owner_count) + rng.below(12),
    is_emergency: rng.chance(0.3),
  })
}

fn respelled(edit rng: random.Rng, cell: Str) -> Text {
  match rng.below(200) {
    0 => "\"{cell}\""
    1..=20 => " {cell} "
    21..=40 => cell.upper_ascii()
    else => cell
  }
}

fn sheet(edit rng: random.Rng, heading: Str, rows: [List<Text>]) -> Text {
  ending = if rng.chance(0.5) { "\n" } else { "\r\n" }
  var text = Text(heading)
  for row in rows {
    if rng.chance(0.05) { text += ending + ",".repeat(row.size - 1) }
    text += ending + row.map(cell => respelled(edit rng, cell)).join(",")
  }

  if rng.chance(0.5) { text + ending } else { text }
}

fn declared(name: Str, count: Int) -> List<List<Text>> {
  List.filled_by(count, id => ["{name} {id}", "{id}"])
}

fn Row.cells(self, owner: Str) -> List<Text> {
  mark = if @is_emergency { "yes" } else { "no" }
  ["{owner} {@owner}", "clamp {@instrument}", "{@quantity}", mark]
}

fn expect_kit(kit: Kit, rows: [Row]) {
  expect kit.pieces == rows.sum(row => row.quantity)
  for id in 0..instrument_count {
    expect kit.quantity_of(u32(id))
      == rows.filter(row => row.instrument == id).sum(row => row.quantity)
  }
}

fn expect_rows(hospital: Hospital, trays: [Row], needs: [Row]) {
  expect hospital.instruments.map(each => Int(each.grams))
    == List.filled_by(instrument_count, id => id)
  expect hospital.trays.size == owner_count and hospital.procedures.size == owner_count
  for id, procedure in hospital.procedures {
    expect hospital.trays[id].name.lower_ascii() == "tray {id}"
    expect_kit(hospital.trays[id].contents, trays.filter(row => row.owner == id))
    expect procedure.name.lower_ascii() == "hip {id}" and procedure.per_year == id
    expect_kit(procedure.needs, needs.filter(row => row.owner == id))
    expect_kit(procedure.emergency, needs.filter(row => row.owner == id and row.is_emergency))
  }
}

// The four files, in the order of Sheet.all.
fn files_of(edit rng: random.Rng, trays: [Row], needs: [Row]) -> List<Text> {
  [
    sheet(edit rng, "instrument,grams", declared("clamp", instrument_count)),
    sheet(edit rng, "tray,instrument,quantity,emergency", trays.map(row => row.cells("tray"))),
    sheet(edit rng, "procedure,per_year", declared("hip", owner_count)),
    sheet(edit rng, "procedure,instrument,quantity,emergency", needs.map(row => row.cells("hip"))),
  ]
}

fn expect_read_back(edit rng: random.Rng, row_count: Int, piece_size: Size) {
  (trays, needs) = (random_rows(edit rng, row_count), random_rows(edit rng, row_count))
  files = files_of(edit rng, trays, needs)
  expect_rows(plain_reading(files), trays, needs)
  hospital = quick_reading(files, piece_size) else panic("the quick reader gave up")
  expect_rows(hospital, trays, needs)
}

test "every row of a short file is counted once, wherever it's cut" (seed: Int) {
  var rng = random.new(seed)
  expect_read_back(edit rng, rng.below(20), 1 + rng.below(100))
}

test "every row is counted once in a file that's far longer than a piece's overhang" (seed: Int) {
  var rng = random.new(seed)
  expect_read_back(edit rng, 400, 200 + rng.below(3000))
}

test "whatever quotes are typed in notes, every row is counted or the file is refused" (seed: Int) {
  var rng = random.new(seed)
  (trays, needs) = (random_rows(edit rng, rng.below(20)), random_rows(edit rng, rng.below(20)))
  var files = files_of(edit rng, trays, needs)
  typed: List<Text> = ["\"", "\"", "\"as above", "7\"", "\"\"", "\"curved, 7\"\"\""]
  edit file = files[rng.below(4)]
  var notes = List.filled(file.lines().size, Text("note"))
  for _ in 0..=rng.below(4) { notes[rng.below(notes.size)] = typed[rng.below(typed.size)] }
  file = with_column(edit rng, file, notes)

  if quick_reading(files, 1 + rng.below(2000)) is some(hospital) {
    expect_rows(hospital, trays, needs)
  }

  expect_rows(plain_reading(files) catch _ { return }, trays, needs)
}

test "a line break in any cell of any file is refused, at the line where its row begins" (
  seed: Int,
) {
  var rng = random.new(seed)
  (trays, needs) = (random_rows(edit rng, rng.below(20)), random_rows(edit rng, rng.below(20)))
  var files = files_of(edit rng, trays, needs)
  which = rng.below(4)
  var lines = with_column(edit rng, files[which], List.filled(99, Text("")))
    .split('\n')
    .map(line => Text(line))

  // It may be in the heading, in a blank row, or at the edge of a cell, where spaces are trimmed.
  row = if rng.chance(0.2) { 0 } else { rng.below(lines.size - 1) }
  var cells = lines[row].trim_suffix("\r").split(',').map(cell => cell.replace("\"", ""))
  breaks: List<Text> = ["\n", "\r", "\r\n"]
  edit cell = cells[rng.below(cells.size)]
  cell.insert(rng.below(cell.size + 1), breaks[rng.below(3)])
  cell = "\"{cell}\""
  lines[row] = cells.join(",")
  files[which] = lines.join("\n")

  expect quick_reading(files, 1 + rng.below(2000)) is none
  _ = plain_reading(files) catch mistake {
    expect mistake.sheet == Sheet.all[which]
    expect mistake.message == "line {row + 1}: a cell has a line break; look for a stray quote"
    return
  }

  panic("the file was read")
}

// What's typed for "the same again", and other marks that name nothing. Unicode classes the last
// three as letters: two modifiers that look like ditto marks, and a filler that can't be seen.
const marks: List<Text> = [
  "\"",
  "'",
  "”",
  "„",
  "\u{3003}",
  "\u{2033}",
  "»",
  "-",
  "–",
  ".",
  "*",
  "^",
  "↑",
  "_",
  "/",
  "\u{301}",
  "\u{2ba}",
  "\u{2ee}",
  "\u{3164}",
]

const letters_and_digits: List<Text> = [
  "a", "Z", "0", "é", "Ω", "ж", "ש", "ع", "眼", "한", "ก", "٣", "७", "Ⅳ", "②",
]

test "a tray's name is refused at its line unless it has a letter or a digit" (seed: Int) {
  var rng = random.new(seed)
  (trays, needs) = (random_rows(edit rng, rng.below(20)), random_rows(edit rng, rng.below(20)))
  var files = files_of(edit rng, trays, needs)
  var name = List.filled_by(1 + rng.below(3), _ => copy marks[rng.below(marks.size)])
  is_named = each(false, true)
  if is_named {
    name.insert(rng.below(name.size + 1), letters_and_digits[rng.below(letters_and_digits.size)])
  }

  var lines = files[1].lines().map(line => Text(line))
  row = 1 + rng.below(lines.size)
  lines.insert(row, "\" {name.join("").replace("\"", "\"\"")}\",clamp 0,{rng.below(3)},no")
  files[1] = lines.join("\n")

  quick = quick_reading(files, 1 + rng.below(2000))
  hospital = plain_reading(files) catch mistake {
    expect not is_named and quick is none and mistake.sheet == :trays
    expect mistake.message.starts_with("line {row + 1}: the tray's name has no letter or digit")
    return
  }

  expect is_named and quick == hospital
}
