import random

fn sample() -> RequiredSheets {
  RequiredSheets {
    instruments: "instrument,grams\nClamp,40\nSaw,900\n",
    trays: "tray,instrument,quantity\nMajor,Saw,1\nMajor,Clamp,4\n",
    procedures: "procedure,per_year\nHernia,120\n",
    needs: "procedure,instrument,quantity,emergency\nHernia,Clamp,2,\nHernia,Clamp,1,yes\n",
  }
}

// Adds a row to one of the sample's sheets, and returns the complaint about it.
fn complaint(sheet: Sheet, row: Str) -> Text {
  var sheets = sample()
  match sheet {
    :instruments => sheets.instruments += row
    :trays => sheets.trays += row
    :procedures => sheets.procedures += row
    :needs => sheets.needs += row
    else => panic("the sample has four sheets")
  }

  _ = read_hospital(sheets) catch mistake { return "{mistake.sheet.name}: {mistake.message}" }
  "none"
}

test "emergency instruments are required on top of the routine ones" {
  hernia = read_hospital(sample()).procedures[0]
  expect hernia.per_year == 120
  expect hernia.needs.lines == [Line { instrument: 0, quantity: 3 }]
  expect hernia.emergency.lines == [Line { instrument: 0, quantity: 1 }]
}

test "a spreadsheet's export is read, whatever its case, spacing and order of columns" {
  trays =
    "\u{feff}Quantity, Tray\u{a0},Instrument,Note\r\n1,Major,saw,\r\n,,,\r\n 3 ,MAJOR, Clamp,x\r\n"
      + "1,major,clamp,\r\n0,Unpacked,Saw,\r\n"
  hospital = read_hospital(RequiredSheets { ..sample(), trays })
  expect hospital == read_hospital(sample())
  expect hospital.weight(hospital.trays[0].contents) == 1060
}

test "the emergency column may be left out, and no other" {
  needs = "procedure,instrument,quantity\nHernia,Saw,1\n"
  expect read_hospital(RequiredSheets { ..sample(), needs }).procedures[0].emergency.is_empty()
  expect read_hospital(RequiredSheets {
    ..sample(),
    trays: each("", "instrument,quantity\n"),
  }) fails Mistake { sheet: :trays, message: "there's no column named tray" }
}

test "two columns that aren't read may have the same heading" {
  trays = "tray,Description,instrument,Description,quantity\nMajor,a,Saw,b,1\nMajor,a,Clamp,c,4\n"
  expect read_hospital(RequiredSheets { ..sample(), trays }) == read_hospital(sample())
}

// Puts a column at some place in a sheet that has no quotes.
fn with_column(edit rng: random.Rng, sheet: Str, heading: Str) -> Text {
  var text = ""
  at = rng.below(sheet.lines()[0].count(",") + 2)
  for nth, line in sheet.lines() {
    var cells = line.split(',').map(cell => Text(cell))
    cells.insert(at, if nth == 0 { Text(heading) } else { "{rng.below(9)}" })
    text += cells.join(",") + "\n"
  }

  text
}

fn with_other_columns(edit rng: random.Rng, sheet: Str) -> Text {
  // Some of these are read in another sheet.
  headings: List<Text> = ["", " ", "Note", "note ", "grams", "tray", "per_year", "emergency"]
  others = headings.filter(heading => heading.is_blank() or not sheet.contains(heading))
  var text = Text(sheet)
  for _ in 0..rng.below(4) {
    text = with_column(edit rng, text, others[rng.below(others.size)])
  }

  text
}

test "other columns change nothing, whatever they're called and wherever they are" (seed: Int) {
  var rng = random.new(seed)
  sheets = RequiredSheets {
    instruments: with_other_columns(edit rng, sample().instruments),
    trays: with_other_columns(edit rng, sample().trays),
    procedures: with_other_columns(edit rng, sample().procedures),
    needs: with_other_columns(edit rng, sample().needs),
  }

  expect read_hospital(sheets) == read_hospital(sample())
}

test "a column that's read is refused if it comes twice" (seed: Int) {
  var rng = random.new(seed)
  needs = with_column(edit rng, sample().needs, each("quantity", " Procedure", "EMERGENCY"))
  expect read_hospital(RequiredSheets { ..sample(), needs }) fails Mistake {
    sheet: :needs,
    message: "two columns have the same name, on line 1",
  }
}

test "a name that's unknown, repeated, blank or unprintable is refused" {
  expect complaint(:trays, "Major,Sow,1") == `trays: line 4: "Sow" isn't in instruments.csv`
  expect complaint(:needs, "Hernia,Sow,0,") == `needs: line 4: "Sow" isn't in instruments.csv`
  expect complaint(:needs, "Hip,Saw,1,") == `needs: line 4: "Hip" isn't in procedures.csv`
  expect complaint(:instruments, "saw,1") == `instruments: line 4: "saw" is listed twice`
  expect complaint(:procedures, "Hernia,1") == `procedures: line 3: "Hernia" is listed twice`
  expect complaint(:trays, " ,Saw,1") == "trays: line 4: the tray has no name"
  expect complaint(:trays, "\"a{each("\t", "\u{1b}")}b\",Saw,1")
    == "trays: line 4: the tray's name has a control character"
  expect complaint(:trays, "\"a{each("\n", "\r")}b\",Saw,1")
    == "trays: line 4: a cell has a line break; look for a stray quote"
}

test "a number that's out of range is refused" {
  expect complaint(:trays, "Major,Saw,{each("", "-1", "1.5", "65536", "9".repeat(30))}")
    == "trays: line 4: quantity must be a whole number from 0 to 65,535"
  expect complaint(:instruments, "Rod,4294967296")
    == "instruments: line 4: grams must be a whole number from 0 to 4,294,967,295"
  expect complaint(:trays, "Major,Saw,65530") == "none"
  expect complaint(:trays, "Major,Saw,65531") == `trays: "Major" has over 65,535 instruments`
  expect complaint(:needs, "Hernia,Saw,65533,yes") == `needs: "Hernia" has over 65,535 instruments`
}

test "an unclear emergency mark, a short or long row and a missing requirement list are refused" {
  expect complaint(:needs, "Hernia,Saw,1,2") == "needs: line 4: emergency must be yes, no or blank"
  expect complaint(:trays, each("Major,Saw", "Major,Saw,1,2"))
    == "trays: a row has a different number of cells than the header, on line 4"
  expect complaint(:procedures, "Hip,3") == `needs: "Hip" requires nothing`
}

test "a line break is blamed on the row where it begins, whatever else it has made wrong" {
  rows = each(
    "Major,\"\nMajor,Saw,\"\n",                          // too few cells
    "Major,Saw,\"\nMajor,Saw,1\n\"Hip, left\",Saw,1\n",  // text after the closing quote
    "Major,\"\nMajor,\",7\"\n",                          // a quote in an unquoted cell
    "Major,\"\nMajor,\",\"\n",                           // a third quote, which isn't closed
    "\"\n\",,\n",                                        // nothing but spaces
  )

  expect complaint(:trays, "\n" + rows)
    == "trays: line 5: a cell has a line break; look for a stray quote"
}

test "a quote that's never closed and a CR in an unquoted cell get the same advice" {
  expect complaint(:trays, "Major,Saw,\"\nMajor,Saw,1\n")
    == "trays: a quote isn't closed, on line 4; look for a stray quote"
  expect complaint(:trays, "Major,S\raw,1\n")
    == "trays: a CR isn't followed by an LF, on line 4 (a line has to end in LF or CRLF); "
      + "look for a stray quote"
}

test "a misplaced quote that takes in no line break is explained by the CSV library" {
  expect complaint(:trays, "\n7\" tray,Saw,1\n")
    .starts_with("trays: an unquoted cell contains a quote, on line 5 (put the whole cell")
}

test "a damaged sheet is read or refused, and never crashes" (at: u8, byte: u8) {
  var needs = sample().needs.into_bytes()
  needs[Int(at) % needs.size] = byte
  _ = read_hospital(RequiredSheets { ..sample(), needs: needs.utf8_lossy() }) catch _ { return }
}

fn with_makes(rows: Str) -> RequiredSheets {
  RequiredSheets {
    ..sample(),
    instruments: "instrument,grams,same_as\nClamp,40,\nSaw,900,\n" + rows,
  }
}

fn make_complaint(rows: Str) -> Text {
  _ = read_hospital(with_makes(rows)) catch Mistake { sheet: :instruments, message } {
    return message
  }

  "none"
}

test "makes may name an instrument before or after them, whatever the case and spacing" {
  instruments = " Same_As,instrument,grams\n CLAMP ,Pean,45\n,,\n\u{a0},Saw,900\n,Clamp,40\n"
    + "clamp,Crile,35\n"
  expect read_hospital(RequiredSheets { ..sample(), instruments }).instruments == [
    Instrument { name: "Pean", grams: 45, same_as: 2 },
    Instrument { name: "Saw", grams: 900 },
    Instrument { name: "Clamp", grams: 40 },
    Instrument { name: "Crile", grams: 35, same_as: 2 },
  ]
}

test "a same_as column that's all blank changes nothing" {
  expect read_hospital(with_makes("")) == read_hospital(sample())
}

test "a same_as has to name an instrument in its own right, even if nothing uses its row" {
  expect make_complaint("Pean,40,Clamp\n") == "none"
  expect make_complaint("Pean,40,Clmap\n") == `line 4: "Clmap" isn't in instruments.csv`
  expect make_complaint("Pean,40,pean\n") == `line 4: same_as names "pean", which has a same_as too`
  expect make_complaint("Pean,40,Clamp\n\n,,\nCrile,40,Pean\n")
    == `line 7: same_as names "Pean", which has a same_as too`
}

test "the first wrong same_as is blamed, whatever is wrong with the row that it names" {
  expect make_complaint("Crile,40,Pean\nPean,40,{each("Clamp", "Crile", "Pean", "Clmap")}\nA,1,B\n")
    == `line 4: same_as names "Pean", which has a same_as too`
  expect make_complaint("A,1,B\nPean,40,Pean\n") == `line 4: "B" isn't in instruments.csv`
}

test "a make's other cells are checked as any instrument's are" {
  expect make_complaint("Pean,,Clamp\n").starts_with("line 4: grams must be a whole number")
  expect make_complaint("saw,40,Clamp\n") == `line 4: "saw" is listed twice`
  expect make_complaint(",,Clamp\n") == "line 4: the instrument has no name"
}

fn ward() -> Hospital {
  var sheets = sample()
  sheets.trays += "\u{c9}paule,Saw,2\nUnpacked,Saw,0\n"
  sheets.procedures += "Hip,3\n"
  sheets.needs += "Hip,Saw,1,\n"
  read_hospital(sheets)
}

fn card_complaint(rows: Str) -> Text {
  _ = read_cards("procedure,tray\n" + rows, ward()) catch Mistake { sheet: :cards, message } {
    return message
  }

  "none"
}

test "cards are read whatever their case, spacing and order, and a blank tray is no tray" {
  text =
    "\u{feff}Tray,Note, Procedure\r\n\u{e9}paule,,HIP\r\n,,\r\n\u{a0},x,hernia\r\n major ,,Hip\r\n"
  expect read_cards(text, ward()) == [[], [1, 0]]
}

test "a card can't name what doesn't exist, or have a row twice" {
  expect card_complaint("Hip,Major\nHernia,Major\n") == "none"
  expect card_complaint("Hip,Major\nKnee,Major\n") == `line 3: "Knee" isn't in procedures.csv`
  expect card_complaint("Hip,Majr\n") == `line 2: "Majr" isn't in trays.csv`
  expect card_complaint("Hip,Unpacked\n") == `line 2: "Unpacked" isn't in trays.csv`
  expect card_complaint(",Major\n") == "line 2: the procedure has no name"
  expect card_complaint(each("Hip,Major\nHernia,\nHIP, major\n", "Hip,\nHernia,\nhip, \n"))
    == "line 4: this row repeats line 2"
}

test "a blank tray is refused on a card with another row, before it or after it" {
  expect card_complaint(each("Hip,\nHernia,\nHip,Major\n", "Hip,Major\nHernia,\nHip,\n"))
    == `line 4: "Hip" has both a blank tray and another row, here and on line 2`
}

test "a procedure with no card is refused by name, even if nobody has one" {
  expect card_complaint("Hernia,Major\n").starts_with(`"Hip" has no row`)
  expect card_complaint("").starts_with(`"Hernia" has no row`)
}

test "cards are refused for what the other files are" {
  expect card_complaint("Hip,\"\nHernia,\"\n")
    == "line 2: a cell has a line break; look for a stray quote"
  expect card_complaint("Hip\n")
    == "a row has a different number of cells than the header, on line 2"
  expect read_cards("procedure\nHip\nHernia\n", ward()) fails Mistake {
    sheet: :cards,
    message: "there's no column named tray",
  }
}

fn carded_ward() -> Hospital { Hospital { ..ward(), cards: [[0], []] } }

fn lock_complaint(hospital: Hospital, rows: Str) -> Text {
  _ = read_locked("kind,name\n" + rows, hospital) catch Mistake { sheet: :locked, message } {
    return message
  }

  "none"
}

test "locks are read whatever their case and spacing, and may repeat" {
  text = "Name,KIND\n\u{e9}paule, Tray\n,\nhip ,PROCEDURE\n\u{c9}paule,tray\n"
  expect read_locked(text, carded_ward()) == [:tray(1), :procedure(1), :tray(1)]
}

test "a lock has to name a tray or a procedure, of the kind that it says" {
  expect lock_complaint(carded_ward(), "tray,Major\n{each("set", "", "trays")},Major\n")
    == "line 3: kind must be tray or procedure"
  expect lock_complaint(carded_ward(), "tray,Hip\n") == `line 2: "Hip" isn't in trays.csv`
  expect lock_complaint(carded_ward(), "procedure,Major\n")
    == `line 2: "Major" isn't in procedures.csv`
  expect lock_complaint(carded_ward(), "Tray,\n") == "line 2: the tray has no name"
}

test "without cards, a tray can be locked and a procedure can't" {
  expect lock_complaint(ward(), "tray,Major\nprocedure,Hip\n")
    == "line 3: a procedure can't be locked without cards.csv"
}
