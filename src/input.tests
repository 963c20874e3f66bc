import random
import ./sample_sheets { complaint, sample, with_column }

test "emergency instruments are required on top of the routine ones" {
  hernia = read_hospital(sample()).procedures[0]
  expect hernia.per_year == 120
  expect hernia.needs.lines == [Line { instrument: 0, quantity: 3 }]
  expect hernia.emergency.lines == [Line { instrument: 0, quantity: 1 }]
}

test "a spreadsheet's export is read, whatever its case, spacing and order of columns" {
  trays =
    "\u{feff}Quantity, Tray\u{a0},Instrument,Note\r\n1,Major,saw,\r\n,,,\r\n 3 ,MAJOR, Clamp,x\r\n"
      + "1,major,clamp,\r\n0,Unpacked,Saw,\r\n"
  hospital = read_hospital(RequiredSheets { ..sample(), trays })
  expect hospital == read_hospital(sample())
  expect hospital.weight(hospital.trays[0].contents) == 1060
}

test "the emergency column may be left out, and no other" {
  needs = "procedure,instrument,quantity\nHernia,Saw,1\n"
  expect read_hospital(RequiredSheets { ..sample(), needs }).procedures[0].emergency.is_empty()
  expect read_hospital(RequiredSheets {
    ..sample(),
    trays: each("", "instrument,quantity\n"),
  }) fails Mistake { sheet: :trays, message: "there's no column named tray" }
}

test "two columns that aren't read may have the same heading" {
  trays = "tray,Description,instrument,Description,quantity\nMajor,a,Saw,b,1\nMajor,a,Clamp,c,4\n"
  expect read_hospital(RequiredSheets { ..sample(), trays }) == read_hospital(sample())
}

// The new column's cells are digits.
fn with_heading(edit rng: random.Rng, sheet: Str, heading: Str) -> Text {
  digits = List.filled_by(sheet.lines().size - 1, _ => "{rng.below(9)}")
  with_column(edit rng, sheet, [Text(heading)] + digits)
}

fn with_other_columns(edit rng: random.Rng, sheet: Str) -> Text {
  // Some of these are read in another sheet.
  headings: List<Text> = ["", " ", "Note", "note ", "grams", "tray", "per_year", "emergency"]
  others = headings.filter(heading => heading.is_blank() or not sheet.contains(heading))
  var text = Text(sheet)
  for _ in 0..rng.below(4) {
    text = with_heading(edit rng, text, others[rng.below(others.size)])
  }

  text
}

test "other columns change nothing, whatever they're called and wherever they are" (seed: Int) {
  var rng = random.new(seed)
  sheets = RequiredSheets {
    instruments: with_other_columns(edit rng, sample().instruments),
    trays: with_other_columns(edit rng, sample().trays),
    procedures: with_other_columns(edit rng, sample().procedures),
    needs: with_other_columns(edit rng, sample().needs),
  }

  expect read_hospital(sheets) == read_hospital(sample())
}

test "a column that's read is refused if it comes twice" (seed: Int) {
  var rng = random.new(seed)
  needs = with_heading(edit rng, sample().needs, each("quantity", " Procedure", "EMERGENCY"))
  expect read_hospital(RequiredSheets { ..sample(), needs }) fails Mistake {
    sheet: :needs,
    message: "two columns have the same name, on line 1",
  }
}

test "a name that's unknown, repeated, blank or unprintable is refused" {
  expect complaint(sample(), :trays, "Major,Sow,1")
    == `trays: line 4: "Sow" isn't in instruments.csv`
  expect complaint(sample(), :needs, "Hernia,Sow,0,")
    == `needs: line 4: "Sow" isn't in instruments.csv`
  expect complaint(sample(), :needs, "Hip,Saw,1,") == `needs: line 4: "Hip" isn't in procedures.csv`
  expect complaint(sample(), :instruments, "saw,1") == `instruments: line 4: "saw" is listed twice`
  expect complaint(sample(), :procedures, "Hernia,1")
    == `procedures: line 3: "Hernia" is listed twice`
  expect complaint(sample(), :trays, " ,Saw,1") == "trays: line 4: the tray has no name"
  expect complaint(sample(), :trays, "\"a{each("\t", "\u{1b}")}b\",Saw,1")
    == "trays: line 4: the tray's name has a control character"
  expect complaint(sample(), :trays, "\"a{each("\n", "\r")}b\",Saw,1")
    == "trays: line 4: a cell has a line break; look for a stray quote"
}

test "a number that's out of range is refused" {
  expect complaint(sample(), :trays, "Major,Saw,{each("", "-1", "1.5", "65536", "9".repeat(30))}")
    == "trays: line 4: quantity must be a whole number from 0 to 65,535"
  expect complaint(sample(), :instruments, "Rod,4294967296")
    == "instruments: line 4: grams must be a whole number from 0 to 4,294,967,295"
  expect complaint(sample(), :trays, "Major,Saw,65530") == "none"
  expect complaint(sample(), :trays, "Major,Saw,65531")
    == `trays: "Major" has over 65,535 instruments`
  expect complaint(sample(), :needs, "Hernia,Saw,65533,yes")
    == `needs: "Hernia" has over 65,535 instruments`
}

test "an unclear emergency mark, a short or long row and a missing requirement list are refused" {
  expect complaint(sample(), :needs, "Hernia,Saw,1,2")
    == "needs: line 4: emergency must be yes, no or blank"
  expect complaint(sample(), :trays, each("Major,Saw", "Major,Saw,1,2"))
    == "trays: a row has a different number of cells than the header, on line 4"
  expect complaint(sample(), :procedures, "Hip,3") == `needs: "Hip" requires nothing`
}

test "a line break is blamed on the row where it begins, whatever else it has made wrong" {
  rows = each(
    "Major,\"\nMajor,Saw,\"\n",                          // too few cells
    "Major,Saw,\"\nMajor,Saw,1\n\"Hip, left\",Saw,1\n",  // text after the closing quote
    "Major,\"\nMajor,\",7\"\n",                          // a quote in an unquoted cell
    "Major,\"\nMajor,\",\"\n",                           // a third quote, which isn't closed
    "\"\n\",,\n",                                        // nothing but spaces
  )

  expect complaint(sample(), :trays, "\n" + rows)
    == "trays: line 5: a cell has a line break; look for a stray quote"
}

test "a quote that's never closed and a CR in an unquoted cell get the same advice" {
  expect complaint(sample(), :trays, "Major,Saw,\"\nMajor,Saw,1\n")
    == "trays: a quote isn't closed, on line 4; look for a stray quote"
  expect complaint(sample(), :trays, "Major,S\raw,1\n")
    == "trays: a CR isn't followed by an LF, on line 4 (a line has to end in LF or CRLF); "
      + "look for a stray quote"
}

test "a misplaced quote that takes in no line break is explained by the CSV library" {
  expect complaint(sample(), :trays, "\n7\" tray,Saw,1\n")
    .starts_with("trays: an unquoted cell contains a quote, on line 5 (put the whole cell")
}

test "a damaged sheet is read or refused, and never crashes" (at: u8, byte: u8) {
  var needs = sample().needs.into_bytes()
  needs[Int(at) % needs.size] = byte
  _ = read_hospital(RequiredSheets { ..sample(), needs: needs.utf8_lossy() }) catch _ { return }
}

fn with_same_as() -> RequiredSheets {
  RequiredSheets { ..sample(), instruments: "instrument,grams,same_as\nClamp,40,\nSaw,900,\n" }
}

test "makes may name an instrument before or after them, whatever the case and spacing" {
  instruments = " Same_As,instrument,grams\n CLAMP ,Pean,45\n,,\n\u{a0},Saw,900\n,Clamp,40\n"
    + "clamp,Crile,35\n"
  expect read_hospital(RequiredSheets { ..sample(), instruments }).instruments == [
    Instrument { name: "Pean", grams: 45, same_as: 2 },
    Instrument { name: "Saw", grams: 900 },
    Instrument { name: "Clamp", grams: 40 },
    Instrument { name: "Crile", grams: 35, same_as: 2 },
  ]
}

test "a same_as column that's all blank changes nothing" {
  expect read_hospital(with_same_as()) == read_hospital(sample())
}

test "a same_as has to name an instrument in its own right, even if nothing uses its row" {
  expect complaint(with_same_as(), :instruments, "Pean,40,Clamp\n") == "none"
  expect complaint(with_same_as(), :instruments, "Pean,40,Clmap\n")
    == `instruments: line 4: "Clmap" isn't in instruments.csv`
  expect complaint(with_same_as(), :instruments, "Pean,40,pean\n")
    == `instruments: line 4: same_as names "pean", which has a same_as too`
  expect complaint(with_same_as(), :instruments, "Pean,40,Clamp\n\n,,\nCrile,40,Pean\n")
    == `instruments: line 7: same_as names "Pean", which has a same_as too`
}

test "the first wrong same_as is blamed, whatever is wrong with the row that it names" {
  expect complaint(
    with_same_as(),
    :instruments,
    "Crile,40,Pean\nPean,40,{each("Clamp", "Crile", "Pean", "Clmap")}\nA,1,B\n",
  ) == `instruments: line 4: same_as names "Pean", which has a same_as too`
  expect complaint(with_same_as(), :instruments, "A,1,B\nPean,40,Pean\n")
    == `instruments: line 4: "B" isn't in instruments.csv`
}

test "a make's other cells are checked as any instrument's are" {
  expect complaint(with_same_as(), :instruments, "Pean,,Clamp\n")
    .starts_with("instruments: line 4: grams must be a whole number")
  expect complaint(with_same_as(), :instruments, "saw,40,Clamp\n")
    == `instruments: line 4: "saw" is listed twice`
  expect complaint(with_same_as(), :instruments, ",,Clamp\n")
    == "instruments: line 4: the instrument has no name"
}

fn ward() -> RequiredSheets {
  var sheets = sample()
  sheets.trays += "\u{c9}paule,Saw,2\nUnpacked,Saw,0\n"
  sheets.procedures += "Hip,3\n"
  sheets.needs += "Hip,Saw,1,\n"
  sheets
}

test "cards are read whatever their case, spacing and order, and a blank tray is no tray" {
  text =
    "\u{feff}Tray,Note, Procedure\r\n\u{e9}paule,,HIP\r\n,,\r\n\u{a0},x,hernia\r\n major ,,Hip\r\n"
  expect read_cards(text, read_hospital(ward())) == [[], [1, 0]]
}

test "a card can't name what doesn't exist, or have a row twice" {
  expect complaint(ward(), :cards, "Hip,Major\nHernia,Major\n") == "none"
  expect complaint(ward(), :cards, "Hip,Major\nKnee,Major\n")
    == `cards: line 3: "Knee" isn't in procedures.csv`
  expect complaint(ward(), :cards, "Hip,Majr\n") == `cards: line 2: "Majr" isn't in trays.csv`
  expect complaint(ward(), :cards, "Hip,Unpacked\n")
    == `cards: line 2: "Unpacked" isn't in trays.csv`
  expect complaint(ward(), :cards, ",Major\n") == "cards: line 2: the procedure has no name"
  expect complaint(
    ward(),
    :cards,
    each("Hip,Major\nHernia,\nHIP, major\n", "Hip,\nHernia,\nhip, \n"),
  ) == "cards: line 4: this row repeats line 2"
}

test "a blank tray is refused on a card with another row, before it or after it" {
  expect complaint(ward(), :cards, each("Hip,\nHernia,\nHip,Major\n", "Hip,Major\nHernia,\nHip,\n"))
    == `cards: line 4: "Hip" has both a blank tray and another row, here and on line 2`
}

test "a procedure with no card is refused by name, even if nobody has one" {
  expect complaint(ward(), :cards, "Hernia,Major\n").starts_with(`cards: "Hip" has no row`)
  expect complaint(ward(), :cards, "").starts_with(`cards: "Hernia" has no row`)
}

test "cards are refused for what the other files are" {
  expect complaint(ward(), :cards, "Hip,\"\nHernia,\"\n")
    == "cards: line 2: a cell has a line break; look for a stray quote"
  expect complaint(ward(), :cards, "Hip\n")
    == "cards: a row has a different number of cells than the header, on line 2"
  expect read_cards("procedure\nHip\nHernia\n", read_hospital(ward())) fails Mistake {
    sheet: :cards,
    message: "there's no column named tray",
  }
}

const ward_cards: List<Card> = [[0], []]

test "locks are read whatever their case and spacing, and may repeat" {
  text = "Name,KIND\n\u{e9}paule, Tray\n,\nhip ,PROCEDURE\n\u{c9}paule,tray\n"
  expect read_locked(text, Hospital { ..read_hospital(ward()), cards: ward_cards })
    == [:tray(1), :procedure(1), :tray(1)]
}

test "a lock has to name a tray or a procedure, of the kind that it says" {
  expect complaint(ward(), :locked, "tray,Major\n{each("set", "", "trays")},Major\n", ward_cards)
    == "locked: line 3: kind must be tray or procedure"
  expect complaint(ward(), :locked, "tray,Hip\n", ward_cards)
    == `locked: line 2: "Hip" isn't in trays.csv`
  expect complaint(ward(), :locked, "procedure,Major\n", ward_cards)
    == `locked: line 2: "Major" isn't in procedures.csv`
  expect complaint(ward(), :locked, "Tray,\n", ward_cards) == "locked: line 2: the tray has no name"
}

test "without cards, a tray can be locked and a procedure can't" {
  expect complaint(ward(), :locked, "tray,Major\nprocedure,Hip\n")
    == "locked: line 3: a procedure can't be locked without cards.csv"
}
