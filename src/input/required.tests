import ./samples { complaint, sample }

test "emergency instruments are required on top of the routine ones" {
  hernia = read_hospital(sample()).procedures[0]
  expect hernia.per_year == 120
  expect hernia.needs.lines == [Line { instrument: 0, quantity: 3 }]
  expect hernia.emergency.lines == [Line { instrument: 0, quantity: 1 }]
}

test "a spreadsheet's export is read, whatever its case, spacing and order of columns" {
  trays =
    "\u{feff}Quantity, Tray\u{a0},Instrument,Note\r\n1,Major,saw,\r\n,,,\r\n 3 ,MAJOR, Clamp,x\r\n"
      + "1,major,clamp,\r\n0,Unpacked,Saw,\r\n"
  hospital = read_hospital(RequiredSheets { ..sample(), trays })
  expect hospital == read_hospital(sample())
  expect hospital.weight(hospital.trays[0].contents) == 1060
}

test "the emergency column may be left out, and no other" {
  needs = "procedure,instrument,quantity\nHernia,Saw,1\n"
  expect read_hospital(RequiredSheets { ..sample(), needs }).procedures[0].emergency.is_empty()
  expect read_hospital(RequiredSheets {
    ..sample(),
    trays: each("", "instrument,quantity\n"),
  }) fails Mistake { sheet: :trays, message: "there's no column named tray" }
}

test "a name that's unknown, repeated, blank or unprintable is refused" {
  expect complaint(sample(), :trays, "Major,Sow,1")
    == `trays: line 4: "Sow" isn't in instruments.csv`
  expect complaint(sample(), :needs, "Hernia,Sow,0,")
    == `needs: line 4: "Sow" isn't in instruments.csv`
  expect complaint(sample(), :needs, "Hip,Saw,1,") == `needs: line 4: "Hip" isn't in procedures.csv`
  expect complaint(sample(), :instruments, "saw,1") == `instruments: line 4: "saw" is listed twice`
  expect complaint(sample(), :procedures, "Hernia,1")
    == `procedures: line 3: "Hernia" is listed twice`
  expect complaint(sample(), :trays, " ,Saw,1") == "trays: line 4: the tray has no name"
  expect complaint(sample(), :trays, "\"a{each("\t", "\u{1b}")}b\",Saw,1")
    == "trays: line 4: the tray's name has a control character"
  expect complaint(sample(), :trays, "\"a{each("\n", "\r")}b\",Saw,1")
    == "trays: line 4: a cell has a line break; look for a stray quote"
}

test "a number that's out of range is refused" {
  expect complaint(sample(), :trays, "Major,Saw,{each("", "-1", "1.5", "65536", "9".repeat(30))}")
    == "trays: line 4: quantity must be a whole number from 0 to 65,535"
  expect complaint(sample(), :instruments, "Rod,4294967296")
    == "instruments: line 4: grams must be a whole number from 0 to 4,294,967,295"
  expect complaint(sample(), :trays, "Major,Saw,65530") == "none"
  expect complaint(sample(), :trays, "Major,Saw,65531")
    == `trays: "Major" has over 65,535 instruments`
  expect complaint(sample(), :needs, "Hernia,Saw,65533,yes")
    == `needs: "Hernia" has over 65,535 instruments`
}

test "an unclear emergency mark, a short or long row and a missing requirement list are refused" {
  expect complaint(sample(), :needs, "Hernia,Saw,1,2")
    == "needs: line 4: emergency must be yes, no or blank"
  expect complaint(sample(), :trays, each("Major,Saw", "Major,Saw,1,2"))
    == "trays: a row has a different number of cells than the header, on line 4"
  expect complaint(sample(), :procedures, "Hip,3") == `needs: "Hip" requires nothing`
}

fn with_same_as() -> RequiredSheets {
  RequiredSheets { ..sample(), instruments: "instrument,grams,same_as\nClamp,40,\nSaw,900,\n" }
}

test "makes may name an instrument before or after them, whatever the case and spacing" {
  instruments = " Same_As,instrument,grams\n CLAMP ,Pean,45\n,,\n\u{a0},Saw,900\n,Clamp,40\n"
    + "clamp,Crile,35\n"
  expect read_hospital(RequiredSheets { ..sample(), instruments }).instruments == [
    Instrument { name: "Pean", grams: 45, same_as: 2 },
    Instrument { name: "Saw", grams: 900 },
    Instrument { name: "Clamp", grams: 40 },
    Instrument { name: "Crile", grams: 35, same_as: 2 },
  ]
}

test "a same_as column that's all blank changes nothing" {
  expect read_hospital(with_same_as()) == read_hospital(sample())
}

test "a same_as has to name an instrument in its own right, even if nothing uses its row" {
  expect complaint(with_same_as(), :instruments, "Pean,40,Clamp\n") == "none"
  expect complaint(with_same_as(), :instruments, "Pean,40,Clmap\n")
    == `instruments: line 4: "Clmap" isn't in instruments.csv`
  expect complaint(with_same_as(), :instruments, "Pean,40,pean\n")
    == `instruments: line 4: same_as names "pean", which has a same_as too`
  expect complaint(with_same_as(), :instruments, "Pean,40,Clamp\n\n,,\nCrile,40,Pean\n")
    == `instruments: line 7: same_as names "Pean", which has a same_as too`
}

test "the first wrong same_as is blamed, whatever is wrong with the row that it names" {
  expect complaint(
    with_same_as(),
    :instruments,
    "Crile,40,Pean\nPean,40,{each("Clamp", "Crile", "Pean", "Clmap")}\nA,1,B\n",
  ) == `instruments: line 4: same_as names "Pean", which has a same_as too`
  expect complaint(with_same_as(), :instruments, "A,1,B\nPean,40,Pean\n")
    == `instruments: line 4: "B" isn't in instruments.csv`
}

test "a make's other cells are checked as any instrument's are" {
  expect complaint(with_same_as(), :instruments, "Pean,,Clamp\n")
    .starts_with("instruments: line 4: grams must be a whole number")
  expect complaint(with_same_as(), :instruments, "saw,40,Clamp\n")
    == `instruments: line 4: "saw" is listed twice`
  expect complaint(with_same_as(), :instruments, ",,Clamp\n")
    == "instruments: line 4: the instrument has no name"
}
