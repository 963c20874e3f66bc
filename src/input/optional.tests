import ./required { RequiredSheets, read_hospital }
import ./samples { complaint, sample }

fn ward() -> RequiredSheets {
  var sheets = sample()
  sheets.trays += "\u{c9}paule,Saw,2\nUnpacked,Saw,0\n"
  sheets.procedures += "Hip,3\n"
  sheets.needs += "Hip,Saw,1,\n"
  sheets
}

test "cards are read whatever their case, spacing and order, and a blank tray is no tray" {
  text =
    "\u{feff}Tray,Note, Procedure\r\n\u{e9}paule,,HIP\r\n,,\r\n\u{a0},x,hernia\r\n major ,,Hip\r\n"
  expect read_cards(text, read_hospital(ward())) == [[], [1, 0]]
}

test "a card can't name what doesn't exist, or have a row twice" {
  expect complaint(ward(), :cards, "Hip,Major\nHernia,Major\n") == "none"
  expect complaint(ward(), :cards, "Hip,Major\nKnee,Major\n")
    == `cards: line 3: "Knee" isn't in procedures.csv`
  expect complaint(ward(), :cards, "Hip,Majr\n") == `cards: line 2: "Majr" isn't in trays.csv`
  expect complaint(ward(), :cards, "Hip,Unpacked\n")
    == `cards: line 2: "Unpacked" isn't in trays.csv`
  expect complaint(ward(), :cards, ",Major\n") == "cards: line 2: the procedure has no name"
  expect complaint(
    ward(),
    :cards,
    each("Hip,Major\nHernia,\nHIP, major\n", "Hip,\nHernia,\nhip, \n"),
  ) == "cards: line 4: this row repeats line 2"
}

test "a blank tray is refused on a card with another row, before it or after it" {
  expect complaint(ward(), :cards, each("Hip,\nHernia,\nHip,Major\n", "Hip,Major\nHernia,\nHip,\n"))
    == `cards: line 4: "Hip" has both a blank tray and another row, here and on line 2`
}

test "a procedure with no card is refused by name, even if nobody has one" {
  expect complaint(ward(), :cards, "Hernia,Major\n").starts_with(`cards: "Hip" has no row`)
  expect complaint(ward(), :cards, "").starts_with(`cards: "Hernia" has no row`)
}

test "cards are refused for what the other files are" {
  expect complaint(ward(), :cards, "Hip,\"\nHernia,\"\n")
    == "cards: line 2: a cell has a line break; look for a stray quote"
  expect complaint(ward(), :cards, "Hip\n")
    == "cards: a row has a different number of cells than the header, on line 2"
  expect read_cards("procedure\nHip\nHernia\n", read_hospital(ward())) fails Mistake {
    sheet: :cards,
    message: "there's no column named tray",
  }
}

const ward_cards: List<Card> = [[0], []]

test "locks are read whatever their case and spacing, and may repeat" {
  text = "Name,KIND\n\u{e9}paule, Tray\n,\nhip ,PROCEDURE\n\u{c9}paule,tray\n"
  expect read_locked(text, Hospital { ..read_hospital(ward()), cards: ward_cards })
    == [:tray(1), :procedure(1), :tray(1)]
}

test "a lock has to name a tray or a procedure, of the kind that it says" {
  expect complaint(ward(), :locked, "tray,Major\n{each("set", "", "trays")},Major\n", ward_cards)
    == "locked: line 3: kind must be tray or procedure"
  expect complaint(ward(), :locked, "tray,Hip\n", ward_cards)
    == `locked: line 2: "Hip" isn't in trays.csv`
  expect complaint(ward(), :locked, "procedure,Major\n", ward_cards)
    == `locked: line 2: "Major" isn't in procedures.csv`
  expect complaint(ward(), :locked, "Tray,\n", ward_cards) == "locked: line 2: the tray has no name"
}

test "without cards, a tray can be locked and a procedure can't" {
  expect complaint(ward(), :locked, "tray,Major\nprocedure,Hip\n")
    == "locked: line 3: a procedure can't be locked without cards.csv"
}
