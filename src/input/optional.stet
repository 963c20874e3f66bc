// Reads cards.csv and locked.csv, whose names refer to a hospital that's been read already.
import ../hospital { Card, Hospital, Lock, TrayId }
import ../sheet { Mistake }
import ./register { Register }
import ./rows { each_row }

pub fn read_cards(text: Str, hospital: Hospital) -> List<Card> {
  (trays, procedures) = (Register.of_trays(hospital), Register.of_procedures(hospital))

  // By procedure: the line that each of its trays is on, with none for a blank tray.
  var cards = List.filled(hospital.procedures.size, Map<TrayId?, Size>())
  each_row(:cards, text, row => {
    edit card = cards[procedures.find(row)]
    tray: TrayId? = if row.cell("tray").is_empty() { none } else { trays.find(row) }
    if card.get(tray) is some(line) { fail row.mistake("this row repeats line {line}") }
    if (if tray is none { card.values().first() } else { card.get(none) }) is some(line) {
      name = row.cell("procedure")
      fail row.mistake("\"{name}\" has both a blank tray and another row, here and on line {line}")
    }

    card[tray] = row.line_number()
  })

  if cards.find_where(card => card.is_empty()) is some(id) {
    name = hospital.procedures[id].name
    fail Mistake {
      sheet: :cards,
      message: "\"{name}\" has no row; if it opens no tray, give it one with the tray blank",
    }
  }

  cards.map(card => card.filter_map((tray, _) => tray))
}

// The hospital has its cards already, if there are any.
pub fn read_locked(text: Str, hospital: Hospital) -> List<Lock> {
  (trays, procedures) = (Register.of_trays(hospital), Register.of_procedures(hospital))
  var locked = List<Lock>()
  each_row(:locked, text, row => {
    locked.push(match row.cell("kind").lower_ascii() {
      "tray" => :tray(trays.find_in("name", row))
      "procedure" if hospital.cards is not none => :procedure(procedures.find_in("name", row))
      "procedure" => fail row.mistake("a procedure can't be locked without cards.csv")
      else => fail row.mistake("kind must be tray or procedure")
    })
  })

  locked
}
