// CSV text for the readers' tests.
import random
import ../hospital { Card, Hospital }
import ../sheet { Sheet }
import ./optional { read_cards, read_locked }
import ./required { RequiredSheets, read_hospital }

pub fn sample() -> RequiredSheets {
  RequiredSheets {
    instruments: "instrument,grams\nClamp,40\nSaw,900\n",
    trays: "tray,instrument,quantity\nMajor,Saw,1\nMajor,Clamp,4\n",
    procedures: "procedure,per_year\nHernia,120\n",
    needs: "procedure,instrument,quantity,emergency\nHernia,Clamp,2,\nHernia,Clamp,1,yes\n",
  }
}

// Adds rows to one of the required sheets, or gives them as an optional one, and returns what the
// plain reader says is wrong.
pub fn complaint(
  take sheets: RequiredSheets,
  sheet: Sheet,
  rows: Str,
  cards: List<Card>? = none,
) -> Text {
  match sheet {
    :instruments => sheets.instruments += rows
    :trays => sheets.trays += rows
    :procedures => sheets.procedures += rows
    :needs => sheets.needs += rows
    :cards | :locked => {}
  }

  {
    hospital = Hospital { ..read_hospital(sheets), cards }
    if sheet is :cards { _ = read_cards("procedure,tray\n" + rows, hospital) }
    if sheet is :locked { _ = read_locked("kind,name\n" + rows, hospital) }
  } catch mistake {
    return "{mistake.sheet.name}: {mistake.message}"
  }

  "none"
}

// Puts a column at some place in a file that has no comma in any cell. `column` has a cell for each
// line.
pub fn with_column(edit rng: random.Rng, file: Str, column: [Text]) -> Text {
  var text = ""
  at = rng.below(file.lines()[0].count(",") + 2)
  for nth, line in file.lines() {
    var cells = line.split(',').map(cell => Text(cell))
    cells.insert(at, column[nth])
    text += cells.join(",") + if file.has('\r') { "\r\n" } else { "\n" }
  }

  text
}
