// Reads a hospital from its folder. The first fault that's met stops the run, so the order of these
// reads decides which one is reported.
import io
import ./bulk/reader as quick
import ./hospital { Hospital }
import ./input/optional
import ./input/required { RequiredSheets }
import ./makes
import ./sheet { Sheet }

// Files whose names differ from an optional one's only in capitals.
pub data Misnamed { names: List<Text> }

pub fn read_hospital(folder: Path) -> Hospital {
  var hospital = read_required(folder)
  read_optional(folder, edit hospital)
  makes.combine(hospital)
}

// If the quick reader gives up, the plain one reads the files or says what's wrong with them.
fn read_required(folder: Path) -> Hospital {
  quick.read_hospital(folder) else required.read_hospital(RequiredSheets {
    instruments: read_sheet(folder, :instruments),
    trays: read_sheet(folder, :trays),
    procedures: read_sheet(folder, :procedures),
    needs: read_sheet(folder, :needs),
  })
}

fn read_optional(folder: Path, edit hospital: Hospital) {
  // It's no mistake for one to be missing, so these would be passed over without a word.
  misnamed = io.list_names(folder).filter(name => is_misnamed(name))
  if not misnamed.is_empty() { fail Misnamed { names: misnamed } }

  if read_if_there(folder, :cards) is some(text) {
    hospital.cards = optional.read_cards(text, hospital)
  }

  if read_if_there(folder, :locked) is some(text) {
    hospital.locked = optional.read_locked(text, hospital)
  }
}

fn is_misnamed(name: Str) -> Bool {
  Sheet.all.any(sheet => {
    sheet.is_optional() and name != sheet.file_name() and name.lower_ascii() == sheet.file_name()
  })
}

fn read_sheet(folder: Path, sheet: Sheet) -> Text { io.read_text(sheet.path_in(folder)) }

// It asks first, since reading a broken link fails just as reading a file that isn't there does.
fn read_if_there(folder: Path, sheet: Sheet) -> Text? {
  if io.exists(sheet.path_in(folder)) { read_sheet(folder, sheet) } else { none }
}
