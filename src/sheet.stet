// The six CSV files, and what the plain and the quick reader both have to know of them.
import unicode

pub table Sheet | columns: List<Text>                     | optional_columns: List<Text> {
  instruments   | ["instrument", "grams"]                 | ["same_as"]
  trays         | ["tray", "instrument", "quantity"]      | []
  procedures    | ["procedure", "per_year"]               | []
  needs         | ["procedure", "instrument", "quantity"] | ["emergency"]
  cards         | ["procedure", "tray"]                   | []
  locked        | ["kind", "name"]                        | []
}

pub data Mistake { sheet: Sheet, message: Text }

pub fn Sheet.is_optional(self) -> Bool { self is :cards | :locked }
pub fn Sheet.file_name(self) -> Text { "{@name}.csv" }
pub fn Sheet.path_in(self, folder: Path) -> Path { "{folder}/{@file_name()}" }

// A heading matches whatever its case and the spaces around it.
pub fn column_name(heading: Str) -> Text { unicode.trim(heading).lower_ascii() }

// Two stray quotes, such as ditto marks, make one cell of all the rows between them. That can't be
// told from a note of several lines, so neither reader lets a cell have a line break.
pub fn has_line_break(cells: [Text]) -> Bool { cells.any(cell => cell.has('\n') or cell.has('\r')) }

// Trays aren't declared, so a ditto mark or a dash for "the same again" would make a new one.
// Modifier letters don't count, since some look just like ditto marks, and nor do invisible ones.
pub fn has_letter_or_digit(name: Str) -> Bool {
  name.chars.any(char => match unicode.category(char) {
    :uppercase_letter | :lowercase_letter | :titlecase_letter => true
    :other_letter => not unicode.is_default_ignorable(char)
    :decimal_number | :letter_number | :other_number => true
    else => false
  })
}
