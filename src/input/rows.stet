// Splits a CSV file into rows for the plain reader, and says on which line a mistake is.
import csv
import unicode
import ../sheet { Mistake, Sheet, column_name, has_line_break }

pub type Row { sheet: Sheet, columns: [Text], reader: read csv.Reader }

// A `csv.named_reader` would refuse a repeated heading, even of columns that aren't read.
pub fn each_row(sheet: Sheet, text: Str, visit: fn(Row) fails Mistake) {
  {
    var reader = csv.reader(text, ',')
    columns = if next_row(sheet, edit reader) { reader.row.map(column_name) } else { List<Text>() }
    wanted = sheet.columns + sheet.optional_columns
    if wanted.any(column => columns.count(other => other == column) > 1) {
      fail csv.ParseError { line: reader.line, kind: :duplicate_column }
    }

    if sheet.columns.first_where(column => not columns.has(column)) is some(missing) {
      fail Mistake { sheet, message: "there's no column named {missing}" }
    }

    while next_row(sheet, edit reader) {
      if reader.row.size != columns.size {
        fail csv.ParseError { line: reader.line, kind: :wrong_cell_count }
      }

      // A spreadsheet saves an empty row as a line of commas.
      if not reader.row.all(cell => cell.is_blank()) { visit(Row { sheet, columns, reader }) }
    }
  } catch csv.ParseError(error) {
    fail Mistake { sheet, message: "{error}" }
  }
}

fn next_row(sheet: Sheet, edit reader: csv.Reader) -> Bool {
  has_row = reader.next() catch error {
    // An error on a later line than the row's first means that a cell has run on to it.
    if error.line > reader.line { fail line_break(sheet, reader.line) }
    if error.kind is :unclosed_quote | :bare_cr {
      fail Mistake { sheet, message: "{error}; {stray_quote_advice}" }
    }

    fail error
  }

  if has_row and has_line_break(reader.row) { fail line_break(sheet, reader.line) }
  has_row
}

const stray_quote_advice = "look for a stray quote"

fn line_break(sheet: Sheet, line: Size) -> Mistake {
  Mistake { sheet, message: "line {line}: a cell has a line break; {stray_quote_advice}" }
}

pub fn Row.line_number(self) -> Size { @reader.line }

pub fn Row.mistake(self, message: Str) -> Mistake {
  Mistake { sheet: @sheet, message: "line {@line_number()}: {message}" }
}

// Only an optional column can be missing, and then it's blank.
pub fn Row.cell(self, column: Str) -> Str {
  if @columns.find(column) is some(at) { unicode.trim(@reader.row[at]) } else { "" }
}

pub fn Row.name(self, column: Str) -> Text { @name_in(column, column) }

// `noun` says what it's the name of.
pub fn Row.name_in(self, column: Str, noun: Str) -> Text {
  name = @cell(column)
  if name.is_empty() { fail @mistake("the {noun} has no name") }

  // A control character in a name could garble a packing list.
  if name.chars.any(char => char.is_unsafe_to_print() or char == '\t') {
    fail @mistake("the {noun}'s name has a control character")
  }

  name
}

pub fn Row.number(self, column: Str, most: Int) -> Int {
  if @cell(column).parse_digits(10) is some(number) and number <= most { return Int(number) }
  fail @mistake("{column} must be a whole number from 0 to {most.with_commas()}")
}
