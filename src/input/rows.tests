import random
import ./required { RequiredSheets, read_hospital }
import ./samples { complaint, sample, with_column }

test "two columns that aren't read may have the same heading" {
  trays = "tray,Description,instrument,Description,quantity\nMajor,a,Saw,b,1\nMajor,a,Clamp,c,4\n"
  expect read_hospital(RequiredSheets { ..sample(), trays }) == read_hospital(sample())
}

// The new column's cells are digits.
fn with_heading(edit rng: random.Rng, sheet: Str, heading: Str) -> Text {
  digits = List.filled_by(sheet.lines().size - 1, _ => "{rng.below(9)}")
  with_column(edit rng, sheet, [Text(heading)] + digits)
}

fn with_other_columns(edit rng: random.Rng, sheet: Str) -> Text {
  // Some of these are read in another sheet.
  headings: List<Text> = ["", " ", "Note", "note ", "grams", "tray", "per_year", "emergency"]
  others = headings.filter(heading => heading.is_blank() or not sheet.contains(heading))
  var text = Text(sheet)
  for _ in 0..rng.below(4) {
    text = with_heading(edit rng, text, others[rng.below(others.size)])
  }

  text
}

test "other columns change nothing, whatever they're called and wherever they are" (seed: Int) {
  var rng = random.new(seed)
  sheets = RequiredSheets {
    instruments: with_other_columns(edit rng, sample().instruments),
    trays: with_other_columns(edit rng, sample().trays),
    procedures: with_other_columns(edit rng, sample().procedures),
    needs: with_other_columns(edit rng, sample().needs),
  }

  expect read_hospital(sheets) == read_hospital(sample())
}

test "a column that's read is refused if it comes twice" (seed: Int) {
  var rng = random.new(seed)
  needs = with_heading(edit rng, sample().needs, each("quantity", " Procedure", "EMERGENCY"))
  expect read_hospital(RequiredSheets { ..sample(), needs }) fails Mistake {
    sheet: :needs,
    message: "two columns have the same name, on line 1",
  }
}

test "a line break is blamed on the row where it begins, whatever else it has made wrong" {
  rows = each(
    "Major,\"\nMajor,Saw,\"\n",                          // too few cells
    "Major,Saw,\"\nMajor,Saw,1\n\"Hip, left\",Saw,1\n",  // text after the closing quote
    "Major,\"\nMajor,\",7\"\n",                          // a quote in an unquoted cell
    "Major,\"\nMajor,\",\"\n",                           // a third quote, which isn't closed
    "\"\n\",,\n",                                        // nothing but spaces
  )

  expect complaint(sample(), :trays, "\n" + rows)
    == "trays: line 5: a cell has a line break; look for a stray quote"
}

test "a quote that's never closed and a CR in an unquoted cell get the same advice" {
  expect complaint(sample(), :trays, "Major,Saw,\"\nMajor,Saw,1\n")
    == "trays: a quote isn't closed, on line 4; look for a stray quote"
  expect complaint(sample(), :trays, "Major,S\raw,1\n")
    == "trays: a CR isn't followed by an LF, on line 4 (a line has to end in LF or CRLF); "
      + "look for a stray quote"
}

test "a misplaced quote that takes in no line break is explained by the CSV library" {
  expect complaint(sample(), :trays, "\n7\" tray,Saw,1\n")
    .starts_with("trays: an unquoted cell contains a quote, on line 5 (put the whole cell")
}

test "a damaged sheet is read or refused, and never crashes" (at: u8, byte: u8) {
  var needs = sample().needs.into_bytes()
  needs[Int(at) % needs.size] = byte
  _ = read_hospital(RequiredSheets { ..sample(), needs: needs.utf8_lossy() }) catch _ { return }
}
