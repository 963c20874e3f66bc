import random

fn quick_rows(header: Str, body: Str) -> List<List<Text>> {
  var rows = List<List<Text>>()
  Heading.of(header, ["b", "a"], ["c"])
    .each_row(body, cells => rows.push(cells[..3].map(each => Text(each))))
  rows
}

fn plain_rows(text: Str) -> List<List<Text>> {
  var reader = csv.named_reader(text, ','), rows = List<List<Text>>()
  while reader.next() {
    if reader.row.join("").bytes.any(byte => byte is '\n' | '\r') { fail Unusual {} }
    if reader.row.all(each => each.is_blank()) { continue }
    rows.push(["b", "a", "c"].map(name => Text(reader.get(name) else "")))
  }

  rows
}

test "rows are those that the library reads, unless it refuses them or a cell has a line break" (
  seed: Int,
) {
  var rng = random.new(seed), body = ""
  odd: List<Text> = ["\"", "\r", ",", "\n", "\"a,\"\"\""]
  usual: List<Text> = ["", " ", "\u{a0}", "x", "Clamp 12", "\u{e9}".repeat(14)]
  for _ in 0..rng.below(12) {
    cells = List.filled_by(3, _ => {
      if rng.chance(0.03) { copy odd[rng.below(5)] } else { copy usual[rng.below(6)] }
    })

    body += if rng.chance(0.1) { "" } else { cells.join(",") }
    body += if rng.chance(0.5) { "\n" } else { "\r\n" }
  }

  header = if rng.chance(0.5) { "a,b,c\n" } else { "b,note,a\r\n" }
  expected = plain_rows(header + body) catch _ {
    expect quick_rows(header, body) fails Unusual {}
    return
  }

  expect quick_rows(header, body) == expected
}

test "a CR is only let through before a line feed, wherever a block ends" {
  long = "x".repeat(each(58..66))
  expect quick_rows("a,b", "{long},y\r\n") == [["y", long, ""]]
  expect quick_rows("a,b", "{long},y\rz\n") fails Unusual {}
}

expect quick_rows("a,c", "") fails Unusual {}
expect quick_rows("a,b,A", "") fails Unusual {}
