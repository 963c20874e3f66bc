import ./samples { hospital_of }

test "a table is laid out as the library would, however wide its counts" {
  hospital = hospital_of([], [])
  plan = Plan.of(hospital, Policy {})
  report = Report { hospital, policy: Policy {}, plan }
  count: i128 = each(0, 9, 10, 99, 100, 999, 1000, 99_999, 100_000, 1 << 126)
  var text = ""
  rows = [
    Row { revised: count, today: 1, instrument: 0 },
    Row { revised: 2, today: count, instrument: 1 },
  ]
  report.add_table("  Pack", rows, edit text)
  expect text == format_table(
    [["  Pack", "Today", "Instrument"], [number(count), "1", "I0"], ["2", number(count), "I1"]],
    [:right, :right],
  )
}

test "paragraphs come out in order, across pieces and waves" {
  count = each(1, 32, 33, 1024, 1025)
  var written = List<u8>()
  write_paragraphs(count, (at, edit text) => text.add("{at}\n"), piece => written.extend(piece))
  expect written.utf8() == List.filled_by(count, at => "\n{at}\n").join("")
}
