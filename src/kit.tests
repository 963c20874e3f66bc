import ./plain/kits { subtract }

// With only a few instruments, generated lines often name the same one.
type SmallLine { instrument: u8 where it < 6, quantity: u8 where it < 9 }

fn lines_of(small: [SmallLine]) -> List<Line> {
  small.map(line => Line { instrument: line.instrument, quantity: line.quantity })
}

test "a kit adds up its lines, and keeps one for each instrument, in order" (small: [SmallLine]) {
  kit = Kit.of(lines_of(small)) else panic("the lines are small")
  for instrument in 0..7 {
    expected = small.filter(line => line.instrument == instrument).sum(line => Int(line.quantity))
    expect kit.quantity_of(u32(instrument)) == expected
  }

  expect kit.lines.all(line => line.quantity > 0)
  for at in 1..kit.lines.size {
    expect kit.lines[at - 1].instrument < kit.lines[at].instrument
  }
}

test "a kit holds up to 65,535 pieces" {
  most = Line { instrument: 0, quantity: 65_534 }
  expect Kit.of([most, Line { instrument: 0, quantity: 1 }])?.pieces == 65_535
  expect Kit.of([most, Line { instrument: 1, quantity: 2 }]) is none
}

test "subtracting takes off each quantity, and stops at nothing" (a: [SmallLine], b: [SmallLine]) {
  needs = Kit.of(lines_of(a)) else panic("the lines are small")
  tray = Kit.of(lines_of(b)) else panic("the lines are small")
  expected = needs.lines.map(line => {
    Line { ..line, quantity: line.quantity.saturating_sub(tray.quantity_of(line.instrument)) }
  })

  expect subtract(needs, tray) == Kit.of(expected)
}
