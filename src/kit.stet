// Quantity vectors. A hospital has thousands of instruments and a tray has a few dozen, so a vector
// lists only the instruments that it has.

part proofs/kit

// A position in the hospital's list of instruments.
pub type InstrumentId = u32

// A whole kit's count fits in 16 bits, so that one vector lane can add up any part of it.
pub type Pieces = u16
pub const max_pieces = 65_535

pub data Line { instrument: InstrumentId, quantity: Pieces }

pub spec fn count_in(lines: [Line], instrument: Int) -> Int {
  lines.sum(line => if line.instrument == instrument { Int(line.quantity) } else { 0 })
}

pub spec fn pieces_in(lines: [Line]) -> Int { lines.sum(line => Int(line.quantity)) }

// Each instrument has at most one line, in order of id, and no quantity is 0.
pub spec fn is_tidy(lines: [Line]) -> Bool {
  (every line in lines { line.quantity > 0 }) and every later in 0..lines.size {
    every at in 0..later { lines[at].instrument < lines[later].instrument }
  }
}

// What a tray holds, or what a procedure requires.
pub type Kit { pub readonly lines: List<Line>, pub readonly pieces: Pieces }
  claim @pieces == pieces_in(@lines)
  claim is_tidy(@lines)

pub fn Kit.empty() -> Kit { Kit { lines: [], pieces: 0 } }

// An empty kit that can be borrowed.
pub const nothing = Kit.empty()

// Adds up lines that are in any order. Returns none if they come to more than max_pieces.
pub fn Kit.of(lines: [Line]) -> Kit? {
  claim (result is none) == (pieces_in(lines) > max_pieces)
  claim if result is some(kit) { kit.pieces == pieces_in(lines) }
  claim if result is some(kit) {
    every instrument: InstrumentId {
      count_in(kit.lines, instrument) == count_in(lines, instrument)
    }
  }

  total = try Pieces.of(lines.sum(line => Int(line.quantity)))
  if is_in_order(lines) { return Kit { lines, pieces: total } }

  var merged = List<Line>()
  sorted = lines.sorted_by(line => line.instrument)
  for at, line in sorted {
    invariant is_tidy(merged) and pieces_in(merged) == pieces_in(sorted[..at])
    invariant every done in merged { at > 0 and done.instrument <= sorted[at - 1].instrument }
    invariant every instrument: InstrumentId {
      count_in(merged, instrument) == count_in(sorted[..at], instrument)
    }

    if line.quantity == 0 { continue }
    if edit merged.last() is some(last) and last.instrument == line.instrument {
      last.quantity += line.quantity
    } else {
      merged.push(line)
    }
  }

  Kit { lines: merged, pieces: total }
}

pub spec fn count_as(lines: [Line], new_ids: [InstrumentId], instrument: Int) -> Int {
  lines.sum(line => if new_ids.get(line.instrument) == instrument { Int(line.quantity) } else { 0 })
}

// Counts each instrument as another. `new_ids` is by instrument, and several may have the same one.
pub fn Kit.renumbered(self, new_ids: [InstrumentId]) -> Kit {
  claim every instrument: InstrumentId {
    count_in(result.lines, instrument) == count_as(@lines, new_ids, instrument)
  }

  lines = @lines.map(line => Line { ..line, instrument: new_ids[line.instrument] })
  Kit.of(lines) else panic("there are as many pieces as before")
}

// Whether the lines are already as a kit keeps them.
fn is_in_order(lines: [Line]) -> Bool {
  claim if result { is_tidy(lines) }

  var least = 0
  for line in lines {
    if line.instrument < least or line.quantity == 0 { return false }
    least = Int(line.instrument) + 1
  }

  true
}

// Passes `visit` the sum of two lists that are in order of instrument. No kit can take more than
// max_pieces of anything, so a larger quantity is given as that.
pub inline fn merge_lines(a: [Line], b: [Line], visit: fn(Line)) {
  var i: Size = 0, j: Size = 0
  while i < a.size and j < b.size {
    instrument = min(a[i].instrument, b[j].instrument)
    (in_a, in_b) = (Int(a[i].instrument == instrument), Int(b[j].instrument == instrument))
    quantity = Pieces(min(in_a * a[i].quantity + in_b * b[j].quantity, max_pieces))
    visit(Line { instrument, quantity })
    i += in_a
    j += in_b
  }

  for line in if i < a.size { a[i..] } else { b[j..] } { visit(line) }
}

pub fn Kit.is_empty(self) -> Bool { @pieces == 0 }

pub fn Kit.quantity_of(self, instrument: InstrumentId) -> Pieces {
  claim result == count_in(@lines, instrument)

  at = @lines.partition_point(line => line.instrument < instrument)
  if @lines.get(at) is some(line) and line.instrument == instrument { line.quantity } else { 0 }
}

// How many of these pieces the other kit has too.
pub fn Kit.overlap(self, other: Kit) -> Int {
  claim result
    == @lines.sum(line => min(Int(line.quantity), count_in(other.lines, line.instrument)))

  @lines.sum(line => Int(min(line.quantity, other.quantity_of(line.instrument))))
}

pub fn Kit.shares_any(self, other: Kit) -> Bool {
  claim result == any instrument: InstrumentId {
    count_in(@lines, instrument) > 0 and count_in(other.lines, instrument) > 0
  }

  @lines.any(line => other.quantity_of(line.instrument) > 0)
}

// The pieces that the other kit doesn't have.
pub fn Kit.without(self, other: Kit) -> Kit {
  claim every instrument: InstrumentId {
    count_in(result.lines, instrument)
      == max(0, count_in(@lines, instrument) - count_in(other.lines, instrument))
  }

  var lines = List<Line>()
  for at, line in @lines {
    invariant every instrument: InstrumentId {
      count_in(lines, instrument)
        == max(0, count_in(@lines[..at], instrument) - count_in(other.lines, instrument))
    }

    proof count_of_absent(@lines[..at], line.instrument)
    lines.push(Line {
      ..line,
      quantity: line.quantity.saturating_sub(other.quantity_of(line.instrument)),
    })
  }

  Kit.of(lines) else panic("there are no more pieces than before")
}

pub proof fn count_of_absent(lines: [Line], instrument: Int) {
  require every line in lines { line.instrument != instrument }
  claim count_in(lines, instrument) == 0
}

// An instrument's count is its own line's quantity.
pub proof fn count_of_line(lines: [Line], at: Int) {
  require is_tidy(lines), 0 <= at < lines.size
  claim count_in(lines, lines[at].instrument) == lines[at].quantity
}
