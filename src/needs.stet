// One procedure's needs, laid out for SIMD. Each of its instruments has a lane, so whatever is
// required, supplied or missing is a few vectors, however many instruments the hospital has.
import masks
import ./kit { InstrumentId, Kit, Line, Pieces }

pub const lanes = 16
pub type Vector = [Pieces; lanes]

// The spare lanes at the end repeat the last instrument, and require none of it.
pub type Needs {
  pub readonly instruments: List<[InstrumentId; lanes]>,
  pub readonly required: List<Vector>,
  pub readonly pieces: Pieces,
}

pub fn Needs.of(kit: Kit) -> Needs {
  size = kit.lines.size.ceil_div(lanes)
  last = kit.lines.last()?.instrument else 0
  var instruments = List.filled(size, [last; lanes])
  var required = List.filled(size, [Pieces(0); lanes])
  for at, line in kit.lines {
    instruments[at / lanes][at % lanes] = line.instrument
    required[at / lanes][at % lanes] = line.quantity
  }

  Needs { instruments, required, pieces: kit.pieces }
}

// Returns these needs without the given quantities.
pub fn Needs.less(self, quantities: [Vector]) -> Needs {
  required = List.filled_by(@size(), at => minus(@required[at], quantities[at]))
  pieces = @pieces - Pieces(quantities.sum(vector => Int(total(vector))))
  Needs { instruments: @instruments, required, pieces }
}

// Returns these needs with the instruments that they require numbered from 0.
pub fn Needs.renumbered(self) -> Needs {
  var instruments = copy @instruments, next = u32(0)
  for at, required in @required {
    for k in 0..lanes {
      instruments[at][k] = next
      next += u32(required[k] > 0)
    }
  }

  Needs { instruments, required: @required, pieces: @pieces }
}

// The number of vectors that one quantity of each instrument takes.
pub inline fn Needs.size(self) -> Size { @required.size }

// Passes `visit` each vector's position, and how much of what's required there the tray has.
pub inline fn Needs.each_supplied(self, tray: Kit, visit: fn(Size, Vector)) {
  lines = tray.lines[..]
  var next: Size = 0
  for at, instruments in @instruments {
    var found = [u32(0); lanes]
    while next < lines.size and lines[next].instrument <= instruments[lanes - 1] {
      (instrument, quantity) = (lines[next].instrument, u32(lines[next].quantity))
      for k in 0..lanes {
        found[k] = if instruments[k] == instrument { quantity } else { found[k] }
      }

      next += 1
    }

    required = @required[at]
    var supplied = [Pieces(0); lanes]
    for k in 0..lanes { supplied[k] = min(Pieces.wrap(found[k]), required[k]) }
    visit(at, supplied)
  }
}

// Appends what the tray supplies.
pub simd fn Needs.add_supplied(self, tray: Kit, edit supplies: List<Vector>) {
  @each_supplied(tray, (_, supplied) => supplies.push(supplied))
}

// Takes what the tray supplies off what's missing, and returns how many pieces are left.
pub simd fn Needs.subtract(self, tray: Kit, edit missing: [Vector]) -> Pieces {
  var left = [Pieces(0); lanes]
  @each_supplied(tray, (at, supplied) => {
    missing[at] = minus(missing[at], supplied)
    left = plus(left, missing[at])
  })

  total(left)
}

// Lists the quantities that aren't 0.
pub simd fn Needs.list(self, quantities: [Vector], edit lines: List<Line>) {
  lines.clear()
  for at, vector in quantities {
    instruments = @instruments[at]
    each_above_zero(vector, k => lines.push(Line {
      instrument: instruments[k],
      quantity: vector[k],
    }))
  }
}

pub inline fn each_above_zero(vector: Vector, visit: fn(Int)) {
  var rest = u64(masks.bitmask_x16(k => vector[k] > 0))
  while rest != 0 {
    visit(masks.first_set_bit(rest))
    rest = masks.clear_first_set_bit(rest)
  }
}

// Each lane stops at 0.
pub inline fn minus(a: Vector, b: Vector) -> Vector {
  var rest = [Pieces(0); lanes]
  for k in 0..lanes { rest[k] = a[k].saturating_sub(b[k]) }
  rest
}

// These two only add up parts of one kit, whose pieces fit in a lane, so they never wrap.
pub inline fn plus(a: Vector, b: Vector) -> Vector {
  var sum = [Pieces(0); lanes]
  for k in 0..lanes { sum[k] = a[k] +% b[k] }
  sum
}

pub inline fn total(vector: Vector) -> Pieces {
  var sum = Pieces(0)
  for k in 0..lanes { sum = sum +% vector[k] }
  sum
}
