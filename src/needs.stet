// One procedure's needs, laid out for SIMD. Each of its instruments has a lane, so whatever is
// required, supplied or missing is a few vectors, however many instruments the hospital has.
import masks
import ./kit { InstrumentId, Kit, Line, Pieces, count_in, max_pieces }
import ./model { shortfall }

part proofs/needs

pub const lanes = 16
pub type Vector = [Pieces; lanes]

// The spare lanes at the end repeat the last instrument, and require none of it.
pub type Needs {
  pub readonly instruments: List<[InstrumentId; lanes]>,
  pub readonly required: List<Vector>,
  pub readonly pieces: Pieces,
}

pub spec fn Needs.lays_out(self, kit: Kit) -> Bool {
  size = kit.lines.size
  @pieces == kit.pieces
    and @instruments.size == @required.size == size.ceil_div(lanes)
    and every at in 0..@required.size {
      every k in 0..lanes {
        @instruments[at][k] == kit.lines[min(at * lanes + k, size - 1)].instrument
          and @required[at][k] == (kit.lines.get(at * lanes + k)?.quantity else 0)
      }
    }
}

// Each vector's instruments come after the last one's. That's true of all but renumbered needs.
pub spec fn Needs.is_in_order(self) -> Bool {
  @instruments.size == @required.size and every at in 0..@instruments.size {
    every k in 0..lanes {
      @instruments[at][k] <= @instruments[at][lanes - 1]
        and (at == 0 or @instruments[at - 1][lanes - 1] < @instruments[at][k])
    }
  }
}

// Each lane has how much of what's required there is among these lines.
pub spec fn Needs.is_supply(self, at: Int, lines: [Line], vector: Vector) -> Bool {
  0 <= at < @instruments.size == @required.size and every k in 0..lanes {
    vector[k] == min(count_in(lines, @instruments[at][k]), Int(@required[at][k]))
  }
}

// Each lane has how much of what's required there isn't on the table.
pub spec fn Needs.is_missing(self, at: Int, table: [Line], vector: Vector) -> Bool {
  0 <= at < @instruments.size == @required.size and every k in 0..lanes {
    vector[k] == max(0, @required[at][k] - count_in(table, @instruments[at][k]))
  }
}

pub spec fn sum_of(vector: Vector) -> Int { vector[..].sum() }

pub fn Needs.of(kit: Kit) -> Needs {
  claim result.lays_out(kit)

  size = kit.lines.size.ceil_div(lanes)
  last = kit.lines.last()?.instrument else 0
  var instruments = List.filled(size, [last; lanes])
  var required = List.filled(size, [Pieces(0); lanes])
  for at, line in kit.lines {
    invariant every nth in 0..size {
      every k in 0..lanes {
        if nth * lanes + k < at {
          instruments[nth][k] == kit.lines[nth * lanes + k].instrument
            and required[nth][k] == kit.lines[nth * lanes + k].quantity
        } else {
          instruments[nth][k] == last and required[nth][k] == 0
        }
      }
    }

    instruments[at / lanes][at % lanes] = line.instrument
    required[at / lanes][at % lanes] = line.quantity
  }

  Needs { instruments, required, pieces: kit.pieces }
}

// Returns these needs without the given quantities.
pub fn Needs.less(self, quantities: [Vector]) -> Needs {
  required = List.filled_by(@size(), at => minus(@required[at], quantities[at]))
  pieces = @pieces - Pieces(quantities.sum(vector => Int(total(vector))))
  Needs { instruments: @instruments, required, pieces }
}

// Returns these needs with the instruments that they require numbered from 0.
pub fn Needs.renumbered(self) -> Needs {
  var instruments = copy @instruments, next = u32(0)
  for at, required in @required {
    for k in 0..lanes {
      instruments[at][k] = next
      next += u32(required[k] > 0)
    }
  }

  Needs { instruments, required: @required, pieces: @pieces }
}

// The number of vectors that one quantity of each instrument takes.
pub inline fn Needs.size(self) -> Size { @required.size }

// Passes `visit` each vector's position, and how much of what's required there the tray has.
pub inline fn Needs.each_supplied(self, tray: Kit, visit: fn(Int, Vector)) {
  var next: Size = 0
  for at in 0..@instruments.size {
    invariant @has_read_before(at, tray, next)

    visit(at, @next_supply(at, tray, edit next))
  }
}

// The tray's first `count` lines are all for earlier vectors than this one.
spec fn Needs.has_read_before(self, at: Int, tray: Kit, count: Int) -> Bool {
  0 <= count <= tray.lines.size
    and 0 <= at <= @instruments.size
    and (count == 0
      or not @is_in_order()
      or (at > 0 and tray.lines[count - 1].instrument <= @instruments[at - 1][lanes - 1]))
}

// Reads the tray's lines from `next` on, as far as this vector's last instrument.
inline fn Needs.next_supply(self, at: Size, tray: Kit, edit next: Size) -> Vector {
  proved require @has_read_before(at, tray, next)
  claim @has_read_before(at + 1, tray, next)
  claim if @is_in_order() { @is_supply(at, tray.lines, result) }

  (lines, instruments) = (tray.lines[..], @instruments[at])
  var found = [u32(0); lanes]

  while next < lines.size and lines[next].instrument <= instruments[lanes - 1] {
    invariant if @is_in_order() {
      every k in 0..lanes {
        found[k] == count_in(lines[..next], instruments[k]) <= max_pieces
      }
    }

    (instrument, quantity) = (lines[next].instrument, u32(lines[next].quantity))
    for k in 0..lanes {
      found[k] = if instruments[k] == instrument { quantity } else { found[k] }
    }

    next += 1
  }

  proof if @is_in_order() {
    prove every k in 0..lanes { count_in(lines[next..], instruments[k]) == 0 }
  }

  required = @required[at]
  var supplied = [Pieces(0); lanes]
  for k in 0..lanes { supplied[k] = min(Pieces.wrap(found[k]), required[k]) }
  supplied
}

// Appends what the tray supplies.
pub simd fn Needs.add_supplied(self, tray: Kit, edit supplies: List<Vector>) {
  claim supplies.size == (old supplies).size + @instruments.size
  claim every at in 0..(old supplies).size { supplies[at] == (old supplies)[at] }
  claim if @is_in_order() {
    every at in 0..@instruments.size {
      @is_supply(at, tray.lines, supplies[(old supplies).size + at])
    }
  }

  @each_supplied(tray, (_, supplied) => supplies.push(supplied))
}

// Takes what the tray supplies off what's missing, and returns how many pieces are left.
pub simd fn Needs.subtract(self, tray: Kit, edit missing: [Vector]) -> Pieces {
  spec is_sound = @is_in_order() and missing.size == @required.size
  claim if is_sound {
    every at in 0..missing.size { @is_less(at, (old missing)[at], tray.lines, missing[at]) }
  }

  claim if is_sound and all_of(missing) <= max_pieces { result == all_of(missing) }

  var left = [Pieces(0); lanes]
  @each_supplied(tray, (at, supplied) => {
    invariant if is_sound and all_of(missing[..at]) <= max_pieces {
      sum_of(left) == all_of(missing[..at])
    }

    missing[at] = minus(missing[at], supplied)
    left = plus(left, missing[at])
  })

  total(left)
}

pub spec fn all_of(vectors: [Vector]) -> Int { vectors.sum(vector => sum_of(vector)) }

pub spec fn Needs.is_less(self, at: Int, before: Vector, lines: [Line], after: Vector) -> Bool {
  0 <= at < @instruments.size == @required.size and every k in 0..lanes {
    after[k] == max(0, before[k] - min(count_in(lines, @instruments[at][k]), Int(@required[at][k])))
  }
}

// Lists the quantities that aren't 0.
pub simd fn Needs.list(self, quantities: [Vector], edit lines: List<Line>) {
  lines.clear()
  for at, vector in quantities {
    instruments = @instruments[at]
    each_above_zero(vector, k => lines.push(Line {
      instrument: instruments[k],
      quantity: vector[k],
    }))
  }
}

pub inline fn each_above_zero(vector: Vector, visit: fn(Int)) {
  var rest = u64(masks.bitmask_x16(k => vector[k] > 0))
  while rest != 0 {
    visit(masks.first_set_bit(rest))
    rest = masks.clear_first_set_bit(rest)
  }
}

// Each lane stops at 0.
pub inline fn minus(a: Vector, b: Vector) -> Vector {
  claim every k in 0..lanes { result[k] == max(0, a[k] - b[k]) }

  var rest = [Pieces(0); lanes]
  for k in 0..lanes { rest[k] = a[k].saturating_sub(b[k]) }
  rest
}

// These two only add up parts of one kit, whose pieces fit in a lane, so they never wrap.
pub inline fn plus(a: Vector, b: Vector) -> Vector {
  claim if sum_of(a) + sum_of(b) <= max_pieces { sum_of(result) == sum_of(a) + sum_of(b) }

  var sum = [Pieces(0); lanes]
  for k in 0..lanes { sum[k] = a[k] +% b[k] }
  sum
}

pub inline fn total(vector: Vector) -> Pieces {
  claim if sum_of(vector) <= max_pieces { result == sum_of(vector) }

  var sum = Pieces(0)
  for k in 0..lanes { sum = sum +% vector[k] }
  sum
}
