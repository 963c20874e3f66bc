// What one procedure opens, and what each of those trays supplies to it.
import ./hospital { DraftTrayId }
import ./kit { Kit, Line, Pieces, max_pieces }
import ./model { case_cost, laid_out, lines_on, opening_cost, shortfall, tray_cost }
import ./needs {
  Needs, Vector, laid_out_in_order, lanes, minus, missing_adds_up, plus, shortfall_in, sum_of,
  total,
}
import ./policy { Rates }
import ./shelf { Shelf }

part proofs/setup

pub type Setup {
  pub readonly kit: ProofOnly<Kit>,  // what it requires
  pub readonly needs: Needs,
  pub readonly per_year: Int,
  pub readonly opened: List<DraftTrayId> = [],  // in order of id
  pub readonly supplies: List<Vector> = [],     // a run of vectors for each opened tray
  pub readonly wrapped: Pieces = 0,
  pub readonly cost: Int = 0,  // of one case, in cents
}
  claim @needs.lays_out(@kit)

// All that it has worked out is right, if these are the trays.
pub spec fn Setup.is_fresh(self, rates: Rates, trays: [Kit]) -> Bool {
  opaque
  @is_supplied_by(trays)
    and @wrapped == shortfall(@kit.lines, laid_out(trays, @opened))
    and @cost == case_cost(rates, @kit, trays, @opened)
}

pub spec fn Setup.is_supplied_by(self, trays: [Kit]) -> Bool {
  @supplies.size == @opened.size * @needs.size() and every run, tray in @opened {
    tray < trays.size and is_run(@needs, @supplies, run, trays[tray].lines)
  }
}

pub spec fn Setup.is_supplied_but_for(self, repacked: DraftTrayId, trays: [Kit]) -> Bool {
  @supplies.size == @opened.size * @needs.size() and every run, tray in @opened {
    tray < trays.size and (tray == repacked or is_run(@needs, @supplies, run, trays[tray].lines))
  }
}

pub spec fn is_run(needs: Needs, supplies: [Vector], run: Int, lines: [Line]) -> Bool {
  size = needs.required.size
  0 <= run * size
    and run * size + size <= supplies.size
    and every at in 0..size { needs.is_supply(at, lines, supplies[run * size + at]) }
}

pub spec fn left_open(opened: [DraftTrayId], closed: [DraftTrayId]) -> [DraftTrayId] {
  opened.filter(tray => not closed.has(tray))
}

pub fn Setup.of(kit: Kit, per_year: Int, take opened: List<DraftTrayId>, shelf: Shelf) -> Setup {
  claim result.kit == kit and result.per_year == per_year
  claim is_permutation(result.opened, old opened) and result.is_fresh(shelf.rates, shelf.trays)

  var setup = Setup { kit: proof_only(kit), needs: Needs.of(kit), per_year }
  setup.open(opened, shelf)
  setup
}

pub simd fn Setup.open(edit self, take trays: List<DraftTrayId>, shelf: Shelf) {
  claim is_permutation(@opened, old trays) and @is_fresh(shelf.rates, shelf.trays)

  @opened = trays
  @opened.sort()
  @supplies.clear()
  @supplies.reserve_exact(@opened.size * @needs.size())
  proof laid_out_in_order(@needs, @kit)
  for run, tray in @opened {
    invariant @supplies.size == run * @needs.size()

    @needs.add_supplied(shelf.trays[tray], edit @supplies)
  }

  @price(shelf)
}

// Takes note that an opened tray has been repacked. Returns whether it now supplies anything else.
pub simd fn Setup.refresh(edit self, tray: DraftTrayId, shelf: Shelf) -> Bool {
  spec was_right =
    (old @opened).all_distinct(each => each) and (old self).is_supplied_but_for(tray, shelf.trays)
  claim if was_right { @is_fresh(shelf.rates, shelf.trays) }

  run = @opened.find(tray) else panic("the tray is opened")
  start = run * @needs.size()
  var differs = false
  @needs.each_supplied(shelf.trays[tray], (at, supplied) => {
    invariant every nth in 0..at {
      @needs.is_supply(nth, shelf.trays[tray].lines, @supplies[start + nth])
    }

    differs |= supplied != @supplies[start + at]
    @supplies[start + at] = supplied
  })

  @price(shelf)
  differs
}

inline fn Setup.price(edit self, shelf: Shelf) {
  claim if @is_supplied_by(shelf.trays) { @is_fresh(shelf.rates, shelf.trays) }

  prove left_open(@opened, []) == @opened
  wrapped = @wrapped_without(shelf, [])
  @cost = @tray_costs_without(shelf, []) + shelf.rates.wrapped_piece * wrapped
  @wrapped = wrapped
}

// Returns one vector of what would be missing if some trays were left closed.
pub inline fn Setup.missing_without(self, at: Size, closed: [DraftTrayId]) -> Vector {
  claim every trays: List<Kit> {
    if @is_supplied_by(trays) {
      @needs.is_missing(at, laid_out(trays, left_open(@opened, closed)), result)
    }
  }

  var missing = @needs.required[at]
  for run, tray in @opened {
    invariant every trays: List<Kit> {
      if @is_supplied_by(trays) {
        @needs.is_missing(at, laid_out(trays, left_open(@opened[..run], closed)), missing)
      }
    }

    if not is_among(tray, closed) {
      spec before = missing
      missing = minus(missing, @supplies[run * @needs.size() + at])
      prove every trays: List<Kit> {
        if @is_supplied_by(trays) {
          @needs.is_missing(
            at,
            laid_out(trays, left_open(@opened[..run], closed) + [tray]),
            missing,
          )
        }
      } by {
        one_more_tray(
          @needs,
          at,
          trays,
          left_open(@opened[..run], closed),
          tray,
          before,
          @supplies[run * @needs.size() + at],
          missing,
        )
      }
    }
  }

  missing
}

// Returns the cost of a case if some trays were left closed, and what they supply were wrapped.
pub simd fn Setup.cost_without(self, shelf: Shelf, closed: [DraftTrayId]) -> Int {
  @tray_costs_without(shelf, closed) + shelf.rates.wrapped_piece * @wrapped_without(shelf, closed)
}

inline fn Setup.wrapped_without(self, shelf: Shelf, closed: [DraftTrayId]) -> Pieces {
  spec table = laid_out(shelf.trays, left_open(@opened, closed))
  claim if @is_supplied_by(shelf.trays) { result == shortfall(@kit.lines, table) <= max_pieces }

  var missing = [Pieces(0); lanes]
  for at in 0..@needs.size() {
    invariant if @is_supplied_by(shelf.trays) {
      sum_of(missing) == shortfall_in(@kit, at, table) <= max_pieces
    }

    more = @missing_without(at, closed)
    proof if @is_supplied_by(shelf.trays) { missing_adds_up(@needs, @kit, at, table, more) }
    missing = plus(missing, more)
  }

  total(missing)
}

// Returns the cost of a case if some trays were left closed, and one with these contents opened.
pub simd fn Setup.cost_with(self, shelf: Shelf, closed: [DraftTrayId], contents: Kit) -> Int {
  spec others = left_open(@opened, closed)
  spec table = laid_out(shelf.trays, others) + contents.lines
  claim if @is_supplied_by(shelf.trays) {
    result
      == opening_cost(shelf.rates, shelf.trays, others)
        + tray_cost(shelf.rates, contents.lines)
        + shelf.rates.wrapped_piece * shortfall(@kit.lines, table)
  }

  proof laid_out_in_order(@needs, @kit)
  var missing = [u16(0); lanes]
  @needs.each_supplied(contents, (at, supplied) => {
    invariant if @is_supplied_by(shelf.trays) {
      sum_of(missing) == shortfall_in(@kit, at, table) <= max_pieces
    }

    more = minus(@missing_without(at, closed), supplied)
    proof if @is_supplied_by(shelf.trays) { missing_adds_up(@needs, @kit, at, table, more) }
    missing = plus(missing, more)
  })

  @tray_costs_without(shelf, closed)
    + shelf.rates.tray(contents.pieces)
    + shelf.rates.wrapped_piece * total(missing)
}

inline fn Setup.tray_costs_without(self, shelf: Shelf, closed: [DraftTrayId]) -> Int {
  claim if @is_supplied_by(shelf.trays) {
    result == opening_cost(shelf.rates, shelf.trays, left_open(@opened, closed))
  }

  var cost = 0
  for run, tray in @opened {
    invariant if @is_supplied_by(shelf.trays) {
      cost == opening_cost(shelf.rates, shelf.trays, left_open(@opened[..run], closed))
    }

    cost += Int(not is_among(tray, closed)) * shelf.cost(tray)
  }

  cost
}

// A change touches at most two trays.
inline fn is_among(tray: DraftTrayId, few: [DraftTrayId]) -> Bool {
  require few.size <= 2
  claim result == few.has(tray)

  few.size > 0 and ((few[0] == tray) | (few[few.size - 1] == tray))
}
