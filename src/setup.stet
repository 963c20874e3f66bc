// What one procedure opens, and what each of those trays supplies to it.
import ./hospital { TrayId }
import ./kit { Kit, Pieces }
import ./needs { Needs, Vector, lanes, minus, plus, total }
import ./shelf { Shelf }

pub type Setup {
  pub readonly needs: Needs,
  pub readonly per_year: Int,
  pub readonly opened: List<TrayId> = [],    // in order of id
  pub readonly supplies: List<Vector> = [],  // a run of vectors for each opened tray
  pub readonly wrapped: Pieces = 0,
  pub readonly cost: Int = 0,  // of one case, in cents
}

pub fn Setup.of(
  take needs: Needs,
  per_year: Int,
  take opened: List<TrayId>,
  shelf: Shelf,
) -> Setup {
  var setup = Setup { needs, per_year }
  setup.open(opened, shelf)
  setup
}

pub simd fn Setup.open(edit self, take trays: List<TrayId>, shelf: Shelf) {
  @opened = trays
  @opened.sort()
  @supplies.clear()
  @supplies.reserve_exact(@opened.size * @needs.size())
  for tray in @opened { @needs.add_supplied(shelf.trays[tray], edit @supplies) }
  @price(shelf)
}

// Takes note that an opened tray has been repacked. Returns whether it now supplies anything else.
pub simd fn Setup.refresh(edit self, tray: TrayId, shelf: Shelf) -> Bool {
  run = @opened.find(tray) else panic("the tray is opened")
  edit supply = @supplies[run * @needs.size()..(run + 1) * @needs.size()]
  var differs = false
  @needs.each_supplied(shelf.trays[tray], (at, supplied) => {
    differs |= supplied != supply[at]
    supply[at] = supplied
  })

  @price(shelf)
  differs
}

inline fn Setup.price(edit self, shelf: Shelf) {
  @wrapped = @wrapped_without([])
  @cost = @tray_costs_without(shelf, []) + shelf.rates.wrapped_piece * @wrapped
}

// Returns one vector of what would be missing if some trays were left closed.
pub inline fn Setup.missing_without(self, at: Size, closed: [TrayId]) -> Vector {
  var missing = @needs.required[at]
  for run, tray in @opened {
    if not is_among(tray, closed) {
      missing = minus(missing, @supplies[run * @needs.size() + at])
    }
  }

  missing
}

// Returns the cost of a case if some trays were left closed, and what they supply were wrapped.
pub simd fn Setup.cost_without(self, shelf: Shelf, closed: [TrayId]) -> Int {
  @tray_costs_without(shelf, closed) + shelf.rates.wrapped_piece * @wrapped_without(closed)
}

inline fn Setup.wrapped_without(self, closed: [TrayId]) -> Pieces {
  var missing = [Pieces(0); lanes]
  for at in 0..@needs.size() { missing = plus(missing, @missing_without(at, closed)) }
  total(missing)
}

// Returns the cost of a case if some trays were left closed, and one with these contents opened.
pub simd fn Setup.cost_with(self, shelf: Shelf, closed: [TrayId], contents: Kit) -> Int {
  var missing = [u16(0); lanes]
  @needs.each_supplied(contents, (at, supplied) => {
    missing = plus(missing, minus(@missing_without(at, closed), supplied))
  })

  @tray_costs_without(shelf, closed)
    + shelf.rates.tray(contents.pieces)
    + shelf.rates.wrapped_piece * total(missing)
}

inline fn Setup.tray_costs_without(self, shelf: Shelf, closed: [TrayId]) -> Int {
  var cost = 0
  for tray in @opened { cost += Int(not is_among(tray, closed)) * shelf.cost(tray) }
  cost
}

// A change touches at most two trays.
inline fn is_among(tray: TrayId, few: [TrayId]) -> Bool {
  require few.size <= 2

  few.size > 0 and ((few[0] == tray) | (few[few.size - 1] == tray))
}
