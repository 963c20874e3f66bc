// Drops the trays that a choice is no dearer without. One that was chosen early may have been made
// unnecessary by later ones.
import ./hospital { DraftTrayId }
import ./needs { Needs, Vector, lanes }
import ./shelf { Shelf }

// The trays to open, and the cost of one case in cents. Whatever they lack is wrapped separately.
pub data Choice { trays: List<DraftTrayId>, cost: Int }

// These lists are only scratch space.
pub type Sparer {
  pub readonly kept: List<DraftTrayId> = [],
  supplies: List<Vector> = [],
  received: List<[u64; lanes]> = [],  // A card may have any number of trays.
}

pub fn Sparer.new() -> Sparer { Sparer {} }

pub fn Sparer.without_spare_trays(
  edit self,
  shelf: Shelf,
  needs: Needs,
  opened: [DraftTrayId],
  wrapped_piece: Int,
) -> Choice {
  var supplies = @supplies.take()
  supplies.clear()
  for tray in opened { needs.add_supplied(shelf.trays[tray], edit supplies) }
  cost = @drop_spares(shelf, needs.required, opened, supplies, wrapped_piece)
  @supplies = supplies
  Choice { trays: @kept.sorted(), cost }
}

// Tries without each tray in turn. Returns the cost of a case, and leaves its trays in `kept`.
// `supplies` has a run of vectors for each tray, as long as `wanted`.
pub simd fn Sparer.drop_spares(
  edit self,
  shelf: Shelf,
  wanted: [Vector],
  opened: [DraftTrayId],
  supplies: [Vector],
  wrapped_piece: Int,
) -> Int {
  @kept.clear()
  @received.clear()
  var missing = 0
  for at, required in wanted {
    var received = [u64(0); lanes]
    for run in 0..opened.size {
      supplied = supplies[run * wanted.size + at]
      for k in 0..lanes { received[k] += supplied[k] }
    }

    @received.push(received)
    missing += shortfall(required, received)
  }

  var cost = 0
  for run, tray in opened {
    supply = supplies[run * wanted.size..(run + 1) * wanted.size]
    var missing_without = 0
    for at, required in wanted {
      missing_without += shortfall(required, without(@received[at], supply[at]))
    }

    if wrapped_piece * (missing_without - missing) <= shelf.cost(tray) {
      for at, supplied in supply { @received[at] = without(@received[at], supplied) }
      missing = missing_without
    } else {
      @kept.push(tray)
      cost += shelf.cost(tray)
    }
  }

  cost + wrapped_piece * missing
}

// What a tray supplied is part of what was received, so this never wraps.
inline fn without(received: [u64; lanes], supplied: Vector) -> [u64; lanes] {
  var rest = [u64(0); lanes]
  for k in 0..lanes { rest[k] = received[k] -% u64(supplied[k]) }
  rest
}

// Sixteen numbers of 16 bits can't wrap a u64.
inline fn shortfall(required: Vector, received: [u64; lanes]) -> Int {
  var sum = u64(0)
  for k in 0..lanes {
    sum = sum +% (max(u64(required[k]), received[k]) -% received[k])
  }

  Int(sum)
}
