// What a search has shown about trays that it didn't see. A new tray can only lead to a cheaper
// choice if it costs less than the needed pieces on it, each priced at its instrument's threshold.
import ./kit { Kit }
import ./needs { Needs, Vector, lanes }

// Far more than the few F32 operations on a threshold can be off by.
const margin = 1.001

// In cents a piece, with a lane for each needed instrument, while a search is raising them.
pub type Thresholds { by_lane: List<[F32; lanes]> = [], is_endless: Bool = false }

pub fn Thresholds.new() -> Thresholds { Thresholds {} }

pub fn Thresholds.reset(edit self, needs: Needs) {
  @by_lane.clear()
  @by_lane.grow_to(needs.size(), [0.0; lanes])
  @is_endless = false
}

// A line of the search has ended, where trays that supply these pieces for less could have gone on.
pub simd fn Thresholds.raise(edit self, missing: [Vector], cents: F32) {
  for at, edit prices in @by_lane {
    quantities = missing[at]
    for k in 0..lanes {
      price = if quantities[k] > 0 { cents } else { 0.0 }
      prices[k] = if price > prices[k] { price } else { prices[k] }
    }
  }
}

// The search has run out of work, so it has shown nothing.
pub fn Thresholds.give_up(edit self) { @is_endless = true }

// Finished thresholds, in a byte each. They're rounded up to 255ths of the highest.
pub type Verdict { pub readonly highest: F32, shares: List<[u8; lanes]> = [] }

// No tray can be ruled out.
pub fn Verdict.open() -> Verdict { Verdict { highest: F32.infinity() } }

pub fn Thresholds.verdict(self) -> Verdict {
  if @is_endless { return Verdict.open() }
  var highest = F32(0)
  for prices in @by_lane {
    for price in prices {
      highest = if price > highest { price } else { highest }
    }
  }

  if highest == 0.0 { return Verdict { highest } }
  scale = 254.0 / highest
  var shares = List.filled(@by_lane.size, [u8(0); lanes])
  for at, prices in @by_lane {
    for k in 0..lanes {
      shares[at][k] = u8((prices[k] * scale).to_int_clamped(0, 254) + 1)
    }
  }

  Verdict { highest: highest * (255.0 / 254.0) * margin, shares }
}

// Only for a verdict whose highest threshold is above 0, and finite.
pub simd fn Verdict.is_undercut(self, needs: Needs, tray: Kit, cost: Int) -> Bool {
  // A kit has under 2^16 pieces and a share is under 2^8, so these never wrap.
  var sums = [u32(0); lanes], worth = u32(0)
  needs.each_supplied(tray, (at, supplied) => {
    shares = @shares[at]
    for k in 0..lanes { sums[k] = sums[k] +% u32(supplied[k]) *% u32(shares[k]) }
  })

  for k in 0..lanes { worth = worth +% sums[k] }
  F32(worth) * @highest / 255.0 > F32(cost)
}
