// The trays that are worth a look at one step of a search, in order of value, which is the missing
// pieces that a tray supplies for each cent that it costs.
//
// There may be thousands, and a step seldom looks past the first few. So they're sifted and counted
// by SIMD, and only put in order a band of values at a time.
import masks
import ./grid { BlockId, block_size }
import ./kit { Line, Pieces }
import ./rack { Rack }
import ./rough { products_within }

// Each band reaches down to this share of the best value that's left.
const band = 0.7

// Far more than a rough value, in an F32, can be off by.
const margin = 1.001

// A tray, what it costs to open, and how many missing pieces it would supply.
pub data Offer { column: Size, cost: Int, overlap: Pieces }

pub type Offers {
  pub readonly count: Size = 0,
  // The best so many, in order. Every other one's value is below `rest_below`.
  pub readonly ranked: List<Offer> = [],
  rest_below: F64 = 0.0,
  // By column, and 0 for one that isn't on offer. It's only kept up within `blocks`.
  overlaps: List<Pieces>,
  // Those that have an offer, each with roughly the best value in it that isn't ranked yet.
  pub readonly blocks: List<BlockId> = [],
  best_values: List<F32> = [],
}

// What a tray has to do to be on offer, besides supplying something.
pub data Terms { must_beat_wrapping: Bool, most_surplus: Pieces }

// It can be used with this rack or any narrower one.
pub fn Offers.new(rack: Rack) -> Offers {
  Offers { overlaps: List.filled(rack.grid.width(), Pieces(0)) }
}

pub fn Offers.clear(edit self) {
  @count = 0
  @ranked.clear()
  @blocks.clear()
  @best_values.clear()
}

// Looks through the whole rack.
pub fn Offers.gather(edit self, rack: Rack, missing: [Line], barred: [Size], terms: Terms) {
  rack.grid.compare(missing, rack.grid.blocks, edit @overlaps[..rack.grid.width()])
  for column in barred { @overlaps[column] = 0 }
  @sift(rack, rack.grid.blocks, rack.pieces, terms)
}

// Looks only at what's still on offer one step up. Opening more trays only lowers a tray's overlap,
// so one that has dropped out never needs another look further down.
pub fn Offers.narrow(edit self, rack: Rack, missing: [Line], earlier: Offers, terms: Terms) {
  rack.grid.compare(missing, earlier.blocks, edit @overlaps[..rack.grid.width()])
  @sift(rack, earlier.blocks, earlier.overlaps, terms)
}

// Keeps a tray out of the steps that follow this one.
pub fn Offers.withdraw(edit self, column: Size) { @overlaps[column] = 0 }

// Returns the columns that were on offer before any was withdrawn, in order.
pub simd fn Offers.columns(edit self) -> List<u32> {
  for offer in @ranked { @overlaps[offer.column] = offer.overlap }
  var columns = List<u32>()
  columns.reserve(@count)
  for block in @blocks {
    for start in Int(block) * block_size..(Int(block) + 1) * block_size by 64 {
      overlaps = @overlaps[start..start + 64]
      var found = masks.bitmask_x64(k => overlaps[k] > 0)
      while found != 0 {
        columns.push(u32(start + masks.first_set_bit(found)))
        found = masks.clear_first_set_bit(found)
      }
    }
  }

  columns
}

// Keeps the trays that meet the terms, of those whose item in `allowed` isn't 0.
simd fn Offers.sift(edit self, rack: Rack, blocks: [BlockId], allowed: [Pieces], terms: Terms) {
  @clear()
  wrapping_mask: Pieces = if terms.must_beat_wrapping { 0xffff } else { 0 }
  var best = F32(0)
  for block in blocks {
    (start, end) = (Int(block) * block_size, Int(block) * block_size + block_size)
    edit overlaps = @overlaps[start..end]
    (pieces, break_even) = (rack.pieces[start..end], rack.break_even[start..end])
    is_allowed = allowed[start..end]
    var counts = [u16(0); 32]
    for part in 0..block_size / 32 {
      var kept = [Pieces(0); 32]
      for k in 0..32 {
        at = 32 * part + k

        // An overlap is part of the tray, so the subtraction never wraps.
        is_offer = (is_allowed[at] != 0)
          & (overlaps[at] > (break_even[at] & wrapping_mask))
          & (pieces[at] -% overlaps[at] <= terms.most_surplus)
        kept[k] = if is_offer { overlaps[at] } else { 0 }
      }

      for k in 0..32 { overlaps[32 * part + k] = kept[k] }
      for k in 0..32 { counts[k] = counts[k] +% min(kept[k], 1) }
    }

    var count = u16(0)
    for k in 0..32 { count = count +% counts[k] }
    if count == 0 { continue }

    value = best_value(overlaps, rack.per_cent[start..end])
    @count += count
    @blocks.push(block)
    @best_values.push(value)
    if value > best { best = value }
  }

  @rest_below = if rack.rates.tray(1) == 0 { F64.infinity() } else { F64(best) * margin }
}

inline fn best_value(overlaps: [Pieces], per_cent: [F32]) -> F32 {
  require overlaps.size == block_size, per_cent.size == block_size

  var best = [F32(0); 16]
  for part in 0..block_size / 16 {
    for k in 0..16 {
      value = F32(i32(overlaps[16 * part + k])) * per_cent[16 * part + k]
      best[k] = if value > best[k] { value } else { best[k] }
    }
  }

  // Floats that aren't negative are in the same order as their bits.
  var bits = u32(0)
  for k in 0..16 { bits = max(bits, best[k].bits()) }
  F32.from_bits(bits)
}

// Whether all that aren't ranked yet are surely of less value than this.
pub inline fn Offers.rest_are_under(self, value: F64) -> Bool { @rest_below * margin < value }

// Ranks the next band, which may be empty, and stops just under the value that's `wanted`.
// `earlier` has the steps that led to this one, since trays of equal value keep the order that they
// had there.
pub simd fn Offers.rank_more(edit self, rack: Rack, wanted: F64, earlier: [Offers]) {
  var best = F32(0)
  for value in @best_values {
    best = if value > best { value } else { best }
  }

  // If trays cost nothing, they all have the same, infinite value.
  is_free = rack.rates.tray(1) == 0
  least = if is_free { 0.0 } else { max(F64(best) * band, wanted / margin / margin) }
  (roughly_least, roughly_most) = (F32(least / margin), F32(@rest_below * margin))
  first_new = @ranked.size
  for at, block in @blocks {
    if @best_values[at] < roughly_least { continue }
    @best_values[at] = F32(least)
    for half in 0..block_size / 64 {
      start = Int(block) * block_size + 64 * half
      (overlaps, per_cent) = (@overlaps[start..start + 64], rack.per_cent[start..start + 64])
      var found = products_within(overlaps, per_cent, roughly_least, roughly_most)
      while found != 0 {
        column = start + masks.first_set_bit(found)
        found = masks.clear_first_set_bit(found)
        offer = Offer { column, cost: rack.cost(column), overlap: @overlaps[column] }

        // A quotient is rounded correctly, so a better offer is never in a later band.
        value = F64(offer.overlap) / F64(offer.cost)
        if is_free or least <= value < @rest_below { @ranked.push(offer) }
      }
    }
  }

  @rest_below = min(least, @rest_below)
  @ranked[first_new..].sort_with((a, b) => comes_before(a, b, earlier))
}

fn comes_before(a: Offer, b: Offer, earlier: [Offers]) -> Bool {
  var lead = b.cost * a.overlap - a.cost * b.overlap, step = earlier.size
  while lead == 0 and step > 0 {
    step -= 1
    lead = b.cost * earlier[step].overlaps[a.column] - a.cost * earlier[step].overlaps[b.column]
  }

  lead > 0
}
