// Picks out columns by SIMD, with floats that are only close. An exact test always follows.
import masks
import ./kit { Pieces }

// Returns a bit for each of 64 columns whose overlap times its factor is above `low`, and not above
// `high`.
pub inline fn products_within(overlaps: [Pieces], factors: [F32], low: F32, high: F32) -> u64 {
  require overlaps.size == 64, factors.size == 64

  // Four masks of 16 take half the instructions that one of 64 does.
  var found = u64(0)
  for part in 0..4 {
    var products = [F32(0); 16]
    for k in 0..16 {
      products[k] = F32(i32(overlaps[16 * part + k])) * factors[16 * part + k]
    }

    mask = masks.bitmask_x16(k => (products[k] > low) & (products[k] <= high))
    found |= u64(mask) << (16 * part)
  }

  found
}

expect products_within(List.filled_by(64, k => Pieces(k)), [0.5; 64], 7.0, 8.5) == 0b111 << 15
