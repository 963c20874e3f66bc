// Sorts by amounts that need an i128 in principle, and nearly always fit in an Int.

// The largest comes first, and equal ones keep their order. No amount is negative.
pub fn sort_descending<T>(edit items: [T], amount: fn(T) -> i128) {
  if items.all(item => amount(item) <= Int.max_value()) {
    items.sort_by_int(item => -Int(amount(item)))
  } else {
    items.sort_by(item => -amount(item))
  }
}

// Returns the positions of the real savings, from the largest down.
pub fn best_first(savings: [i128]) -> List<Size> {
  var positions = List.filled_by(savings.size, at => Size(at)).filter(at => savings[at] > 0)
  sort_descending(edit positions, at => savings[at])
  positions
}

expect best_first([5, 0, 9, -1, 5]) == [2, 0, 4]
expect best_first([5, 0, 1 << 70, -1, 5]) == [2, 0, 4]
