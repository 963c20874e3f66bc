part of kit

// What's part of a list is still part of it once both are renumbered.
pub proof fn stays_part_of(some_lines: [Line], all: [Line], new_ids: [InstrumentId]) {
  require every id: InstrumentId { count_in(some_lines, id) <= count_in(all, id) }
  claim every id: InstrumentId {
    count_as(some_lines, new_ids, id) <= count_as(all, new_ids, id)
  }

  prove every id: InstrumentId {
    count_as(some_lines, new_ids, id) <= count_as(all, new_ids, id)
  } by {
    stays_part_below(some_lines, all, new_ids, id, 1 << 32)
  }
}

// As `count_as`, for just the lines of instruments below `end`.
spec fn count_below(lines: [Line], new_ids: [InstrumentId], instrument: Int, end: Int) -> Int {
  lines.sum(line => if line.instrument < end and new_ids.get(line.instrument) == instrument {
    Int(line.quantity)
  } else {
    0
  })
}

proof fn stays_part_below(
  some_lines: [Line],
  all: [Line],
  new_ids: [InstrumentId],
  instrument: Int,
  end: Int,
) {
  require 0 <= end <= 1 << 32
  require every id: InstrumentId { count_in(some_lines, id) <= count_in(all, id) }
  claim count_below(some_lines, new_ids, instrument, end)
    <= count_below(all, new_ids, instrument, end)

  if end == 0 { return }
  stays_part_below(some_lines, all, new_ids, instrument, end - 1)

  // Each side gains its own count of the next instrument, or neither gains anything.
  one_more_below(some_lines, new_ids, instrument, end - 1)
  one_more_below(all, new_ids, instrument, end - 1)  // This side gains at least as much.
}

proof fn one_more_below(lines: [Line], new_ids: [InstrumentId], instrument: Int, end: Int) {
  claim count_below(lines, new_ids, instrument, end + 1)
    == count_below(lines, new_ids, instrument, end)
      + if new_ids.get(end) == instrument { count_in(lines, end) } else { 0 }
}
