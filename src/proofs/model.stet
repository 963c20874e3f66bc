part of model

pub proof fn counts_on_table(trays: [Kit], opened: [TrayId]) {
  claim every instrument: InstrumentId {
    count_in(laid_out(trays, opened), instrument) == on_trays(trays, opened, instrument)
  }

  claim pieces_in(laid_out(trays, opened)) == pieces_on_trays(trays, opened)

  if opened.size > 0 { counts_on_table(trays, opened[..opened.size - 1]) }
}

// Counting an instrument at a time counts every piece once.
proof fn counts_add_up(lines: [Line], end: Int) {
  require end >= 0
  claim range_list(0, end).sum(id => count_in(lines, id))
    == lines.sum(line => if line.instrument < end { Int(line.quantity) } else { 0 })

  if end > 0 { counts_add_up(lines, end - 1) }
}

pub proof fn all_beyond_needs_is_left_over(needs: [Line], table: [Line]) {
  require every instrument: InstrumentId {
    count_in(table, instrument) >= count_in(needs, instrument)
  }

  claim left_over(needs, table) == pieces_in(table) - pieces_in(needs)

  counts_add_up(needs, 1 << 32)
  counts_add_up(table, 1 << 32)
}

// A list of just what's lacking has as many pieces as the shortfall.
pub proof fn packs_make_up_shortfall(needs: [Line], table: [Line], packs: [Line]) {
  require is_tidy(needs)
  require every instrument: InstrumentId {
    count_in(packs, instrument) == max(0, count_in(needs, instrument) - count_in(table, instrument))
  }

  claim pieces_in(packs) == shortfall(needs, table)

  counts_add_up(packs, 1 << 32)
  shortfall_by_instrument(needs, table, 1 << 32)
}

proof fn shortfall_by_instrument(needs: [Line], table: [Line], end: Int) {
  require is_tidy(needs), end >= 0, every line in needs { line.instrument < end }
  claim shortfall(needs, table)
    == range_list(0, end).sum(id => max(0, count_in(needs, id) - count_in(table, id)))

  if end == 0 { return }
  if needs.last() is some(last) and last.instrument == end - 1 {
    earlier = needs[..needs.size - 1]
    shortfall_by_instrument(earlier, table, end - 1)
    sum_same(
      range_list(0, end - 1),
      id => max(0, count_in(needs, id) - count_in(table, id)),
      id => max(0, count_in(earlier, id) - count_in(table, id)),
    )
  } else {
    shortfall_by_instrument(needs, table, end - 1)
  }
}

pub proof fn same_shortfall(needs: [Line], a: [Line], b: [Line]) {
  require every instrument: InstrumentId { count_in(a, instrument) == count_in(b, instrument) }
  claim shortfall(needs, a) == shortfall(needs, b)
}

// It makes no difference to leave out the trays that are gone, or to open the rest in any order.
pub proof fn same_cost_without_gone_trays(
  rates: Rates,
  needs: Kit,
  trays: [Kit],
  listed: [TrayId],
  opened: [TrayId],
) {
  require is_permutation(opened, kept_of(trays, listed))
  claim case_cost(rates, needs, trays, opened) == case_cost(rates, needs, trays, listed)

  gone_trays_add_nothing(rates, trays, listed)

  counts_on_table(trays, opened)
  counts_on_table(trays, listed)
  same_shortfall(needs.lines, laid_out(trays, opened), laid_out(trays, listed))
}

proof fn gone_trays_add_nothing(rates: Rates, trays: [Kit], listed: [TrayId]) {
  claim opening_cost(rates, trays, kept_of(trays, listed)) == opening_cost(rates, trays, listed)
  claim every instrument: InstrumentId {
    on_trays(trays, kept_of(trays, listed), instrument) == on_trays(trays, listed, instrument)
  }

  if listed.last() is some(last) {
    gone_trays_add_nothing(rates, trays, listed[..listed.size - 1])
    prove if pieces_in(lines_on(trays, last)) <= 0 { lines_on(trays, last).size == 0 }
  }
}

pub proof fn same_cost_in_any_order(
  rates: Rates,
  needs: Kit,
  trays: [Kit],
  a: [TrayId],
  b: [TrayId],
) {
  require is_permutation(a, b)
  claim case_cost(rates, needs, trays, a) == case_cost(rates, needs, trays, b)

  counts_on_table(trays, a)
  counts_on_table(trays, b)
  same_shortfall(needs.lines, laid_out(trays, a), laid_out(trays, b))
}

// The two lists open the same contents, under the same ids or others.
pub proof fn same_counts_if_renamed(
  rates: Rates,
  before: [Kit],
  after: [Kit],
  opened: [TrayId],
  renamed: [TrayId],
) {
  require renamed.size == opened.size
  require every at, tray in opened { lines_on(before, tray) == lines_on(after, renamed[at]) }
  claim laid_out(before, opened) == laid_out(after, renamed)
  claim opening_cost(rates, before, opened) == opening_cost(rates, after, renamed)

  if opened.size > 0 {
    same_counts_if_renamed(
      rates,
      before,
      after,
      opened[..opened.size - 1],
      renamed[..opened.size - 1],
    )
  }
}
