part of tally

proof fn cost_of_first(
  hospital: Hospital,
  policy: Policy,
  layout: Layout,
  tally: Tally,
  count: Int,
) {
  require tally.is_of(hospital, layout), 0 <= count <= tally.picks.size
  require every opened in layout.opened { can_open(layout.trays, opened) }

  spec opened = tally.in_a_year(hospital, count, pick => pick.trays.size)
  spec cleaned = tally.in_a_year(hospital, count, pick => pieces_received(tally.trays, pick))
  spec wrapped = tally.in_a_year(hospital, count, pick => pieces_in(pick.wrapped))
  claim range_list(0, count)
      .sum(id => procedure_cost(hospital, policy.rates(), layout.trays, layout.opened, id))
    == priced(policy, opened, cleaned, wrapped)

  if count == 0 { return }
  (procedure, last) = (hospital.procedures[count - 1], tally.picks[count - 1])
  cost_of_first(hospital, policy, layout, tally, count - 1)
  cost_of_pick(policy, procedure.needs, layout.trays, last)
  prices_add_up(
    policy,
    tally.in_a_year(hospital, count - 1, pick => pick.trays.size),
    tally.in_a_year(hospital, count - 1, pick => pieces_received(tally.trays, pick)),
    tally.in_a_year(hospital, count - 1, pick => pieces_in(pick.wrapped)),
    procedure.per_year,
    last.trays.size,
    pieces_received(tally.trays, last),
    pieces_in(last.wrapped),
  )
}

spec fn priced(policy: Policy, opened: Int, cleaned: Int, wrapped: Int) -> Int {
  opaque
  policy.open.units * opened + policy.clean.units * cleaned + policy.wrap.units * wrapped
}

proof fn prices_add_up(policy: Policy, a: Int, b: Int, c: Int, cases: Int, x: Int, y: Int, z: Int) {
  claim priced(policy, a + cases * x, b + cases * y, c + cases * z)
    == priced(policy, a, b, c) + cases * priced(policy, x, y, z)
}

proof fn cost_of_pick(policy: Policy, needs: Kit, trays: [Kit], pick: Pick) {
  require is_exact(needs, trays, pick), can_open(trays, pick.trays)
  claim case_cost(policy.rates(), needs, trays, pick.trays)
    == priced(policy, pick.trays.size, pieces_received(trays, pick), pieces_in(pick.wrapped))

  counts_on_table(trays, pick.trays)
  packs_make_up_shortfall(needs.lines, laid_out(trays, pick.trays), pick.wrapped)
  cost_of_kept_trays(policy.rates(), trays, pick.trays)
}

proof fn cost_of_kept_trays(rates: Rates, trays: [Kit], opened: [TrayId]) {
  require every tray in opened { tray < trays.size and trays[tray].pieces > 0 }
  claim opening_cost(rates, trays, opened)
    == rates.open * opened.size + rates.clean * pieces_on_trays(trays, opened)

  if opened.size > 0 { cost_of_kept_trays(rates, trays, opened[..opened.size - 1]) }
}
