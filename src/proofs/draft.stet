part of draft

// A procedure that opens no touched tray, and isn't moved, is already set up for after the change.
proof fn untouched_by(draft: Draft, change: Change, id: ProcedureId) {
  require id < draft.setups.size, not change.opened.has(id), not draft.stays(change, id)
  claim draft.leads_to(change, id, draft.setups[id])
  claim draft.case_cost_after(change, id) == draft.setups[id].cost

  (setup, after) = (draft.setups[id], change.trays_after(draft.shelf.trays))
  prove is_set_up(setup, draft.hospital.procedures[id], draft.shelf.rates, draft.shelf.trays)
  prove every tray in setup.opened { after[tray] == draft.shelf.trays[tray] }
  same_counts_if_renamed(draft.shelf.rates, draft.shelf.trays, after, setup.opened, setup.opened)
  prove kept_of(after, setup.opened) == setup.opened
  prove setup.is_supplied_by(after)
}

// After a trim that leaves something, an opener only has to look again at the trimmed tray.
proof fn trimmed_for(draft: Draft, change: Change, id: ProcedureId, trimmed: DraftTrayId) {
  require id < draft.setups.size, change.action == :trim(trimmed), change.contents.pieces > 0

  spec after = change.trays_after(draft.shelf.trays)
  spec setup = draft.setups[id]
  claim setup.is_supplied_but_for(trimmed, after) and can_open(after, setup.opened)
  claim kept_of(after, setup.opened) == setup.opened

  prove is_set_up(setup, draft.hospital.procedures[id], draft.shelf.rates, draft.shelf.trays)
  prove setup.is_supplied_by(draft.shelf.trays)
}

// The fall in the yearly cost is the upkeep that's saved, and each procedure's gain.
proof fn gains_add_up(draft: Draft, change: Change) {
  spec after = change.trays_after(draft.shelf.trays)
  claim draft.cost() - draft.cost_after(change)
    == (kept_count(draft.shelf.trays) - kept_count(after)) * draft.policy.upkeep.units
      + draft.gains(change).sum()

  first_gains_add_up(draft, change, draft.setups.size)
}

proof fn first_gains_add_up(draft: Draft, change: Change, count: Int) {
  require 0 <= count <= draft.setups.size

  spec after = change.trays_after(draft.shelf.trays)
  spec listed = range_list(0, draft.setups.size).map(id => draft.listed(change, id))
  spec rates = draft.policy.rates()
  claim draft.gains(change)[..count].sum()
    == range_list(0, count).sum(
      id => procedure_cost(draft.hospital, rates, draft.shelf.trays, opened_by(draft.setups), id)
    ) - range_list(0, count).sum(id => procedure_cost(draft.hospital, rates, after, listed, id))

  if count == 0 { return }
  first_gains_add_up(draft, change, count - 1)
  setup = draft.setups[count - 1]
  prove is_set_up(setup, draft.hospital.procedures[count - 1], rates, draft.shelf.trays)
  prove procedure_cost(draft.hospital, rates, draft.shelf.trays, opened_by(draft.setups), count - 1)
    == setup.per_year * setup.cost
  prove procedure_cost(draft.hospital, rates, after, listed, count - 1)
    == setup.per_year * draft.case_cost_after(change, count - 1)
}

// Once the change is made, the yearly cost is what it was priced at.
proof fn costs_as_priced(draft: Draft, change: Change, setups: [Setup]) {
  require setups.size == draft.setups.size,
    every id, setup in setups { draft.leads_to(change, id, setup) }

  spec after = change.trays_after(draft.shelf.trays)
  claim yearly_cost(draft.hospital, draft.policy, after, opened_by(setups))
    == draft.cost_after(change)

  listed = range_list(0, draft.setups.size).map(id => draft.listed(change, id))
  rates = draft.policy.rates()
  prove every id in 0..setups.size {
    procedure_cost(draft.hospital, rates, after, opened_by(setups), id)
      == procedure_cost(draft.hospital, rates, after, listed, id)
  } by {
    same_cost_without_gone_trays(
      rates,
      draft.hospital.procedures[id].needs,
      after,
      draft.listed(change, id),
      setups[id].opened,
    )
  }
}

// Opening the same trays after a change is like closing those it touches, and opening the new one.
proof fn prices_stayer(draft: Draft, change: Change, id: ProcedureId, contents: Kit) {
  require draft.is_well_formed(change), draft.stays(change, id)

  spec touched = change.action.touched()
  spec setup = draft.setups[id]
  spec others = left_open(setup.opened, touched)
  spec rates = draft.shelf.rates

  require contents
    == if setup.opened.has(touched[0]) { change.contents_of(touched[0]) } else { nothing }

  claim setup.is_supplied_by(draft.shelf.trays)
  claim draft.case_cost_after(change, id)
    == opening_cost(rates, draft.shelf.trays, others)
      + tray_cost(rates, contents.lines)
      + rates.wrapped_piece * shortfall(
        setup.kit.lines,
        laid_out(draft.shelf.trays, others) + contents.lines,
      )

  after = change.trays_after(draft.shelf.trays)
  prove is_set_up(setup, draft.hospital.procedures[id], rates, draft.shelf.trays)
  swaps_touched_trays(rates, draft.shelf.trays, after, setup.opened, touched, touched[0])
  counts_on_table(after, setup.opened)
  counts_on_table(draft.shelf.trays, others)
  same_shortfall(
    setup.kit.lines,
    laid_out(after, setup.opened),
    laid_out(draft.shelf.trays, others) + contents.lines,
  )
}

proof fn swaps_touched_trays(
  rates: Rates,
  before: [Kit],
  after: [Kit],
  opened: [DraftTrayId],
  touched: [DraftTrayId],
  kept: DraftTrayId,
) {
  require opened.all_distinct(tray => tray), touched.has(kept)
  require every tray in opened {
    tray == kept
      or lines_on(after, tray) == if touched.has(tray) { [] } else { lines_on(before, tray) }
  }

  spec new = if opened.has(kept) { lines_on(after, kept) } else { [] }
  spec others = left_open(opened, touched)
  claim opening_cost(rates, after, opened)
    == opening_cost(rates, before, others) + tray_cost(rates, new)
  claim every instrument: InstrumentId {
    on_trays(after, opened, instrument)
      == on_trays(before, others, instrument) + count_in(new, instrument)
  }

  if opened.size > 0 {
    swaps_touched_trays(rates, before, after, opened[..opened.size - 1], touched, kept)
  }
}

proof fn stays_within_pools(draft: Draft, change: Change, pools: [List<TrayId>]) {
  require draft.is_allowed(change), is_shared_out(pools, [])
  require if change.action is :merge(kept, absorbed) {
    are_merged(draft.pools, pools, kept, absorbed)
  } else {
    pools == draft.pools
  }

  claim is_made_from(change.trays_after(draft.shelf.trays), pools, [], draft.hospital.contents())

  prove every instrument: InstrumentId {
    count_in(change.contents.lines, instrument)
      <= draft.in_pools(change.action.touched(), instrument)
  } by {
    if change.contents.lines.find_where(line => line.instrument == instrument) is some(at) {
      count_of_line(change.contents.lines, at)
    } else {
      count_of_absent(change.contents.lines, instrument)
    }
  }
}

// What a procedure with no cases opens makes no difference to the yearly cost.
proof fn costs_as_today(
  hospital: Hospital,
  policy: Policy,
  cards: [Card],
  opened: [List<DraftTrayId>],
) {
  spec trays = hospital.contents()

  require cards.size == opened.size == hospital.procedures.size
  require every id, card in cards {
    hospital.procedures[id].per_year == 0 or is_permutation(opened[id], card)
  }

  claim yearly_cost(hospital, policy, trays, cards) == yearly_cost(hospital, policy, trays, opened)

  prove every id in 0..cards.size {
    procedure_cost(hospital, policy.rates(), trays, cards, id)
      == procedure_cost(hospital, policy.rates(), trays, opened, id)
  } by {
    if hospital.procedures[id].per_year > 0 {
      same_cost_in_any_order(
        policy.rates(),
        hospital.procedures[id].needs,
        trays,
        cards[id],
        opened[id],
      )
    }
  }
}

// No locked procedure is moved, and none opens a tray that's touched.
proof fn keeps_locked_cards(draft: Draft, change: Change, setups: [Setup]) {
  require draft.spares_locked(change), setups.size == draft.setups.size
  require every id, setup in setups {
    change.opened.has(id) or draft.stays(change, id) or identical(setup, draft.setups[id])
  }

  claim keeps_cards(draft.locks, draft.cards, setups)
}
