// Prices a change from what the setups have cached, looking only at the procedures it affects.
part of draft

// Returns how much the change would lower the total yearly cost. It's negative for a rise.
pub fn Draft.saving(self, change: Change) -> YearlyCents {
  proved require @is_well_formed(change)
  claim result == @cost() - @cost_after(change)

  touched = change.action.trays()
  var saving: YearlyCents = @fall_in_trays_kept(change) * @policy.upkeep.units

  // The gains of the procedures that are yet to be counted.
  spec var left = @gains(change)
  proof gains_add_up(self, change)

  var missing = List<Vector>()
  for id, trays in change.opened {
    invariant saving + left.sum() == @cost() - @cost_after(change) and left.size == @setups.size
    invariant every each in 0..left.size {
      left[each]
        == if change.opened.has(each) and not _rest.has(each) { 0 } else { @gains(change)[each] }
    }

    setup = @setups[id]
    gain = i128(setup.per_year) * (setup.cost - @cost_of_mover(change, id, trays, edit missing))
    prove gain == left[id]
    saving += gain
    spec left = left.with_item_at(id, 0)
  }

  stayers = @stayers(change)
  for at, id in stayers {
    invariant saving + left.sum() == @cost() - @cost_after(change) and left.size == @setups.size
    invariant every each in 0..left.size {
      left[each]
        == if change.opened.has(each) or stayers[..at].has(each) { 0 } else { @gains(change)[each] }
    }

    prove @stays(change, id) and not stayers[..at].has(id)
    setup = @setups[id]
    gain = i128(setup.per_year) * (setup.cost - @cost_of_stayer(change, touched, id))
    prove gain == left[id]
    saving += gain
    spec left = left.with_item_at(id, 0)
  }

  prove every id in 0..left.size { left[id] == 0 } by {
    if not change.opened.has(id) and not stayers.has(id) { untouched_by(self, change, id) }
  }

  saving
}

// What a case of the procedure would cost after the change.
spec fn Draft.case_cost_after(self, change: Change, id: Int) -> Int {
  opaque
  setup = @setups.get(id) else return 0
  case_cost(@shelf.rates, setup.kit, change.trays_after(@shelf.trays), @listed(change, id))
}

// By procedure: what the change would save it in a year.
spec fn Draft.gains(self, change: Change) -> [Int] {
  opaque

  claim result.size == @setups.size
  claim every id, setup in @setups {
    result[id] == setup.per_year * (setup.cost - @case_cost_after(change, id))
  }

  range_list(0, @setups.size)
    .map(id => @setups[id].per_year * (@setups[id].cost - @case_cost_after(change, id)))
}

fn Draft.fall_in_trays_kept(self, change: Change) -> Int {
  proved require @is_well_formed(change)
  claim result == kept_count(@shelf.trays) - kept_count(change.trays_after(@shelf.trays))

  touched = change.action.trays()
  var fall = 0
  spec var trays = @shelf.trays[..]
  for at, tray in touched {
    invariant fall == kept_count(@shelf.trays) - kept_count(trays)
      and trays.size == @shelf.trays.size
    invariant every each in 0..trays.size {
      trays[each]
        == if touched[..at].has(each) { change.contents_of(each) } else { @shelf.trays[each] }
    }

    fall += Int(@is_kept(tray)) - Int(not change.contents_of(tray).is_empty())
    spec trays = trays.with_item_at(tray, change.contents_of(tray))
  }

  prove trays == change.trays_after(@shelf.trays)
  fall
}

// `missing` is scratch space.
fn Draft.cost_of_mover(
  self,
  change: Change,
  id: ProcedureId,
  trays: [DraftTrayId],
  edit missing: List<Vector>,
) -> Int {
  proved require id < @setups.size
    and trays == @listed(change, id)
    and are_different(trays, @shelf.trays.size)
  claim result == @case_cost_after(change, id)

  (needs, rates, touched) = (@setups[id].needs, @shelf.rates, change.action.trays())
  spec kit = @setups[id].kit
  spec after = change.trays_after(@shelf.trays)
  missing.clear()
  missing.extend(needs.required)
  var cost = 0, left = needs.pieces
  proof laid_out_in_order(needs, kit)
  for done, tray in trays {
    invariant missing.size == needs.size() and cost == opening_cost(rates, after, trays[..done])
    invariant every at in 0..missing.size {
      needs.is_missing(at, laid_out(after, trays[..done]), missing[at])
    }

    invariant left == shortfall(kit.lines, laid_out(after, trays[..done]))

    contents = if touched.has(tray) { change.contents_of(tray) } else { @shelf.trays[tray] }
    prove laid_out(after, trays[..done + 1]) == laid_out(after, trays[..done]) + contents.lines
    cost += rates.tray(contents.pieces)
    left = needs.subtract(contents, edit missing)
    proof all_missing_adds_up(needs, kit, laid_out(after, trays[..done + 1]), missing)
  }

  cost + rates.wrapped_piece * left
}

// Only the first tray that's touched can have any contents.
inline fn Draft.cost_of_stayer(
  self,
  change: Change,
  touched: [DraftTrayId],
  id: ProcedureId,
) -> Int {
  proved require @is_well_formed(change)
    and touched == change.action.touched()
    and @stays(change, id)
  claim result == @case_cost_after(change, id)

  contents = if @opens(id, touched[0]) { change.contents_of(touched[0]) } else { nothing }
  proof prices_stayer(self, change, id, contents)
  @setups[id].cost_with(@shelf, touched, contents)
}
