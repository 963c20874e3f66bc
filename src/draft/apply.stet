// Makes a change that has been accepted, and brings all that's cached up to date.
part of draft

// This is the procedure's setup after the change.
spec fn Draft.leads_to(self, change: Change, id: ProcedureId, setup: Setup) -> Bool {
  opaque
  after = change.trays_after(@shelf.trays)
  id < @hospital.procedures.size
    and is_set_up(setup, @hospital.procedures[id], @shelf.rates, after)
    and is_permutation(setup.opened, kept_of(after, @listed(change, id)))
}

fn Draft.apply(edit self, change: Change, step: Step) {
  proved require @is_allowed(change) and step.saving == @cost() - @cost_after(change) > 0
  proved require step.action == change.action
  claim @steps == old @steps + [step]
  claim @cost() == (old self).cost_after(change)
  claim @shelf.trays == change.trays_after(old @shelf.trays)
  claim every id, setup in @setups { (old self).leads_to(change, id, setup) }

  (touched, stayers) = (change.action.trays(), @stayers(change))
  @steps.push(step)
  @stamps.start_step(@steps.size, touched)
  for at, tray in touched {
    invariant @shelf.rates == old @shelf.rates and @shelf.trays.size == (old @shelf.trays).size
    invariant every each in 0..@shelf.trays.size {
      @shelf.trays[each]
        == if touched[..at].has(each) { change.contents_of(each) } else { (old @shelf.trays)[each] }
    }

    @shelf.replace(tray, change.contents_of(tray))
  }

  prove @shelf.trays == change.trays_after(old @shelf.trays)

  if change.action is :merge(kept, absorbed) {
    merge_pools(edit @pools, kept, absorbed)
    var stock = List<Line>()
    merge_lines(@stocks[kept], @stocks[absorbed], line => stock.push(line))
    (@stocks[kept], @stocks[absorbed]) = (stock, [])
  }

  proof stays_within_pools(old self, change, @pools)

  for id, trays in change.opened {
    invariant @setups.size == (old @setups).size and @openers.size == @shelf.trays.size
    invariant lists_openers(@openers, @setups)
    invariant every each, setup in @setups {
      if change.opened.has(each) and not _rest.has(each) {
        (old self).leads_to(change, each, setup)
      } else {
        identical(setup, (old @setups)[each])
      }
    }

    reopen(id, trays, @shelf, edit @setups, edit @openers, edit @stamps)
  }

  for at, id in stayers {
    invariant @setups.size == (old @setups).size and @openers.size == @shelf.trays.size
    invariant lists_openers(@openers, @setups)
    invariant every each, setup in @setups {
      if change.opened.has(each) or stayers[..at].has(each) {
        (old self).leads_to(change, each, setup)
      } else {
        identical(setup, (old @setups)[each])
      }
    }

    prove (old self).stays(change, id) and not stayers[..at].has(id)
    prove identical(@setups[id], (old @setups)[id])
    if change.action is :trim(tray) and not change.contents.is_empty() {
      proof trimmed_for(old self, change, id, tray)
      refresh(id, tray, @shelf, edit @setups, edit @stamps)
    } else {
      reopen(id, @setups[id].opened, @shelf, edit @setups, edit @openers, edit @stamps)
    }

    prove (old self).leads_to(change, id, @setups[id])
  }

  prove every id, setup in @setups { (old self).leads_to(change, id, setup) } by {
    if not change.opened.has(id) and not stayers.has(id) { untouched_by(old self, change, id) }
  }

  proof keeps_locked_cards(old self, change, @setups)
  proof costs_as_priced(old self, change, @setups)
}

fn merge_pools(edit pools: [List<TrayId>], kept: DraftTrayId, absorbed: DraftTrayId) {
  proved require kept != absorbed and is_shared_out(pools, [])
  claim is_shared_out(pools, []) and are_merged(old pools, pools, kept, absorbed)

  pools[kept].append(pools[absorbed].take())
}

spec fn are_merged(
  before: [List<TrayId>],
  after: [List<TrayId>],
  kept: DraftTrayId,
  absorbed: DraftTrayId,
) -> Bool {
  kept < before.size == after.size
    and absorbed < before.size
    and after[kept] == before[kept] + before[absorbed]
    and after[absorbed] == []
    and every tray in 0..after.size {
      tray == kept or tray == absorbed or after[tray] == before[tray]
    }
}

// Has a procedure open those of these trays that are kept.
fn reopen(
  id: ProcedureId,
  trays: [DraftTrayId],
  shelf: Shelf,
  edit setups: [Setup],
  edit openers: [List<ProcedureId>],
  edit stamps: Stamps,
) {
  proved require id < setups.size
    and openers.size == shelf.trays.size
    and lists_openers(openers, setups)
  proved require are_different(trays, shelf.trays.size)
    and are_different(setups[id].opened, shelf.trays.size)
  claim lists_openers(openers, setups) and is_only_change(id, old setups, setups)
  claim setups[id].is_fresh(shelf.rates, shelf.trays) and can_open(shelf.trays, setups[id].opened)
  claim is_permutation(setups[id].opened, kept_of(shelf.trays, trays))

  edit setup = setups[id]
  opened = shelf.kept_among(trays)
  move_opener(id, setup.opened, opened, edit openers)
  stamps.note_new_supplies(id, setup.opened)
  setup.open(opened, shelf)
  stamps.note_new_supplies(id, setup.opened)
  stamps.take_turn(id)
}

fn move_opener(
  id: ProcedureId,
  from: [DraftTrayId],
  to: [DraftTrayId],
  edit openers: [List<ProcedureId>],
) {
  proved require are_different(from, openers.size) and are_different(to, openers.size)
  claim every tray in 0..openers.size {
    every each: ProcedureId {
      openers[tray].count_of(each)
        == (old openers)[tray].count_of(each)
          + if each == id { Int(to.has(tray)) - Int(from.has(tray)) } else { 0 }
    }
  }

  for done, tray in from {
    invariant every other in 0..openers.size {
      every each: ProcedureId {
        openers[other].count_of(each)
          == (old openers)[other].count_of(each)
            - Int(each == id and from[..done].has(other) and not to.has(other))
      }
    }

    if to.has(tray) { continue }
    at = openers[tray].find(id) else panic("a tray lists its openers")
    openers[tray].swap_remove(at)
  }

  spec left = openers
  for done, tray in to {
    invariant every other in 0..openers.size {
      every each: ProcedureId {
        openers[other].count_of(each)
          == left[other].count_of(each)
            + Int(each == id and to[..done].has(other) and not from.has(other))
      }
    }

    if not from.has(tray) { openers[tray].push(id) }
  }
}

// Prices a procedure again, after a trim of one of its trays.
fn refresh(
  id: ProcedureId,
  tray: DraftTrayId,
  shelf: Shelf,
  edit setups: [Setup],
  edit stamps: Stamps,
) {
  proved require id < setups.size
    and setups[id].opened.all_distinct(each => each)
    and setups[id].is_supplied_but_for(tray, shelf.trays)
  claim is_only_change(id, old setups, setups)
  claim setups[id].is_fresh(shelf.rates, shelf.trays)
    and setups[id].opened == (old setups)[id].opened

  edit setup = setups[id]
  cost = setup.cost
  if setup.refresh(tray, shelf) { stamps.note_new_supplies(id, setup.opened) }
  if setup.cost > cost { stamps.disturb(id) }
  stamps.take_turn(id)
}

// No other setup has changed, and this one is still for the same procedure.
spec fn is_only_change(id: ProcedureId, before: [Setup], after: [Setup]) -> Bool {
  id < before.size == after.size
    and after[id].kit == before[id].kit
    and after[id].per_year == before[id].per_year
    and every other in 0..after.size { other == id or identical(after[other], before[other]) }
}
