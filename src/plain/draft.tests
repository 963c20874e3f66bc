// The plain draft, which works out each procedure's cost from the start whenever it may change.
import ../draft { Action, Step }
import ../hospital { DraftTrayId, Hospital, ProcedureId, TrayId }
import ../kit { Kit }
import ../policy { Policy, YearlyCents }
import ./kits { subtract }
import ./shelf { Shelf }
import ../tally { Layout }

pub data Change {
  action: Action,
  // What a trimmed or merged tray will hold.
  contents: Kit = Kit.empty(),
  // The procedures that will open other trays than they do now.
  opened: Map<ProcedureId, List<DraftTrayId>> = Map(),
}

pub type Draft {
  pub readonly hospital: read Hospital,
  pub readonly policy: Policy,
  pub shelf: Shelf,
  pub readonly pools: List<List<TrayId>>,         // by tray: today's trays that went into it
  pub readonly openers: List<List<ProcedureId>>,  // by tray
  pub readonly cards: List<List<TrayId>>,         // by procedure: what it opens today
  pub readonly opened: List<List<DraftTrayId>>,   // by procedure
  pub readonly case_costs: List<Int>,             // by procedure
  pub readonly steps: List<Step> = [],
}

// Starts from today's trays. Without cards, nothing is wrapped separately that a tray could supply.
pub fn Draft.of_today(hospital: Hospital, policy: Policy) -> Draft {
  rates = policy.rates()
  shelf = Shelf { trays: hospital.trays.map(tray => copy tray.contents) }
  cards = if hospital.cards is some(given) {
    given.map(card => card.sorted())
  } else {
    hospital.procedures.map(procedure => shelf.cover(procedure.needs, rates))
  }

  // A dormant procedure takes no part.
  opened = List.filled_by(cards.size, id => {
    is_locked = hospital.locked is some(rows) and rows.has(:procedure(id))
    if is_locked or hospital.procedures[id].per_year > 0 {
      copy cards[id]
    } else {
      List<DraftTrayId>()
    }
  })

  var openers = List.filled_by(hospital.trays.size, _ => List<ProcedureId>())
  var case_costs = List<Int>()
  for id, procedure in hospital.procedures {
    for tray in opened[id] { openers[tray].push(id) }
    case_costs.push(shelf.case_cost(procedure.needs, opened[id], rates))
  }

  pools = List.filled_by(hospital.trays.size, tray => List.filled(1, TrayId(tray)))
  Draft { hospital, policy, shelf, pools, openers, cards, opened, case_costs }
}

pub fn Draft.layout(self) -> Layout { Layout { trays: @shelf.trays, opened: @opened } }
pub fn Draft.needs(self, id: ProcedureId) -> read Kit { @hospital.procedures[id].needs }
pub fn Draft.per_year(self, id: ProcedureId) -> Int { @hospital.procedures[id].per_year }
pub fn Draft.is_kept(self, tray: DraftTrayId) -> Bool { not @shelf.trays[tray].is_empty() }

pub fn Draft.is_procedure_locked(self, id: ProcedureId) -> Bool {
  @hospital.locked is some(rows) and rows.has(:procedure(id))
}

pub fn Draft.is_tray_locked(self, tray: DraftTrayId) -> Bool {
  rows = @hospital.locked else return false
  rows.has(:tray(tray)) or @openers[tray].any(id => @is_procedure_locked(id))
}

// Makes the change if it lowers the yearly cost and packs no tray over the weight limit.
pub fn Draft.accept(edit self, change: Change) -> ignorable Bool {
  if @hospital.weight(change.contents) > @policy.max_grams { return false }
  saving = @saving(change)
  if saving <= 0 { return false }

  affected = @affected_by(change)
  is_one_sided = change.action is :merge(a, b)
    and (@holds_today(a, change.contents) or @holds_today(b, change.contents))
  for tray in change.action.trays() { @shelf.trays[tray] = change.contents_of(tray) }
  if change.action is :merge(kept, absorbed) {
    @pools[kept].append(replace(edit @pools[absorbed], []))
  }

  for id, trays in affected { @reopen(id, trays) }
  @steps.push(Step { action: change.action, saving, is_one_sided })
  true
}

// Whether the tray, with any already merged into it, holds the whole list today.
fn Draft.holds_today(self, tray: DraftTrayId, list: Kit) -> Bool {
  var missing = copy list
  for source in @pools[tray] {
    missing = subtract(missing, @hospital.trays[source].contents)
  }

  missing.is_empty()
}

// Returns how much the change would lower the total yearly cost. It's negative for a rise.
pub fn Draft.saving(self, change: Change) -> YearlyCents {
  rates = @policy.rates()
  touched = change.action.trays()
  var saving: YearlyCents = 0
  for tray in touched {
    trays_saved = Int(@is_kept(tray)) - Int(not change.contents_of(tray).is_empty())
    saving += trays_saved * @policy.upkeep.units
  }

  for id, trays in @affected_by(change) {
    var missing = copy @needs(id), cost = 0
    for tray in trays {
      contents = if touched.has(tray) { change.contents_of(tray) } else { @shelf.trays[tray] }
      cost += rates.tray(contents.pieces)
      missing = subtract(missing, contents)
    }

    cost += rates.wrapped_piece * missing.pieces
    saving += i128(@per_year(id)) * (@case_costs[id] - cost)
  }

  saving
}

// Returns each procedure whose cost may change, with the trays that it would open.
fn Draft.affected_by(self, change: Change) -> Map<ProcedureId, List<DraftTrayId>> {
  var affected = copy change.opened
  for tray in change.action.trays() {
    for id in @openers[tray] {
      if not affected.has(id) { affected[id] = @opened[id] }
    }
  }

  affected
}

fn Draft.reopen(edit self, id: ProcedureId, trays: [DraftTrayId]) {
  for tray in @opened[id] { @openers[tray].retain(opener => opener != id) }
  @opened[id] = trays.filter(tray => @is_kept(tray)).sorted()
  for tray in @opened[id] { @openers[tray].push(id) }
  @case_costs[id] = @shelf.case_cost(@needs(id), @opened[id], @policy.rates())
}

const nothing = Kit.empty()

fn Change.contents_of(self, tray: DraftTrayId) -> read Kit {
  if @action is :trim(kept) | :merge(kept, _) and kept == tray { @contents } else { nothing }
}
