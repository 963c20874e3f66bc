// The plan while it's being improved. Other modules only propose changes, and `accept` decides.
import parallel
import ./batches { in_batches }
import ./choice { Chooser }
import ./hospital { Card, DraftTrayId, Grams, Hospital, Procedure, ProcedureId, TrayId }
import ./kit {
  InstrumentId, Kit, Line, count_in, count_of_absent, count_of_line, merge_lines, nothing,
}
import ./locks { Locks }
import ./model {
  are_different, can_open, case_cost, counts_on_table, is_dormant, is_made_from, is_shared_out,
  kept_count, kept_of, laid_out, lines_on, on_trays, opening_cost, procedure_cost,
  same_cost_without_gone_trays, same_cost_in_any_order, same_counts_if_renamed, same_shortfall,
  shortfall, tray_cost, yearly_cost,
}
import ./needs { Needs, Vector, all_missing_adds_up, laid_out_in_order }
import ./policy { Policy, Rates, YearlyCents }
import ./role { Role, role_of }
import ./setup { Setup, left_open }
import ./shelf { Shelf }
import ./stamps { Stamps }
import ./tally { Layout }

part draft/saving, draft/apply, proofs/draft

pub type Action =
  | trim(DraftTrayId)
  | merge(kept: DraftTrayId, absorbed: DraftTrayId)
  | retire(DraftTrayId)
  | rechoose(ProcedureId)

pub data Change {
  action: Action,
  // What a trimmed or merged tray will hold.
  contents: Kit = Kit.empty(),
  // The procedures that will open other trays than they do now.
  opened: Map<ProcedureId, List<DraftTrayId>> = Map(),
}

pub data Step {
  action: Action,
  saving: YearlyCents,
  // It's a merger whose whole list one of its two trays could supply, so the other is just retired.
  is_one_sided: Bool = false,
}

// A tray may be packed with anything in its pool. A pool starts as one of today's trays, and only a
// merger alters it, so it stays when its tray is retired, or no longer uses all of it.
pub type Draft {
  pub readonly hospital: read Hospital,
  pub readonly policy: Policy,
  pub readonly locks: Locks,
  pub readonly cards: List<Card>,   // by procedure: what it opens today, as given or as estimated
  pub readonly grams: List<Grams>,  // by instrument, packed closer than in the hospital
  pub readonly shelf: Shelf,
  pub readonly setups: List<Setup>,               // by procedure
  pub readonly pools: List<List<TrayId>>,         // by tray: today's trays that went into it
  pub readonly stocks: List<List<Line>>,          // by tray: all that its pool holds
  pub readonly openers: List<List<ProcedureId>>,  // by tray, in no order
  pub readonly stamps: Stamps,
  pub readonly steps: List<Step> = [],
}
  claim every step in @steps { step.saving > 0 }

  // The accepted savings add up to the fall in the yearly cost.
  claim yearly_cost(@hospital, @policy, @hospital.contents(), @cards)
      - @steps.sum(step => step.saving)
    == yearly_cost(@hospital, @policy, @shelf.trays, opened_by(@setups))

  // Every tray is within the weight limit, or is still as it is today.
  claim @shelf.trays.size == @hospital.trays.size and every tray, contents in @shelf.trays {
    @hospital.grams_in(contents) <= @policy.max_grams or contents == @hospital.trays[tray].contents
  }

  claim is_made_from(@shelf.trays, @pools, [], @hospital.contents())
  claim @shelf.rates == @policy.rates()
  claim @openers.size == @shelf.trays.size

  // What's kept for each procedure and each tray is never out of date.
  claim @setups.size == @hospital.procedures.size and every id, setup in @setups {
    is_set_up(setup, @hospital.procedures[id], @shelf.rates, @shelf.trays)
  }

  claim lists_openers(@openers, @setups)

  // What's locked is as it is today.
  claim @locks.are_of(@hospital)
  claim keeps_trays(@locks, @hospital, @shelf.trays, @pools)
  claim keeps_cards(@locks, @cards, @setups)

// Each locked tray holds what it does today, and is made from itself alone.
pub spec fn keeps_trays(
  locks: Locks,
  hospital: Hospital,
  trays: [Kit],
  groups: [List<TrayId>],
) -> Bool {
  locks.trays.size == hospital.trays.size == trays.size == groups.size
    and every tray, is_locked in locks.trays {
      if is_locked {
        trays[tray] == hospital.trays[tray].contents and groups[tray] == [tray]
      }
    }
}

spec fn keeps_cards(locks: Locks, today: [List<TrayId>], setups: [Setup]) -> Bool {
  locks.procedures.size == today.size == setups.size and every id, is_locked in locks.procedures {
    if is_locked {
      is_permutation(setups[id].opened, today[id])
        and every tray in today[id] { locks.trays.get(tray) == true }
    }
  }
}

pub spec fn opened_by(setups: [Setup]) -> [List<DraftTrayId>] { setups.map(setup => setup.opened) }

pub spec fn Draft.cost(self) -> Int {
  yearly_cost(@hospital, @policy, @shelf.trays, opened_by(@setups))
}

// The yearly cost if the change were made.
pub spec fn Draft.cost_after(self, change: Change) -> Int {
  opened = range_list(0, @setups.size).map(id => @listed(change, id))
  yearly_cost(@hospital, @policy, change.trays_after(@shelf.trays), opened)
}

spec fn is_set_up(setup: Setup, procedure: Procedure, rates: Rates, trays: [Kit]) -> Bool {
  setup.kit == procedure.needs
    and setup.per_year == procedure.per_year
    and setup.is_fresh(rates, trays)
    and can_open(trays, setup.opened)
}

spec fn is_opener(setups: [Setup], id: Int, tray: Int) -> Bool {
  0 <= id < setups.size and any opened in setups[id].opened { opened == tray }
}

spec fn lists_openers(openers: [List<ProcedureId>], setups: [Setup]) -> Bool {
  every tray in 0..openers.size {
    every id: ProcedureId {
      openers[tray].count_of(id) == Int(is_opener(setups, id, tray))
    }
  }
}

// The draft is of this hospital, and has its cards if there are any. No change alters this.
pub spec fn Draft.is_for(self, hospital: Hospital, policy: Policy) -> Bool {
  identical(@hospital, hospital)
    and @policy == policy
    and @cards.size == hospital.procedures.size
    and (every card in @cards { can_open(hospital.contents(), card) })
    and if hospital.cards is none {
      not @locks.procedures.has(true)
    } else {
      every id, card in @cards { is_permutation(card, hospital.card(id)) }
    }
}

// Starts from today's trays, opened as on the cards, or else as estimated. But a dormant
// procedure opens none, so that nothing is packed, kept or merged for it.
pub fn Draft.of_today(hospital: Hospital, policy: Policy) -> Draft {
  claim result.is_for(hospital, policy)
  claim result.shelf.trays == hospital.contents() and result.steps.is_empty()

  trays = hospital.trays.map(tray => copy tray.contents)
  shelf = Shelf.of(hospital.instruments.size, trays, policy.rates())
  listed = hospital.cards else estimated_cards(hospital, shelf)
  cards = List.filled_by(hospital.procedures.size, id => in_order(listed[id], shelf))
  locks = Locks.of(hospital)
  setups = parallel.filled_by(hospital.procedures.size, id => {
    procedure = hospital.procedures[id]
    role = role_of(locks.procedures[id], procedure.per_year)
    Setup.of(
      procedure.needs,
      procedure.per_year,
      if role is :dormant { List() } else { cards[id] },
      shelf,
    )
  })

  proof costs_as_today(hospital, policy, cards, opened_by(setups))
  openers = openers_of(setups, hospital.trays.size)
  pools = own_pools(hospital.trays.size)
  Draft {
    hospital,
    policy,
    locks,
    cards,
    grams: hospital.instruments.map(instrument => instrument.grams),
    shelf,
    setups,
    pools,
    stocks: hospital.trays.map(tray => copy tray.contents.lines),
    openers,
    stamps: Stamps.new(hospital.trays.size, hospital.procedures.size),
  }
}

// Nothing is wrapped separately that a tray could supply.
fn estimated_cards(hospital: Hospital, shelf: Shelf) -> List<Card> {
  in_batches(hospital.procedures.size, 32, (start, end) => {
    var chooser = Chooser.new(shelf)
    hospital.procedures[start..end].map(procedure => chooser.cover(Needs.of(procedure.needs)))
  })
}

fn own_pools(count: Size) -> List<List<TrayId>> {
  claim result.size == count and is_shared_out(result, [])
  claim every tray in 0..count { result[tray] == [tray] }

  List.filled_by(count, tray => List.filled(1, TrayId(tray)))
}

fn in_order(card: [TrayId], shelf: Shelf) -> Card {
  claim is_permutation(result, card) and can_open(shelf.trays, result)

  if not shelf.are_different(card) { panic("a card has each of its trays once") }
  if not card.all(tray => shelf.is_kept(tray)) { panic("no tray is empty today") }
  card.sorted()
}

fn openers_of(setups: [Setup], tray_count: Size) -> List<List<ProcedureId>> {
  proved require every setup in setups { are_different(setup.opened, tray_count) }
  claim result.size == tray_count and lists_openers(result, setups)

  var openers = List.filled_by(tray_count, _ => List<ProcedureId>())
  for id, setup in setups {
    invariant openers.size == tray_count and lists_openers(openers, setups[..id])

    move_opener(id, [], setup.opened, edit openers)
  }

  openers
}

pub fn Draft.layout(self) -> Layout {
  claim result.trays == @shelf.trays and result.opened == opened_by(@setups)

  Layout { trays: @shelf.trays, opened: @setups.map(setup => copy setup.opened) }
}

// The layout is this draft's, except that a dormant procedure may open other trays.
pub spec fn Draft.is_laid_out_as(self, layout: Layout) -> Bool {
  layout.trays == @shelf.trays
    and layout.opened.size == @setups.size
    and every id, opened in layout.opened {
      can_open(layout.trays, opened)
        and (is_dormant(@hospital, @locks, id) or opened == @setups[id].opened)
    }
}

pub fn Draft.needs(self, id: ProcedureId) -> read Kit { @hospital.procedures[id].needs }
pub fn Draft.per_year(self, id: ProcedureId) -> Int { @setups[id].per_year }
pub fn Draft.is_kept(self, tray: DraftTrayId) -> Bool { @shelf.is_kept(tray) }

pub fn Draft.can_change(self, tray: DraftTrayId) -> Bool {
  @is_kept(tray) and not @locks.trays[tray]
}

pub fn Draft.role(self, id: ProcedureId) -> Role { role_of(@locks.procedures[id], @per_year(id)) }

// Returns those who open any of these trays: the first tray's in turn, and then the second's.
pub fn Draft.openers_in_turn(self, trays: [DraftTrayId]) -> List<ProcedureId> {
  claim if trays.size <= 2 {
    every id: ProcedureId {
      result.count_of(id) == Int(any tray in trays { is_opener(@setups, id, tray) })
    }
  }

  var all = List<ProcedureId>()
  for at, tray in trays {
    invariant if trays.size <= 2 {
      every id: ProcedureId {
        all.count_of(id) == Int(any done in trays[..at] { is_opener(@setups, id, done) })
      }
    }

    var own = @openers[tray].filter(id => at == 0 or not @opens(id, trays[0]))
    own.sort_by_int(id => @stamps.turns[id])
    all.append(own)
  }

  all
}

pub inline fn Draft.opens(self, id: ProcedureId, tray: DraftTrayId) -> Bool {
  @setups[id].opened.has(tray)
}

// Makes the change if it's allowed and it lowers the yearly cost.
pub fn Draft.accept(edit self, change: Change) -> ignorable Bool {
  claim result
    == ((old self).is_allowed(change) and (old self).cost_after(change) < (old self).cost())
  claim result or identical(self, old self)
  claim if result { @cost() < (old self).cost() }
  claim if result {
    @shelf.trays == change.trays_after(old @shelf.trays)
      and @cost() == (old self).cost_after(change)
      and @steps.size == (old @steps).size + 1
      and (old @steps).is_prefix_of(@steps)
  }

  if not @allows(change) { return false }
  saving = @saving(change)
  if saving <= 0 { return false }

  @apply(change, Step { action: change.action, saving, is_one_sided: @is_one_sided(change) })
  true
}

fn Draft.is_one_sided(self, change: Change) -> Bool {
  change.action is :merge(_, _)
    and change.action.trays().any(tray => @has_stock_for([tray], change.contents))
}

// Whether the change would keep every rule but the one about cost. The search is meant to propose
// nothing else, but no rule rests on that.
fn Draft.allows(self, change: Change) -> Bool {
  claim result == @is_allowed(change)

  touched = change.action.trays()
  if not @shelf.are_different(touched) or touched.any(tray => @locks.trays[tray]) { return false }
  for id, trays in change.opened {
    if id >= @setups.size or @locks.procedures[id] or not @shelf.are_different(trays) {
      return false
    }
  }

  @hospital.weight(change.contents) <= @policy.max_grams
    and @has_stock_for(touched, change.contents)
}

// Whether these trays' pools hold the whole list between them.
fn Draft.has_stock_for(self, trays: [DraftTrayId], list: Kit) -> Bool {
  list.lines.all(line => line.quantity <= @stock_of(trays, line.instrument))
}

spec fn Draft.is_allowed(self, change: Change) -> Bool {
  @is_well_formed(change)
    and @spares_locked(change)
    and @hospital.grams_in(change.contents) <= @policy.max_grams
    and every line in change.contents.lines {
      line.quantity <= @in_pools(change.action.touched(), line.instrument)
    }
}

spec fn Draft.spares_locked(self, change: Change) -> Bool {
  (every tray in change.action.touched() { @locks.trays.get(tray) == false })
    and every id, _ in change.opened { @locks.procedures.get(id) == false }
}

spec fn Draft.in_pools(self, trays: [DraftTrayId], instrument: InstrumentId) -> Int {
  trays.sum(tray => if @pools.get(tray) is some(pool) {
    on_trays(@hospital.contents(), pool, instrument)
  } else {
    0
  })
}

spec fn Draft.is_well_formed(self, change: Change) -> Bool {
  are_different(change.action.touched(), @shelf.trays.size) and every id, trays in change.opened {
    id < @setups.size and are_different(trays, @shelf.trays.size)
  }
}

// How many of an instrument these trays' pools hold today. It doesn't read `stocks`, which the
// search packs from.
fn Draft.stock_of(self, trays: [DraftTrayId], instrument: InstrumentId) -> Int {
  claim result == @in_pools(trays, instrument)

  trays.sum(
    tray => @pools[tray].sum(today => Int(@hospital.trays[today].contents.quantity_of(instrument)))
  )
}

// Returns those who open a tray that the change touches, and go on opening the same trays.
fn Draft.stayers(self, change: Change) -> List<ProcedureId> {
  claim every id: ProcedureId { result.count_of(id) == Int(@stays(change, id)) }

  var stayers = @openers_in_turn(change.action.trays())
  if not change.opened.is_empty() { stayers.retain(id => not change.opened.has(id)) }
  stayers
}

spec fn Draft.stays(self, change: Change, id: ProcedureId) -> Bool {
  not change.opened.has(id) and any tray in change.action.touched() { is_opener(@setups, id, tray) }
}

// The trays that a procedure is to open, if they're still kept after the change.
spec fn Draft.listed(self, change: Change, id: Int) -> List<DraftTrayId> {
  if 0 <= id < @setups.size and change.opened.get(id) is some(trays) { return trays }
  if @setups.get(id) is some(setup) { setup.opened } else { [] }
}

spec fn Action.touched(self) -> [DraftTrayId] {
  match self {
    :trim(tray) | :retire(tray) => [tray]
    :merge(kept, absorbed) => [kept, absorbed]
    :rechoose(_) => []
  }
}

spec fn Change.trays_after(self, trays: [Kit]) -> [Kit] {
  claim result.size == trays.size
  claim every tray in 0..trays.size {
    result[tray] == if @action.touched().has(tray) { @contents_of(tray) } else { trays[tray] }
  }

  range_list(0, trays.size)
    .map(tray => if @action.touched().has(tray) { @contents_of(tray) } else { trays[tray] })
}

// The trays whose contents it changes.
pub fn Action.trays(self) -> List<DraftTrayId> {
  claim result == @touched()

  match self {
    :trim(tray) | :retire(tray) => [tray]
    :merge(kept, absorbed) => [kept, absorbed]
    :rechoose(_) => []
  }
}

fn Change.contents_of(self, tray: DraftTrayId) -> read Kit {
  if @action is :trim(kept) | :merge(kept, _) and kept == tray { @contents } else { nothing }
}
