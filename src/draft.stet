// The plan while it's being improved. Other modules only propose changes, and `accept` decides.
import ./batches { in_batches }
import ./choice { Chooser }
import ./hospital { Grams, Hospital, ProcedureId, TrayId }
import ./kit { InstrumentId, Kit, Line, merge_lines }
import ./needs { Needs, Vector }
import ./policy { Policy, YearlyCents }
import ./setup { Setup }
import ./shelf { Shelf }
import ./stamps { Stamps }
import ./tally { Layout }

pub type Action =
  | trim(TrayId)
  | merge(kept: TrayId, absorbed: TrayId)
  | retire(TrayId)
  | rechoose(ProcedureId)

pub data Change {
  action: Action,
  // What a trimmed or merged tray will hold.
  contents: Kit = Kit.empty(),
  // The procedures that will open other trays than they do now.
  opened: Map<ProcedureId, List<TrayId>> = Map(),
}

pub data Step { action: Action, saving: YearlyCents }

pub type Draft {
  pub readonly hospital: read Hospital,
  pub readonly policy: Policy,
  pub readonly grams: List<Grams>,  // by instrument, packed closer than in the hospital
  pub readonly shelf: Shelf,
  pub readonly setups: List<Setup>,               // by procedure
  pub readonly sources: List<List<TrayId>>,       // by tray: today's trays that it's made from
  pub readonly stocks: List<List<Line>>,          // by tray: all that its sources hold
  pub readonly openers: List<List<ProcedureId>>,  // by tray, in no order
  pub readonly stamps: Stamps,
  pub readonly steps: List<Step> = [],
}
  claim every step in @steps { step.saving > 0 }

// Starts from today's trays, with nothing wrapped separately that a tray could supply.
pub fn Draft.of_today(hospital: Hospital, policy: Policy) -> Draft {
  trays = hospital.trays.map(tray => copy tray.contents)
  shelf = Shelf.of(hospital.instruments.size, trays, policy.rates())
  setups = in_batches(hospital.procedures.size, 32, (start, end) => {
    var chooser = Chooser.new(shelf)
    hospital.procedures[start..end].map(procedure => {
      opened = chooser.cover(Needs.of(procedure.needs))
      Setup.of(procedure.needs, procedure.per_year, opened, shelf)
    })
  })

  var openers = List.filled_by(hospital.trays.size, _ => List<ProcedureId>())
  for id, setup in setups {
    for tray in setup.opened { openers[tray].push(id) }
  }

  sources = List.filled_by(hospital.trays.size, tray => List.filled(1, TrayId(tray)))
  Draft {
    hospital,
    policy,
    grams: hospital.instruments.map(instrument => instrument.grams),
    shelf,
    setups,
    sources,
    stocks: hospital.trays.map(tray => copy tray.contents.lines),
    openers,
    stamps: Stamps.new(hospital.trays.size, hospital.procedures.size),
  }
}

pub fn Draft.layout(self) -> Layout {
  Layout { trays: @shelf.trays, opened: @setups.map(setup => copy setup.opened) }
}

pub fn Draft.needs(self, id: ProcedureId) -> read Kit { @hospital.procedures[id].needs }
pub fn Draft.per_year(self, id: ProcedureId) -> Int { @setups[id].per_year }
pub fn Draft.is_kept(self, tray: TrayId) -> Bool { @shelf.is_kept(tray) }

// Returns those who open any of these trays: the first tray's in turn, and then the second's.
pub fn Draft.openers_in_turn(self, trays: [TrayId]) -> List<ProcedureId> {
  var all = List<ProcedureId>()
  for at, tray in trays {
    start = all.size
    all.append(@openers[tray].filter(id => at == 0 or not @opens(id, trays[0])))
    all[start..].sort_by_int(id => @stamps.turns[id])
  }

  all
}

pub inline fn Draft.opens(self, id: ProcedureId, tray: TrayId) -> Bool {
  @setups[id].opened.has(tray)
}

// Makes the change if it's allowed, and lowers the yearly cost.
pub fn Draft.accept(edit self, change: Change) -> ignorable Bool {
  claim result or identical(self, old self)
  claim if result { (old self).saving(change) > 0 }

  if not @allows(change) { return false }
  saving = @saving(change)
  if saving <= 0 { return false }

  @apply(change, saving)
  true
}

// Whether the change would keep every rule but the one about cost. The search is meant to propose
// nothing else, but no rule rests on that.
fn Draft.allows(self, change: Change) -> Bool {
  touched = change.action.trays()
  if not @are_different_trays(touched) { return false }
  for id, trays in change.opened {
    if id >= @setups.size or not @are_different_trays(trays) { return false }
  }

  @hospital.weight(change.contents) <= @policy.max_grams
    and change.contents.lines.all(line => line.quantity <= @stock_of(touched, line.instrument))
}

fn Draft.are_different_trays(self, trays: [TrayId]) -> Bool {
  for at, tray in trays {
    if tray >= @shelf.trays.size or trays[..at].has(tray) { return false }
  }

  true
}

// How many of an instrument these trays' sources hold today. It doesn't read `stocks`, which the
// search packs from.
fn Draft.stock_of(self, trays: [TrayId], instrument: InstrumentId) -> Int {
  trays.sum(
    tray => @sources[tray].sum(
      source => Int(@hospital.trays[source].contents.quantity_of(instrument))
    )
  )
}

// Returns how much the change would lower the total yearly cost. It's negative for a rise.
pub fn Draft.saving(self, change: Change) -> YearlyCents {
  rates = @shelf.rates
  touched = change.action.trays()
  var saving: YearlyCents = 0
  for tray in touched {
    trays_saved = Int(@is_kept(tray)) - Int(not change.contents_of(tray).is_empty())
    saving += trays_saved * @policy.upkeep.units
  }

  var missing = List<Vector>()
  for id, trays in change.opened {
    setup = @setups[id]
    missing.clear()
    missing.extend(setup.needs.required)
    var cost = 0, left = setup.needs.pieces
    for tray in trays {
      contents = if touched.has(tray) { change.contents_of(tray) } else { @shelf.trays[tray] }
      cost += rates.tray(contents.pieces)
      left = setup.needs.subtract(contents, edit missing)
    }

    saving += i128(setup.per_year) * (setup.cost - cost - rates.wrapped_piece * left)
  }

  // Only the first tray that's touched can have any contents.
  for id in @stayers(change) {
    setup = @setups[id]
    contents = if @opens(id, touched[0]) { change.contents_of(touched[0]) } else { nothing }
    saving += i128(setup.per_year) * (setup.cost - setup.cost_with(@shelf, touched, contents))
  }

  saving
}

// Returns those who open a tray that the change touches, and go on opening the same trays.
fn Draft.stayers(self, change: Change) -> List<ProcedureId> {
  var stayers = @openers_in_turn(change.action.trays())
  if not change.opened.is_empty() { stayers.retain(id => not change.opened.has(id)) }
  stayers
}

fn Draft.apply(edit self, change: Change, saving: YearlyCents) {
  (touched, stayers) = (change.action.trays(), @stayers(change))
  @steps.push(Step { action: change.action, saving })
  @stamps.start_step(@steps.size, touched)
  for tray in touched { @shelf.replace(tray, change.contents_of(tray)) }

  if change.action is :merge(kept, absorbed) {
    @sources[kept].append(@sources[absorbed].take())
    var stock = List<Line>()
    merge_lines(@stocks[kept], @stocks[absorbed], line => stock.push(line))
    (@stocks[kept], @stocks[absorbed]) = (stock, [])
  }

  for id, trays in change.opened {
    reopen(id, trays, @shelf, edit @setups[id], edit @openers, edit @stamps)
  }

  for id in stayers {
    if change.action is :trim(tray) and not change.contents.is_empty() {
      refresh(id, tray, @shelf, edit @setups[id], edit @stamps)
    } else {
      reopen(id, @setups[id].opened, @shelf, edit @setups[id], edit @openers, edit @stamps)
    }
  }
}

// Has a procedure open those of these trays that are kept.
fn reopen(
  id: ProcedureId,
  trays: [TrayId],
  shelf: Shelf,
  edit setup: Setup,
  edit openers: [List<ProcedureId>],
  edit stamps: Stamps,
) {
  opened = trays.filter(tray => shelf.is_kept(tray))
  for tray in setup.opened {
    if opened.has(tray) { continue }
    at = openers[tray].find(id) else panic("a tray lists its openers")
    openers[tray].swap_remove(at)
  }

  for tray in opened {
    if not setup.opened.has(tray) { openers[tray].push(id) }
  }

  stamps.note_new_supplies(id, setup.opened)
  setup.open(opened, shelf)
  stamps.note_new_supplies(id, setup.opened)
  stamps.take_turn(id)
}

// Prices a procedure again, after a trim of one of its trays.
fn refresh(id: ProcedureId, tray: TrayId, shelf: Shelf, edit setup: Setup, edit stamps: Stamps) {
  cost = setup.cost
  if setup.refresh(tray, shelf) { stamps.note_new_supplies(id, setup.opened) }
  if setup.cost > cost { stamps.disturb(id) }
  stamps.take_turn(id)
}

// The trays whose contents it changes.
pub fn Action.trays(self) -> List<TrayId> {
  match self {
    :trim(tray) | :retire(tray) => [tray]
    :merge(kept, absorbed) => [kept, absorbed]
    :rechoose(_) => []
  }
}

const nothing = Kit.empty()

fn Change.contents_of(self, tray: TrayId) -> read Kit {
  if @action is :trim(kept) | :merge(kept, _) and kept == tray { @contents } else { nothing }
}
