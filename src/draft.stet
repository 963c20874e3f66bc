// The plan while it's being improved. Other modules only propose changes, and `accept` decides.
import parallel
import ./batches { in_batches }
import ./choice { Chooser }
import ./hospital { Grams, Hospital, Procedure, ProcedureId, TrayId }
import ./kit { InstrumentId, Kit, Line, count_in, count_of_absent, count_of_line, merge_lines }
import ./model {
  are_different, can_open, case_cost, is_made_from, is_shared_out, kept_count, kept_of, laid_out,
  lines_on, opening_cost, procedure_cost, same_cost_if_reordered, same_counts_if_unchanged,
  same_shortfall, counts_on_table, on_trays, shortfall, tray_cost, yearly_cost,
}
import ./needs { Needs, Vector, all_missing_adds_up, laid_out_in_order }
import ./policy { Policy, Rates, YearlyCents }
import ./setup { Setup, left_open }
import ./shelf { Shelf }
import ./stamps { Stamps }
import ./tally { Layout }

part proofs/draft

pub type Action =
  | trim(TrayId)
  | merge(kept: TrayId, absorbed: TrayId)
  | retire(TrayId)
  | rechoose(ProcedureId)

pub data Change {
  action: Action,
  // What a trimmed or merged tray will hold.
  contents: Kit = Kit.empty(),
  // The procedures that will open other trays than they do now.
  opened: Map<ProcedureId, List<TrayId>> = Map(),
}

pub data Step { action: Action, saving: YearlyCents }

pub type Draft {
  pub readonly hospital: read Hospital,
  pub readonly policy: Policy,
  pub readonly grams: List<Grams>,  // by instrument, packed closer than in the hospital
  pub readonly shelf: Shelf,
  pub readonly setups: List<Setup>,               // by procedure
  pub readonly sources: List<List<TrayId>>,       // by tray: today's trays that it's made from
  pub readonly stocks: List<List<Line>>,          // by tray: all that its sources hold
  pub readonly openers: List<List<ProcedureId>>,  // by tray, in no order
  pub readonly stamps: Stamps,
  pub readonly steps: List<Step> = [],
  pub readonly opened_today: ProofOnly<List<List<TrayId>>>,
}
  claim every step in @steps { step.saving > 0 }

  // The accepted savings add up to the fall in the yearly cost.
  claim yearly_cost(@hospital, @policy, @hospital.contents(), @opened_today)
      - @steps.sum(step => step.saving)
    == yearly_cost(@hospital, @policy, @shelf.trays, opened_by(@setups))

  // Every tray is within the weight limit, or is still as it is today.
  claim @shelf.trays.size == @hospital.trays.size and every tray, contents in @shelf.trays {
    @hospital.grams_in(contents) <= @policy.max_grams or contents == @hospital.trays[tray].contents
  }

  claim is_made_from(@shelf.trays, @sources, @hospital.contents())
  claim @shelf.rates == @policy.rates()
  claim @openers.size == @shelf.trays.size

  // What's kept for each procedure and each tray is never out of date.
  claim @setups.size == @hospital.procedures.size and every id, setup in @setups {
    is_set_up(setup, @hospital.procedures[id], @shelf.rates, @shelf.trays)
  }

  claim lists_openers(@openers, @setups)

pub spec fn opened_by(setups: [Setup]) -> [List<TrayId>] { setups.map(setup => setup.opened) }

pub spec fn Draft.cost(self) -> Int {
  yearly_cost(@hospital, @policy, @shelf.trays, opened_by(@setups))
}

// The yearly cost if the change were made.
pub spec fn Draft.cost_after(self, change: Change) -> Int {
  opened = range_list(0, @setups.size).map(id => @listed(change, id))
  yearly_cost(@hospital, @policy, change.trays_after(@shelf.trays), opened)
}

spec fn is_set_up(setup: Setup, procedure: Procedure, rates: Rates, trays: [Kit]) -> Bool {
  setup.kit == procedure.needs
    and setup.per_year == procedure.per_year
    and setup.is_fresh(rates, trays)
    and can_open(trays, setup.opened)
}

spec fn is_opener(setups: [Setup], id: Int, tray: Int) -> Bool {
  0 <= id < setups.size and any opened in setups[id].opened { opened == tray }
}

spec fn lists_openers(openers: [List<ProcedureId>], setups: [Setup]) -> Bool {
  every tray in 0..openers.size {
    every id: ProcedureId {
      openers[tray].count_of(id) == Int(is_opener(setups, id, tray))
    }
  }
}

// Starts from today's trays, with nothing wrapped separately that a tray could supply.
pub fn Draft.of_today(hospital: Hospital, policy: Policy) -> Draft {
  claim identical(result.hospital, hospital) and result.policy == policy and result.steps.is_empty()
  claim result.shelf.trays == hospital.contents()
    and result.opened_today == opened_by(result.setups)

  trays = hospital.trays.map(tray => copy tray.contents)
  shelf = Shelf.of(hospital.instruments.size, trays, policy.rates())
  covers = in_batches(hospital.procedures.size, 32, (start, end) => {
    var chooser = Chooser.new(shelf)
    hospital.procedures[start..end].map(procedure => chooser.cover(Needs.of(procedure.needs)))
  })

  setups = parallel.filled_by(
    hospital.procedures.size,
    id => first_setup(hospital.procedures[id], covers[id], shelf),
  )
  openers = openers_of(setups, hospital.trays.size)
  sources = own_sources(hospital.trays.size)
  Draft {
    opened_today: proof_only(opened_by(setups)),
    hospital,
    policy,
    grams: hospital.instruments.map(instrument => instrument.grams),
    shelf,
    setups,
    sources,
    stocks: hospital.trays.map(tray => copy tray.contents.lines),
    openers,
    stamps: Stamps.new(hospital.trays.size, hospital.procedures.size),
  }
}

fn own_sources(count: Size) -> List<List<TrayId>> {
  claim result.size == count and is_shared_out(result)
  claim every tray in 0..count { result[tray] == [tray] }

  sources = List.filled_by(count, tray => List.filled(1, TrayId(tray)))
  sources
}

fn first_setup(procedure: Procedure, cover: [TrayId], shelf: Shelf) -> Setup {
  claim is_set_up(result, procedure, shelf.rates, shelf.trays)

  if not shelf.are_different(cover) { panic("a cover has each of its trays once") }
  setup = Setup.of(procedure.needs, procedure.per_year, shelf.kept_among(cover), shelf)
  setup
}

fn openers_of(setups: [Setup], tray_count: Size) -> List<List<ProcedureId>> {
  proved require every setup in setups { are_different(setup.opened, tray_count) }
  claim result.size == tray_count and lists_openers(result, setups)

  var openers = List.filled_by(tray_count, _ => List<ProcedureId>())
  for id, setup in setups {
    invariant openers.size == tray_count and lists_openers(openers, setups[..id])

    move_opener(id, [], setup.opened, edit openers)
  }

  openers
}

pub fn Draft.layout(self) -> Layout {
  claim result.trays == @shelf.trays and result.opened == opened_by(@setups)

  Layout { trays: @shelf.trays, opened: @setups.map(setup => copy setup.opened) }
}

pub fn Draft.needs(self, id: ProcedureId) -> read Kit { @hospital.procedures[id].needs }
pub fn Draft.per_year(self, id: ProcedureId) -> Int { @setups[id].per_year }
pub fn Draft.is_kept(self, tray: TrayId) -> Bool { @shelf.is_kept(tray) }

// Returns those who open any of these trays: the first tray's in turn, and then the second's.
pub fn Draft.openers_in_turn(self, trays: [TrayId]) -> List<ProcedureId> {
  claim if trays.size <= 2 {
    every id: ProcedureId {
      result.count_of(id) == Int(any tray in trays { is_opener(@setups, id, tray) })
    }
  }

  var all = List<ProcedureId>()
  for at, tray in trays {
    invariant if trays.size <= 2 {
      every id: ProcedureId {
        all.count_of(id) == Int(any done in trays[..at] { is_opener(@setups, id, done) })
      }
    }

    var own = @openers[tray].filter(id => at == 0 or not @opens(id, trays[0]))
    own.sort_by_int(id => @stamps.turns[id])
    all.append(own)
  }

  all
}

pub inline fn Draft.opens(self, id: ProcedureId, tray: TrayId) -> Bool {
  @setups[id].opened.has(tray)
}

// Makes the change if it's allowed, and lowers the yearly cost.
pub fn Draft.accept(edit self, change: Change) -> ignorable Bool {
  claim result
    == ((old self).is_allowed(change) and (old self).cost_after(change) < (old self).cost())
  claim result or identical(self, old self)
  claim if result { @cost() < (old self).cost() }
  claim if result {
    @shelf.trays == change.trays_after(old @shelf.trays)
      and @cost() == (old self).cost_after(change)
      and @steps.size == (old @steps).size + 1
      and (old @steps).is_prefix_of(@steps)
  }

  if not @allows(change) { return false }
  saving = @saving(change)
  if saving <= 0 { return false }

  @apply(change, saving)
  true
}

// Whether the change would keep every rule but the one about cost. The search is meant to propose
// nothing else, but no rule rests on that.
fn Draft.allows(self, change: Change) -> Bool {
  claim result == @is_allowed(change)

  touched = change.action.trays()
  if not @shelf.are_different(touched) { return false }
  for id, trays in change.opened {
    if id >= @setups.size or not @shelf.are_different(trays) { return false }
  }

  @hospital.weight(change.contents) <= @policy.max_grams
    and change.contents.lines.all(line => line.quantity <= @stock_of(touched, line.instrument))
}

spec fn Draft.is_allowed(self, change: Change) -> Bool {
  @is_well_formed(change)
    and @hospital.grams_in(change.contents) <= @policy.max_grams
    and every line in change.contents.lines {
      line.quantity <= @in_sources(change.action.touched(), line.instrument)
    }
}

spec fn Draft.in_sources(self, trays: [TrayId], instrument: InstrumentId) -> Int {
  trays.sum(tray => if @sources.get(tray) is some(sources) {
    on_trays(@hospital.contents(), sources, instrument)
  } else {
    0
  })
}

spec fn Draft.is_well_formed(self, change: Change) -> Bool {
  are_different(change.action.touched(), @shelf.trays.size) and every id, trays in change.opened {
    id < @setups.size and are_different(trays, @shelf.trays.size)
  }
}

// How many of an instrument these trays' sources hold today. It doesn't read `stocks`, which the
// search packs from.
fn Draft.stock_of(self, trays: [TrayId], instrument: InstrumentId) -> Int {
  claim result == @in_sources(trays, instrument)

  trays.sum(
    tray => @sources[tray].sum(
      source => Int(@hospital.trays[source].contents.quantity_of(instrument))
    )
  )
}

// Returns how much the change would lower the total yearly cost. It's negative for a rise.
pub fn Draft.saving(self, change: Change) -> YearlyCents {
  proved require @is_well_formed(change)
  claim result == @cost() - @cost_after(change)

  touched = change.action.trays()
  var saving: YearlyCents = @fall_in_trays_kept(change) * @policy.upkeep.units

  // The gains of the procedures that are yet to be counted.
  spec var left = @gains(change)
  proof gains_add_up(self, change)

  var missing = List<Vector>()
  for id, trays in change.opened {
    invariant saving + left.sum() == @cost() - @cost_after(change) and left.size == @setups.size
    invariant every each in 0..left.size {
      left[each]
        == if change.opened.has(each) and not _rest.has(each) { 0 } else { @gains(change)[each] }
    }

    setup = @setups[id]
    gain = i128(setup.per_year) * (setup.cost - @cost_of_mover(change, id, trays, edit missing))
    prove gain == left[id]
    saving += gain
    spec left = left.with_item_at(id, 0)
  }

  stayers = @stayers(change)
  for at, id in stayers {
    invariant saving + left.sum() == @cost() - @cost_after(change) and left.size == @setups.size
    invariant every each in 0..left.size {
      left[each]
        == if change.opened.has(each) or stayers[..at].has(each) { 0 } else { @gains(change)[each] }
    }

    prove @stays(change, id) and not stayers[..at].has(id)
    setup = @setups[id]
    gain = i128(setup.per_year) * (setup.cost - @cost_of_stayer(change, touched, id))
    prove gain == left[id]
    saving += gain
    spec left = left.with_item_at(id, 0)
  }

  prove every id in 0..left.size { left[id] == 0 } by {
    if not change.opened.has(id) and not stayers.has(id) { untouched_by(self, change, id) }
  }

  saving
}

// What a case of the procedure would cost after the change.
spec fn Draft.case_cost_after(self, change: Change, id: Int) -> Int {
  opaque
  setup = @setups.get(id) else return 0
  case_cost(@shelf.rates, setup.kit, change.trays_after(@shelf.trays), @listed(change, id))
}

// By procedure: what the change would save it in a year.
spec fn Draft.gains(self, change: Change) -> [Int] {
  opaque

  claim result.size == @setups.size
  claim every id, setup in @setups {
    result[id] == setup.per_year * (setup.cost - @case_cost_after(change, id))
  }

  range_list(0, @setups.size)
    .map(id => @setups[id].per_year * (@setups[id].cost - @case_cost_after(change, id)))
}

fn Draft.fall_in_trays_kept(self, change: Change) -> Int {
  proved require @is_well_formed(change)
  claim result == kept_count(@shelf.trays) - kept_count(change.trays_after(@shelf.trays))

  touched = change.action.trays()
  var fall = 0
  spec var trays = @shelf.trays[..]
  for at, tray in touched {
    invariant fall == kept_count(@shelf.trays) - kept_count(trays)
      and trays.size == @shelf.trays.size
    invariant every each in 0..trays.size {
      trays[each]
        == if touched[..at].has(each) { change.contents_of(each) } else { @shelf.trays[each] }
    }

    fall += Int(@is_kept(tray)) - Int(not change.contents_of(tray).is_empty())
    spec trays = trays.with_item_at(tray, change.contents_of(tray))
  }

  prove trays == change.trays_after(@shelf.trays)
  fall
}

// `missing` is scratch space.
fn Draft.cost_of_mover(
  self,
  change: Change,
  id: ProcedureId,
  trays: [TrayId],
  edit missing: List<Vector>,
) -> Int {
  proved require id < @setups.size
    and trays == @listed(change, id)
    and are_different(trays, @shelf.trays.size)
  claim result == @case_cost_after(change, id)

  (needs, rates, touched) = (@setups[id].needs, @shelf.rates, change.action.trays())
  spec kit = @setups[id].kit
  spec after = change.trays_after(@shelf.trays)
  missing.clear()
  missing.extend(needs.required)
  var cost = 0, left = needs.pieces
  proof laid_out_in_order(needs, kit)
  for done, tray in trays {
    invariant missing.size == needs.size() and cost == opening_cost(rates, after, trays[..done])
    invariant every at in 0..missing.size {
      needs.is_missing(at, laid_out(after, trays[..done]), missing[at])
    }

    invariant left == shortfall(kit.lines, laid_out(after, trays[..done]))

    contents = if touched.has(tray) { change.contents_of(tray) } else { @shelf.trays[tray] }
    prove laid_out(after, trays[..done + 1]) == laid_out(after, trays[..done]) + contents.lines
    cost += rates.tray(contents.pieces)
    left = needs.subtract(contents, edit missing)
    proof all_missing_adds_up(needs, kit, laid_out(after, trays[..done + 1]), missing)
  }

  cost + rates.wrapped_piece * left
}

// Only the first tray that's touched can have any contents.
inline fn Draft.cost_of_stayer(self, change: Change, touched: [TrayId], id: ProcedureId) -> Int {
  proved require @is_well_formed(change)
    and touched == change.action.touched()
    and @stays(change, id)
  claim result == @case_cost_after(change, id)

  contents = if @opens(id, touched[0]) { change.contents_of(touched[0]) } else { nothing }
  proof prices_stayer(self, change, id, contents)
  @setups[id].cost_with(@shelf, touched, contents)
}

// Returns those who open a tray that the change touches, and go on opening the same trays.
fn Draft.stayers(self, change: Change) -> List<ProcedureId> {
  claim every id: ProcedureId { result.count_of(id) == Int(@stays(change, id)) }

  var stayers = @openers_in_turn(change.action.trays())
  if not change.opened.is_empty() { stayers.retain(id => not change.opened.has(id)) }
  stayers
}

spec fn Draft.stays(self, change: Change, id: ProcedureId) -> Bool {
  not change.opened.has(id) and any tray in change.action.touched() { is_opener(@setups, id, tray) }
}

// The trays that a procedure is to open, if they're still kept after the change.
spec fn Draft.listed(self, change: Change, id: Int) -> List<TrayId> {
  if 0 <= id < @setups.size and change.opened.get(id) is some(trays) { return trays }
  if @setups.get(id) is some(setup) { setup.opened } else { [] }
}

// This is the procedure's setup after the change.
spec fn Draft.leads_to(self, change: Change, id: ProcedureId, setup: Setup) -> Bool {
  opaque
  after = change.trays_after(@shelf.trays)
  id < @hospital.procedures.size
    and is_set_up(setup, @hospital.procedures[id], @shelf.rates, after)
    and is_permutation(setup.opened, kept_of(after, @listed(change, id)))
}

fn Draft.apply(edit self, change: Change, saving: YearlyCents) {
  proved require @is_allowed(change) and saving == @cost() - @cost_after(change) > 0
  claim @steps == old @steps + [Step { action: change.action, saving }]
  claim @cost() == (old self).cost_after(change)
  claim @shelf.trays == change.trays_after(old @shelf.trays)
  claim every id, setup in @setups { (old self).leads_to(change, id, setup) }

  (touched, stayers) = (change.action.trays(), @stayers(change))
  @steps.push(Step { action: change.action, saving })
  @stamps.start_step(@steps.size, touched)
  for at, tray in touched {
    invariant @shelf.rates == old @shelf.rates and @shelf.trays.size == (old @shelf.trays).size
    invariant every each in 0..@shelf.trays.size {
      @shelf.trays[each]
        == if touched[..at].has(each) { change.contents_of(each) } else { (old @shelf.trays)[each] }
    }

    @shelf.replace(tray, change.contents_of(tray))
  }

  prove @shelf.trays == change.trays_after(old @shelf.trays)

  if change.action is :merge(kept, absorbed) {
    merge_sources(edit @sources, kept, absorbed)
    var stock = List<Line>()
    merge_lines(@stocks[kept], @stocks[absorbed], line => stock.push(line))
    (@stocks[kept], @stocks[absorbed]) = (stock, [])
  }

  proof stays_within_sources(old self, change, @sources)

  for id, trays in change.opened {
    invariant @setups.size == (old @setups).size and @openers.size == @shelf.trays.size
    invariant lists_openers(@openers, @setups)
    invariant every each, setup in @setups {
      if change.opened.has(each) and not _rest.has(each) {
        (old self).leads_to(change, each, setup)
      } else {
        identical(setup, (old @setups)[each])
      }
    }

    reopen(id, trays, @shelf, edit @setups, edit @openers, edit @stamps)
  }

  for at, id in stayers {
    invariant @setups.size == (old @setups).size and @openers.size == @shelf.trays.size
    invariant lists_openers(@openers, @setups)
    invariant every each, setup in @setups {
      if change.opened.has(each) or stayers[..at].has(each) {
        (old self).leads_to(change, each, setup)
      } else {
        identical(setup, (old @setups)[each])
      }
    }

    prove (old self).stays(change, id) and not stayers[..at].has(id)
    prove identical(@setups[id], (old @setups)[id])
    if change.action is :trim(tray) and not change.contents.is_empty() {
      proof trimmed_for(old self, change, id, tray)
      refresh(id, tray, @shelf, edit @setups, edit @stamps)
    } else {
      reopen(id, @setups[id].opened, @shelf, edit @setups, edit @openers, edit @stamps)
    }

    prove (old self).leads_to(change, id, @setups[id])
  }

  prove every id, setup in @setups { (old self).leads_to(change, id, setup) } by {
    if not change.opened.has(id) and not stayers.has(id) { untouched_by(old self, change, id) }
  }

  proof costs_as_priced(old self, change, @setups)
}

fn merge_sources(edit sources: [List<TrayId>], kept: TrayId, absorbed: TrayId) {
  proved require kept != absorbed and is_shared_out(sources)
  claim is_shared_out(sources) and are_merged(old sources, sources, kept, absorbed)

  sources[kept].append(sources[absorbed].take())
}

spec fn are_merged(
  before: [List<TrayId>],
  after: [List<TrayId>],
  kept: TrayId,
  absorbed: TrayId,
) -> Bool {
  kept < before.size == after.size
    and absorbed < before.size
    and after[kept] == before[kept] + before[absorbed]
    and after[absorbed] == []
    and every tray in 0..after.size {
      tray == kept or tray == absorbed or after[tray] == before[tray]
    }
}

// Has a procedure open those of these trays that are kept.
fn reopen(
  id: ProcedureId,
  trays: [TrayId],
  shelf: Shelf,
  edit setups: [Setup],
  edit openers: [List<ProcedureId>],
  edit stamps: Stamps,
) {
  proved require id < setups.size
    and openers.size == shelf.trays.size
    and lists_openers(openers, setups)
  proved require are_different(trays, shelf.trays.size)
    and are_different(setups[id].opened, shelf.trays.size)
  claim lists_openers(openers, setups) and is_only_change(id, old setups, setups)
  claim setups[id].is_fresh(shelf.rates, shelf.trays) and can_open(shelf.trays, setups[id].opened)
  claim is_permutation(setups[id].opened, kept_of(shelf.trays, trays))

  edit setup = setups[id]
  opened = shelf.kept_among(trays)
  move_opener(id, setup.opened, opened, edit openers)
  stamps.note_new_supplies(id, setup.opened)
  setup.open(opened, shelf)
  stamps.note_new_supplies(id, setup.opened)
  stamps.take_turn(id)
}

fn move_opener(id: ProcedureId, from: [TrayId], to: [TrayId], edit openers: [List<ProcedureId>]) {
  proved require are_different(from, openers.size) and are_different(to, openers.size)
  claim every tray in 0..openers.size {
    every each: ProcedureId {
      openers[tray].count_of(each)
        == (old openers)[tray].count_of(each)
          + if each == id { Int(to.has(tray)) - Int(from.has(tray)) } else { 0 }
    }
  }

  for done, tray in from {
    invariant every other in 0..openers.size {
      every each: ProcedureId {
        openers[other].count_of(each)
          == (old openers)[other].count_of(each)
            - Int(each == id and from[..done].has(other) and not to.has(other))
      }
    }

    if to.has(tray) { continue }
    at = openers[tray].find(id) else panic("a tray lists its openers")
    openers[tray].swap_remove(at)
  }

  spec left = openers
  for done, tray in to {
    invariant every other in 0..openers.size {
      every each: ProcedureId {
        openers[other].count_of(each)
          == left[other].count_of(each)
            + Int(each == id and to[..done].has(other) and not from.has(other))
      }
    }

    if not from.has(tray) { openers[tray].push(id) }
  }
}

// Prices a procedure again, after a trim of one of its trays.
fn refresh(id: ProcedureId, tray: TrayId, shelf: Shelf, edit setups: [Setup], edit stamps: Stamps) {
  proved require id < setups.size
    and setups[id].opened.all_distinct(each => each)
    and setups[id].is_supplied_but_for(tray, shelf.trays)
  claim is_only_change(id, old setups, setups)
  claim setups[id].is_fresh(shelf.rates, shelf.trays)
    and setups[id].opened == (old setups)[id].opened

  edit setup = setups[id]
  cost = setup.cost
  if setup.refresh(tray, shelf) { stamps.note_new_supplies(id, setup.opened) }
  if setup.cost > cost { stamps.disturb(id) }
  stamps.take_turn(id)
}

// No other setup has changed, and this one is still for the same procedure.
spec fn is_only_change(id: ProcedureId, before: [Setup], after: [Setup]) -> Bool {
  id < before.size == after.size
    and after[id].kit == before[id].kit
    and after[id].per_year == before[id].per_year
    and every other in 0..after.size { other == id or identical(after[other], before[other]) }
}

spec fn Action.touched(self) -> [TrayId] {
  match self {
    :trim(tray) | :retire(tray) => [tray]
    :merge(kept, absorbed) => [kept, absorbed]
    :rechoose(_) => []
  }
}

spec fn Change.trays_after(self, trays: [Kit]) -> [Kit] {
  claim result.size == trays.size
  claim every tray in 0..trays.size {
    result[tray] == if @action.touched().has(tray) { @contents_of(tray) } else { trays[tray] }
  }

  range_list(0, trays.size)
    .map(tray => if @action.touched().has(tray) { @contents_of(tray) } else { trays[tray] })
}

// The trays whose contents it changes.
pub fn Action.trays(self) -> List<TrayId> {
  claim result == @touched()

  match self {
    :trim(tray) | :retire(tray) => [tray]
    :merge(kept, absorbed) => [kept, absorbed]
    :rechoose(_) => []
  }
}

const nothing = Kit.empty()

fn Change.contents_of(self, tray: TrayId) -> read Kit {
  if @action is :trim(kept) | :merge(kept, _) and kept == tray { @contents } else { nothing }
}
