// The plain tally. It lays out what each procedure opens and counts it a line at a time, with none
// of the search's code. Everything that's printed about a procedure comes from here.
import ./hospital { Hospital, TrayId }
import ./kit { InstrumentId, Kit, Line, Pieces, count_in, pieces_in }
import ./model {
  all_beyond_needs_is_left_over, can_open, case_cost, counts_on_table, kept_count, laid_out,
  left_over, on_trays, opening_cost, packs_make_up_shortfall, pieces_on_trays, procedure_cost,
  yearly_cost,
}
import ./policy { Policy, Rates, YearlyCents }

part proofs/tally

// What each tray holds, and which trays each procedure opens. A tray that's gone is empty. The
// ids are positions in `trays`, so those of a draft's layout are DraftTrayIds.
pub data Layout { trays: List<Kit>, opened: List<List<TrayId>> }

// What's fetched for one case of a procedure, and how many of its pieces are more than required.
pub data Pick { trays: List<TrayId>, wrapped: List<Line>, surplus: Int }

pub data Tally { trays: List<Kit>, picks: List<Pick> }

// The procedure gets all that it requires, of every instrument.
pub spec fn is_supplied(needs: Kit, trays: [Kit], pick: Pick) -> Bool {
  every instrument: InstrumentId {
    on_trays(trays, pick.trays, instrument) + count_in(pick.wrapped, instrument)
      >= count_in(needs.lines, instrument)
  }
}

// Just what its trays lack is wrapped, and its surplus is what's left over of each instrument.
pub spec fn is_exact(needs: Kit, trays: [Kit], pick: Pick) -> Bool {
  pick.surplus == left_over(needs.lines, laid_out(trays, pick.trays) + pick.wrapped)
    and every instrument: InstrumentId {
      count_in(pick.wrapped, instrument)
        == max(0, count_in(needs.lines, instrument) - on_trays(trays, pick.trays, instrument))
    }
}

spec fn counted(counts: [Pieces], instrument: InstrumentId) -> Int { counts.get(instrument) else 0 }

spec fn is_clear(counts: [Pieces]) -> Bool {
  every instrument: InstrumentId { counted(counts, instrument) == 0 }
}

pub spec fn Tally.is_of(self, hospital: Hospital, layout: Layout) -> Bool {
  @trays == layout.trays
    and @picks.size == hospital.procedures.size <= layout.opened.size
    and every id, pick in @picks {
      pick.trays == layout.opened[id]
        and is_supplied(hospital.procedures[id].needs, @trays, pick)
        and is_exact(hospital.procedures[id].needs, @trays, pick)
    }
}

pub fn Tally.of(hospital: Hospital, layout: Layout) -> Tally {
  claim result.is_of(hospital, layout)

  var picks = List<Pick>(), lacking = List.filled(hospital.instruments.size, Pieces(0))
  picks.reserve_exact(hospital.procedures.size)
  for id, procedure in hospital.procedures {
    picks.push(pick_for(procedure.needs, layout.trays, layout.opened[id], edit lacking))
  }

  Tally { trays: layout.trays, picks }
}

// `lacking` is scratch space, by instrument.
fn pick_for(needs: Kit, trays: [Kit], opened: [TrayId], edit lacking: [Pieces]) -> Pick {
  proved require is_clear(lacking)
  claim is_clear(lacking)
  claim result.trays == opened
  claim is_supplied(needs, trays, result) and is_exact(needs, trays, result)

  add_lines(edit lacking, needs.lines)
  var from_trays = 0
  for at, tray in opened {
    invariant from_trays == pieces_on_trays(trays, opened[..at])
    invariant every instrument: InstrumentId {
      counted(lacking, instrument)
        == max(0, count_in(needs.lines, instrument) - on_trays(trays, opened[..at], instrument))
    }

    supply_lines(edit lacking, trays[tray].lines)
    from_trays += trays[tray].pieces
  }

  wrapped = take_lines(edit lacking, needs.lines)
  surplus = from_trays + wrapped.sum(line => Int(line.quantity)) - needs.pieces
  proof counts_on_table(trays, opened)
  proof all_beyond_needs_is_left_over(needs.lines, laid_out(trays, opened) + wrapped)
  Pick { trays: opened, wrapped, surplus }
}

fn add_lines(edit lacking: [Pieces], lines: [Line]) {
  claim every instrument: InstrumentId {
    counted(lacking, instrument) == counted(old lacking, instrument) + count_in(lines, instrument)
  }

  for line in lines { lacking[line.instrument] += line.quantity }
}

// Supplying more of an instrument than is lacking leaves none lacking.
fn supply_lines(edit lacking: [Pieces], lines: [Line]) {
  claim every instrument: InstrumentId {
    counted(lacking, instrument)
      == max(0, counted(old lacking, instrument) - count_in(lines, instrument))
  }

  for line in lines {
    lacking[line.instrument] = lacking[line.instrument].saturating_sub(line.quantity)
  }
}

// Moves what's lacking of these lines' instruments into a list.
fn take_lines(edit lacking: [Pieces], lines: [Line]) -> List<Line> {
  claim every instrument: InstrumentId {
    counted(lacking, instrument) + count_in(result, instrument) == counted(old lacking, instrument)
      and (counted(lacking, instrument) == 0 or count_in(lines, instrument) == 0)
  }

  var taken = List<Line>()
  for line in lines {
    quantity = replace(edit lacking[line.instrument], 0)
    if quantity > 0 { taken.push(Line { ..line, quantity }) }
  }

  taken
}

pub fn Pick.wrapped_pieces(self) -> Int { @wrapped.sum(line => Int(line.quantity)) }

// A year's work.
pub data Totals {
  trays_kept: i128 = 0,
  trays_opened: i128 = 0,
  cleaned: i128 = 0,
  surplus: i128 = 0,
  wrapped: i128 = 0,
}

pub spec fn pieces_received(trays: [Kit], pick: Pick) -> Int {
  pieces_on_trays(trays, pick.trays) + pieces_in(pick.wrapped)
}

// Adds up an amount for each case in a year, of the first so many procedures.
pub spec fn Tally.in_a_year(self, hospital: Hospital, count: Int, amount: fn(Pick) -> Int) -> Int {
  range_list(0, count).sum(id => {
    cases = hospital.procedures.get(id)?.per_year else 0
    if @picks.get(id) is some(pick) { cases * amount(pick) } else { 0 }
  })
}

pub spec fn Tally.comes_to(self, hospital: Hospital, count: Int, totals: Totals) -> Bool {
  totals.trays_kept == kept_count(@trays)
    and totals.trays_opened == @in_a_year(hospital, count, pick => pick.trays.size)
    and totals.cleaned == @in_a_year(hospital, count, pick => pieces_received(@trays, pick))
    and totals.surplus == @in_a_year(hospital, count, pick => pick.surplus)
    and totals.wrapped == @in_a_year(hospital, count, pick => pieces_in(pick.wrapped))
}

pub fn Tally.totals(self, hospital: Hospital) -> Totals {
  claim @comes_to(hospital, @picks.size, result)

  var totals = Totals { trays_kept: @trays.count(tray => not tray.is_empty()) }
  for id, pick in @picks {
    invariant @comes_to(hospital, id, totals)

    cases = i128(hospital.procedures[id].per_year)
    from_trays = pick.trays.sum(tray => Int(@trays[tray].pieces))
    prove from_trays == pieces_on_trays(@trays, pick.trays)
    totals.trays_opened += cases * pick.trays.size
    totals.cleaned += cases * (from_trays + pick.wrapped_pieces())
    totals.surplus += cases * pick.surplus
    totals.wrapped += cases * pick.wrapped_pieces()
  }

  totals
}

pub fn Totals.cost(self, policy: Policy) -> YearlyCents {
  @trays_kept * policy.upkeep.units
    + @trays_opened * policy.open.units
    + @cleaned * policy.clean.units
    + @wrapped * policy.wrap.units
}

// The year's totals at the four prices come to the same as the cost of each case, added up.
pub proof fn cost_is_yearly_cost(
  hospital: Hospital,
  policy: Policy,
  layout: Layout,
  tally: Tally,
  totals: Totals,
) {
  require tally.is_of(hospital, layout), tally.comes_to(hospital, tally.picks.size, totals)
  require every opened in layout.opened { can_open(layout.trays, opened) }
  claim totals.cost(policy) == yearly_cost(hospital, policy, layout.trays, layout.opened)

  cost_of_first(hospital, policy, layout, tally, tally.picks.size)
}
