// The plain tally. It lays out what each procedure opens and counts it a line at a time, with none
// of the search's code. Everything that's printed about a procedure comes from here.
import ./hospital { Hospital, TrayId }
import ./kit { InstrumentId, Kit, Line }
import ./policy { Policy, YearlyCents }

// What each tray holds, and which trays each procedure opens. A tray that's gone is empty.
pub data Layout { trays: List<Kit>, opened: List<List<TrayId>> }

pub type Counts = Map<InstrumentId, Int>

// What's fetched for one case of a procedure, and how much of it is more than was required.
pub data Pick { trays: List<TrayId>, wrapped: Counts, surplus: Counts }

pub data Tally { trays: List<Kit>, picks: List<Pick> }

pub spec fn count_in(lines: [Line], instrument: InstrumentId) -> Int {
  lines.sum(line => if line.instrument == instrument { Int(line.quantity) } else { 0 })
}

pub spec fn counted(counts: Counts, instrument: InstrumentId) -> Int {
  counts.get(instrument) else 0
}

pub spec fn on_trays(trays: [Kit], opened: [TrayId], instrument: InstrumentId) -> Int {
  opened.sum(tray => if trays.get(tray) is some(kit) { count_in(kit.lines, instrument) } else { 0 })
}

// The procedure gets all that it requires, and its surplus is exactly what it gets beyond that.
pub spec fn is_supplied(needs: Kit, trays: [Kit], pick: Pick) -> Bool {
  every instrument: InstrumentId {
    received = on_trays(trays, pick.trays, instrument) + counted(pick.wrapped, instrument)
    required = count_in(needs.lines, instrument)
    received >= required and counted(pick.surplus, instrument) == received - required
  }
}

pub fn Tally.of(hospital: Hospital, layout: Layout) -> Tally {
  claim result.picks.size == hospital.procedures.size
  claim every id, procedure in hospital.procedures {
    is_supplied(procedure.needs, result.trays, result.picks[id])
  }

  var picks = List<Pick>()
  for id, procedure in hospital.procedures {
    picks.push(pick_for(procedure.needs, layout.trays, layout.opened[id]))
  }

  Tally { trays: layout.trays, picks }
}

fn pick_for(needs: Kit, trays: [Kit], opened: [TrayId]) -> Pick {
  claim result.trays == opened
  claim is_supplied(needs, trays, result)

  // Nothing is wrapped that the trays already supply.
  claim every instrument: InstrumentId {
    counted(result.wrapped, instrument)
      == max(0, count_in(needs.lines, instrument) - on_trays(trays, opened, instrument))
  }

  var balance = Counts()
  for at, tray in opened {
    invariant every instrument: InstrumentId {
      counted(balance, instrument) == on_trays(trays, opened[..at], instrument)
    }

    add_lines(edit balance, trays[tray].lines, 1)
  }

  add_lines(edit balance, needs.lines, -1)

  var wrapped = Counts(), surplus = Counts()
  for instrument, count in balance {
    invariant every other: InstrumentId {
      done = if _rest.has(other) { 0 } else { counted(balance, other) }
      counted(wrapped, other) == max(0, -done) and counted(surplus, other) == max(0, done)
    }

    if count < 0 { wrapped[instrument] = -count }
    if count > 0 { surplus[instrument] = count }
  }

  Pick { trays: opened, wrapped, surplus }
}

fn add_lines(edit counts: Counts, lines: [Line], sign: Int) {
  require sign == 1 or sign == -1
  claim every instrument: InstrumentId {
    counted(counts, instrument)
      == counted(old counts, instrument) + sign * count_in(lines, instrument)
  }

  for line in lines {
    counts.get_or_insert(line.instrument, 0) += sign * line.quantity
  }
}

pub fn Pick.wrapped_pieces(self) -> Int { @wrapped.values().sum() }
pub fn Pick.surplus_pieces(self) -> Int { @surplus.values().sum() }

// A year's work.
pub data Totals {
  trays_kept: i128 = 0,
  trays_opened: i128 = 0,
  cleaned: i128 = 0,
  surplus: i128 = 0,
  wrapped: i128 = 0,
}

pub fn Tally.totals(self, hospital: Hospital) -> Totals {
  var totals = Totals { trays_kept: @trays.count(tray => not tray.is_empty()) }
  for id, pick in @picks {
    cases = i128(hospital.procedures[id].per_year)
    from_trays = pick.trays.sum(tray => Int(@trays[tray].pieces))
    totals.trays_opened += cases * pick.trays.size
    totals.cleaned += cases * (from_trays + pick.wrapped_pieces())
    totals.surplus += cases * pick.surplus_pieces()
    totals.wrapped += cases * pick.wrapped_pieces()
  }

  totals
}

pub fn Totals.cost(self, policy: Policy) -> YearlyCents {
  @trays_kept * policy.upkeep.units
    + @trays_opened * policy.open.units
    + @cleaned * policy.clean.units
    + @wrapped * policy.wrap.units
}
