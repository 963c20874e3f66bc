// The plain packing of a tray, which sorts all that its openers would take from it.
import ./draft { Draft }
import ../hospital { DraftTrayId, ProcedureId }
import ../kit { InstrumentId, Kit, Line, Pieces, max_pieces }
import ../policy { YearlyCents }

pub type Trimming =
  | unneeded  // Take off only what no opener requires.
  | costly    // Also take off what's cheaper to wrap for the few that require it.

// A procedure would take this many of an instrument from the tray, in this many cases a year.
type Demand { instrument: InstrumentId, quantity: Pieces, cases: Int }

// Some pieces of one instrument that the same procedures would take. `benefit` is how much less
// each costs a year on the tray than in a pack of its own.
type Tier { instrument: InstrumentId, count: Pieces, benefit: YearlyCents }

pub fn repack(
  draft: Draft,
  replaced: [DraftTrayId],
  openers: [ProcedureId],
  trimming: Trimming,
) -> Kit {
  rates = draft.policy.rates()
  cleaning = i128(rates.clean) * openers.sum(id => draft.per_year(id))
  demands = demands_on(draft, replaced, openers)

  // Going down from an instrument's largest demand, each further piece is taken in more cases.
  var tiers = List<Tier>()
  for same in demands.chunks_by(demand => demand.instrument) {
    var cases = 0
    for at, demand in reverse same {
      cases += demand.cases
      count = demand.quantity - if at == 0 { 0 } else { same[at - 1].quantity }
      if count == 0 { continue }
      benefit = i128(rates.wrapped_piece) * cases - cleaning
      if benefit >= 0 or trimming is :unneeded {
        tiers.push(Tier { instrument: demand.instrument, count, benefit })
      }
    }
  }

  fill(draft, tiers)
}

// Returns what the openers' other trays don't supply, in order of instrument and then of quantity.
fn demands_on(draft: Draft, replaced: [DraftTrayId], openers: [ProcedureId]) -> List<Demand> {
  stock = stock_of(draft, replaced)
  var demands = List<Demand>()
  for id in openers {
    others = draft.opened[id].filter(tray => not replaced.has(tray))
    for line in draft.shelf.missing(draft.needs(id), others).lines {
      available = stock.get(line.instrument) else continue
      quantity = Pieces(min(Int(line.quantity), available))
      demands.push(Demand { instrument: line.instrument, quantity, cases: draft.per_year(id) })
    }
  }

  demands.sort_by_int(demand => (Int(demand.instrument) << 16) | demand.quantity)
  demands
}

// All that these trays' pools hold today, so that a piece that was trimmed too early can go back.
fn stock_of(draft: Draft, trays: [DraftTrayId]) -> Map<InstrumentId, Int> {
  var stock = Map<InstrumentId, Int>()
  for source in trays.flat_map(tray => copy draft.pools[tray]) {
    for line in draft.hospital.trays[source].contents.lines {
      stock.get_or_insert(line.instrument, 0) += line.quantity
    }
  }

  stock
}

// Packs the tiers. If they don't all fit, those with the most benefit per gram go first.
fn fill(draft: Draft, take tiers: List<Tier>) -> Kit {
  instruments = draft.hospital.instruments
  var grams_left = Int(draft.policy.max_grams), pieces_left = max_pieces
  if tiers.sum(tier => i128(tier.count) * instruments[tier.instrument].grams) > grams_left {
    tiers.sort_by(tier => -F64(tier.benefit) / F64(max(instruments[tier.instrument].grams, 1)))
  }

  var lines = List<Line>()
  for tier in tiers {
    grams = Int(instruments[tier.instrument].grams)
    room = if grams == 0 { pieces_left } else { min(pieces_left, grams_left / grams) }
    quantity = Pieces(min(Int(tier.count), room))
    lines.push(Line { instrument: tier.instrument, quantity })
    grams_left -= quantity * grams
    pieces_left -= quantity
  }

  Kit.of(lines) else panic("no more than max_pieces were packed")
}
