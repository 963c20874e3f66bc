// Works out what one tray should hold, if it's to replace some trays for those who open them.
import ./draft { Draft }
import ./hospital { ProcedureId, TrayId }
import ./kit { InstrumentId, Kit, Line, Pieces, max_pieces, merge_lines }
import ./needs { each_above_zero, lanes, plus, total }
import ./policy { YearlyCents }

pub type Trimming =
  | unneeded  // Take off only what no opener requires.
  | costly    // Also take off what's cheaper to wrap for the few that require it.

// An instrument that the replaced trays' sources hold today.
type Slot {
  instrument: InstrumentId = 0,
  stock: Pieces = 0,
  most_taken: Pieces = 0,  // by any one procedure
  packed: Pieces = 0,
  first_count: Size = 0,  // where its run in `cases_by_quantity` starts
}

// A procedure would take this many of a slot's instrument from the tray.
type Demand { slot: u32, quantity: Pieces }

// One that opens a replaced tray. `cost_without` is its cost per case if it opened none of them.
type Opener { id: ProcedureId, cost_without: Int, end_of_demands: Size }

// Some pieces of one instrument that the same procedures would take. Its rank is lower the more
// that each gram of them saves on the tray, against packs of their own.
type Tier { slot: u32, count: Pieces, rank: F64 }

// Scratch space, which also remembers who would take what from the last tray that it packed.
pub type Packer {
  // By instrument. Slot 0 has no stock, and stands for every instrument that has no slot.
  slot_of: List<u32>,
  slots: List<Slot> = [],
  // For each slot and each quantity up to its stock, the cases a year that would take just so many.
  cases_by_quantity: List<Int> = [],
  demands: List<Demand> = [],
  openers: List<Opener> = [],
  cases: Int = 0,
  lines: List<Line> = [],
  tiers: List<Tier> = [],
}

pub fn Packer.new(draft: Draft) -> Packer {
  Packer { slot_of: List.filled(draft.hospital.instruments.size, u32(0)) }
}

// Replaces one tray or two.
pub fn Packer.repack(edit self, draft: Draft, replaced: [TrayId], trimming: Trimming) -> Kit {
  @lay_out_stock(draft, replaced)
  @count_demands(draft, replaced)

  // A piece is worth its place if wrapping it for those who take it costs as much as cleaning it in
  // every case.
  rates = draft.shelf.rates
  cleaning = i128(rates.clean) * @cases
  keeps_all = trimming is :unneeded or cleaning == 0
  least_cases = if keeps_all { 0 } else { Int((cleaning - 1) / rates.wrapped_piece) + 1 }

  // Going down from an instrument's largest demand, each further piece is taken in more cases.
  var grams: i128 = 0, pieces = 0
  for edit slot in @slots {
    var cases = 0, quantity = slot.most_taken
    while quantity > 0 {
      cases += @cases_by_quantity[slot.first_count + quantity]
      if cases >= least_cases { break }
      quantity -= 1
    }

    if quantity == 0 { continue }
    grams += Int(quantity) * draft.hospital.instruments[slot.instrument].grams
    slot.packed = quantity
    pieces += quantity
  }

  if grams > draft.policy.max_grams {
    @pack_within_weight(draft, cleaning)
  } else if pieces > max_pieces {
    var room = max_pieces
    for edit slot in @slots {
      slot.packed = Pieces(min(Int(slot.packed), room))
      room -= slot.packed
    }
  }

  @lines.clear()
  for slot in @slots {
    if slot.packed > 0 {
      @lines.push(Line { instrument: slot.instrument, quantity: slot.packed })
    }
  }

  Kit.of(@lines) else panic("no more than max_pieces were packed")
}

// Passes `visit` each opener of the trays that were last replaced, what a case would cost it with
// none of them, and how many pieces the new tray would supply to it.
pub inline fn Packer.each_opener(self, visit: fn(ProcedureId, Int, Int)) {
  var start: Size = 0
  for opener in @openers {
    demands = @demands[start..opener.end_of_demands]
    supplied = demands.sum(demand => Int(min(demand.quantity, @slots[demand.slot].packed)))
    visit(opener.id, opener.cost_without, supplied)
    start = opener.end_of_demands
  }
}

// The stock is all that these trays' sources hold today, so that a piece that was trimmed too early
// can go back.
fn Packer.lay_out_stock(edit self, draft: Draft, trays: [TrayId]) {
  for slot in @slots {
    if slot.stock > 0 { @slot_of[slot.instrument] = 0 }
  }

  @slots.clear()
  @slots.push(Slot {})
  var counts: Size = 1
  second = if trays.size > 1 { draft.stocks[trays[1]][..] } else { @lines[..0] }
  merge_lines(draft.stocks[trays[0]], second, line => {
    @slot_of[line.instrument] = u32(@slots.size)
    @slots.push(Slot { instrument: line.instrument, stock: line.quantity, first_count: counts })
    counts += Int(line.quantity) + 1
  })

  @cases_by_quantity.clear()
  @cases_by_quantity.grow_to(counts, 0)
}

// Notes what the openers' other trays don't supply.
simd fn Packer.count_demands(edit self, draft: Draft, replaced: [TrayId]) {
  @demands.clear()
  @openers.clear()
  @cases = 0
  for nth, tray in replaced {
    for id in draft.openers[tray] {
      if nth > 0 and draft.opens(id, replaced[0]) { continue }
      setup = draft.setups[id]
      var all_missing = [Pieces(0); lanes]
      for at, instruments in setup.needs.instruments {
        missing = setup.missing_without(at, replaced)
        all_missing = plus(all_missing, missing)
        each_above_zero(missing, k => @count_demand(instruments[k], missing[k], setup.per_year))
      }

      cost_without = setup.tray_costs_without(draft.shelf, replaced)
        + draft.shelf.rates.wrapped_piece * total(all_missing)
      @openers.push(Opener { id, cost_without, end_of_demands: @demands.size })
      @cases += setup.per_year
    }
  }
}

inline fn Packer.count_demand(edit self, instrument: InstrumentId, missing: Pieces, cases: Int) {
  at = @slot_of[instrument]
  edit slot = @slots[at]
  quantity = min(missing, slot.stock)
  slot.most_taken = max(slot.most_taken, quantity)
  @cases_by_quantity[slot.first_count + quantity] += cases
  @demands.push(Demand { slot: at, quantity })
}

// Packs again what didn't all fit. The pieces with the most benefit per gram go first.
fn Packer.pack_within_weight(edit self, draft: Draft, cleaning: YearlyCents) {
  instruments = draft.hospital.instruments
  @tiers.clear()
  for at, edit slot in @slots {
    if slot.packed == 0 { continue }
    grams = F64(max(instruments[slot.instrument].grams, 1))
    var cases = 0
    for quantity in reverse 1..=Int(slot.most_taken) {
      more = @cases_by_quantity[slot.first_count + quantity]
      cases += more
      if quantity > slot.packed { continue }
      if quantity < slot.packed and more == 0 {
        @tiers[@tiers.size - 1].count += 1
      } else {
        benefit = i128(draft.shelf.rates.wrapped_piece) * cases - cleaning
        @tiers.push(Tier { slot: u32(at), count: 1, rank: -F64(benefit) / grams })
      }
    }

    slot.packed = 0
  }

  @tiers.sort_by(tier => tier.rank)
  var grams_left = Int(draft.policy.max_grams), pieces_left = max_pieces
  for tier in @tiers {
    edit slot = @slots[tier.slot]
    grams = Int(instruments[slot.instrument].grams)
    room = if grams == 0 { pieces_left } else { min(pieces_left, grams_left / grams) }
    quantity = Pieces(min(Int(tier.count), room))
    slot.packed += quantity
    grams_left -= quantity * grams
    pieces_left -= quantity
  }
}
