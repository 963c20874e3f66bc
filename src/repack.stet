// Works out what one tray should hold, if it's to replace some trays for those who open them.
import ./draft { Draft }
import ./hospital { DraftTrayId }
import ./kit { InstrumentId, Kit, Line, Pieces, max_pieces, merge_lines }
import ./policy { YearlyCents }
import ./wants { Opener, Wants }

pub type Trimming =
  | unneeded  // Take off only what no opener requires.
  | costly    // Also take off what's cheaper to wrap for the few that require it.

// An instrument that the replaced trays' pools hold today.
type Slot {
  instrument: InstrumentId = 0,
  stock: Pieces = 0,
  most_taken: Pieces = 0,  // by any one procedure
  packed: Pieces = 0,
  first_count: Size = 0,  // where its run in `cases_by_quantity` starts
}

// Some pieces of one instrument that the same procedures would take. Its rank is lower the more
// that each gram of them saves on the tray, against packs of their own.
type Tier { slot: u32, count: Pieces, rank: F64 }

// Scratch space, which also remembers the last tray that it packed.
pub type Packer {
  // By instrument. Slot 0 has no stock, and stands for every instrument that has no slot.
  slot_of: List<u32>,
  slots: List<Slot> = [],
  // For each slot and each quantity up to its stock, the cases a year that would take just so many.
  cases_by_quantity: List<Int> = [],
  // Those who open both of the trays, and which of each tray's own openers they are.
  joint: Wants = Wants.new(),
  is_joint: List<Bool> = [],
  lines: List<Line> = [],
  tiers: List<Tier> = [],
}

pub fn Packer.new(draft: Draft) -> Packer {
  Packer { slot_of: List.filled(draft.hospital.instruments.size, u32(0)) }
}

// Replaces one tray or two. `wants` is by tray, and has to be fresh for these.
pub fn Packer.repack(
  edit self,
  draft: Draft,
  wants: [Wants],
  replaced: [DraftTrayId],
  trimming: Trimming,
) -> Kit {
  @lay_out_stock(draft, replaced)
  @find_joint_openers(draft, replaced)
  var all_cases = 0
  each_once(wants, replaced, @joint, @is_joint, (opener, lines, _) => {
    all_cases += opener.per_year
    count_demands(lines, opener.per_year, @slot_of, edit @slots, edit @cases_by_quantity)
  })

  // A piece is worth its place if wrapping it for those who take it costs as much as cleaning it in
  // every case.
  rates = draft.shelf.rates
  cleaning = i128(rates.clean) * all_cases
  keeps_all = trimming is :unneeded or cleaning == 0
  least_cases = if keeps_all { 0 } else { Int((cleaning - 1) / rates.wrapped_piece) + 1 }

  // Going down from an instrument's largest demand, each further piece is taken in more cases.
  var grams: i128 = 0, pieces = 0
  for edit slot in @slots {
    var cases = 0, quantity = slot.most_taken
    while quantity > 0 {
      cases += @cases_by_quantity[slot.first_count + quantity]
      if cases >= least_cases { break }
      quantity -= 1
    }

    if quantity == 0 { continue }
    grams += Int(quantity) * draft.grams[slot.instrument]
    slot.packed = quantity
    pieces += quantity
  }

  if grams > draft.policy.max_grams {
    @pack_within_weight(draft, cleaning)
  } else if pieces > max_pieces {
    var room = max_pieces
    for edit slot in @slots {
      slot.packed = Pieces(min(Int(slot.packed), room))
      room -= slot.packed
    }
  }

  @lines.clear()
  for slot in @slots {
    if slot.packed > 0 {
      @lines.push(Line { instrument: slot.instrument, quantity: slot.packed })
    }
  }

  Kit.of(@lines) else panic("no more than max_pieces were packed")
}

// Passes `visit` each opener of the trays that were last replaced, what it pays to open them, and
// how many pieces the new tray would supply to it.
pub inline fn Packer.each_opener(
  self,
  draft: Draft,
  wants: [Wants],
  replaced: [DraftTrayId],
  contents: Kit,
  visit: fn(Opener, Int, Int),
) {
  // A merger often just leaves one of its trays as it is.
  unchanged = replaced.first_where(tray => draft.shelf.trays[tray] == contents) else -1
  each_once(wants, replaced, @joint, @is_joint, (opener, lines, opened) => {
    supplied = if opened.size == 1 and opened[0] == unchanged {
      opener.supplied
    } else {
      lines.sum(line => Int(min(line.quantity, @slots[@slot_of[line.instrument]].packed)))
    }

    visit(opener, opened.sum(tray => draft.shelf.cost(tray)), supplied)
  })
}

// Passes `visit` each opener, what it would lack without the replaced trays, and which it opens.
inline fn each_once(
  wants: [Wants],
  replaced: [DraftTrayId],
  joint: Wants,
  is_joint: [Bool],
  visit: fn(Opener, [Line], [DraftTrayId]),
) {
  var at: Size = 0
  for nth, tray in replaced {
    own = wants[tray]
    for opener in own.openers {
      if not is_joint[at] { visit(opener, own.lines_of(opener), replaced[nth..nth + 1]) }
      at += 1
    }
  }

  for opener in joint.openers { visit(opener, joint.lines_of(opener), replaced) }
}

fn Packer.find_joint_openers(edit self, draft: Draft, replaced: [DraftTrayId]) {
  @joint.clear()
  @is_joint.clear()
  @is_joint.grow_to(replaced.sum(tray => Int(draft.openers[tray].size)), false)
  [a, b] = replaced else return
  (first, second) = (draft.openers[a][..], draft.openers[b][..])
  (fewer, other) = if first.size <= second.size { (first, b) } else { (second, a) }
  for id in fewer {
    if draft.opens(id, other) { @joint.add(draft, id, replaced) }
  }

  if @joint.openers.is_empty() { return }
  for at, id in first { @is_joint[at] = draft.opens(id, b) }
  for at, id in second { @is_joint[first.size + at] = draft.opens(id, a) }
}

// The stock is all that these trays' pools hold today, so that a piece that was trimmed too early
// can go back.
fn Packer.lay_out_stock(edit self, draft: Draft, trays: [DraftTrayId]) {
  for slot in @slots {
    if slot.stock > 0 { @slot_of[slot.instrument] = 0 }
  }

  @slots.clear()
  @slots.push(Slot {})
  var counts: Size = 1
  second = if trays.size > 1 { draft.stocks[trays[1]][..] } else { @lines[..0] }
  merge_lines(draft.stocks[trays[0]], second, line => {
    @slot_of[line.instrument] = u32(@slots.size)
    @slots.push(Slot { instrument: line.instrument, stock: line.quantity, first_count: counts })
    counts += Int(line.quantity) + 1
  })

  @cases_by_quantity.clear()
  @cases_by_quantity.grow_to(counts, 0)
}

inline fn count_demands(
  lines: [Line],
  cases: Int,
  slot_of: [u32],
  edit slots: [Slot],
  edit cases_by_quantity: [Int],
) {
  for line in lines {
    edit slot = slots[slot_of[line.instrument]]
    quantity = min(line.quantity, slot.stock)
    slot.most_taken = max(slot.most_taken, quantity)
    cases_by_quantity[slot.first_count + quantity] += cases
  }
}

// Packs again what didn't all fit. The pieces with the most benefit per gram go first.
fn Packer.pack_within_weight(edit self, draft: Draft, cleaning: YearlyCents) {
  @tiers.clear()
  for at, edit slot in @slots {
    if slot.packed == 0 { continue }
    grams = F64(max(draft.grams[slot.instrument], 1))
    var cases = 0
    for quantity in reverse 1..=Int(slot.most_taken) {
      more = @cases_by_quantity[slot.first_count + quantity]
      cases += more
      if quantity > slot.packed { continue }
      if quantity < slot.packed and more == 0 {
        @tiers[@tiers.size - 1].count += 1
      } else {
        benefit = i128(draft.shelf.rates.wrapped_piece) * cases - cleaning
        @tiers.push(Tier { slot: u32(at), count: 1, rank: -F64(benefit) / grams })
      }
    }

    slot.packed = 0
  }

  @tiers.sort_by(tier => tier.rank)
  var grams_left = Int(draft.policy.max_grams), pieces_left = max_pieces
  for tier in @tiers {
    edit slot = @slots[tier.slot]
    grams = Int(draft.grams[slot.instrument])
    room = if grams == 0 { pieces_left } else { min(pieces_left, grams_left / grams) }
    quantity = Pieces(min(Int(tier.count), room))
    slot.packed += quantity
    grams_left -= quantity * grams
    pieces_left -= quantity
  }
}
