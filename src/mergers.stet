// Proposes mergers of two trays.
import ./draft { Change, Draft }
import ./grid { Grid }
import ./hospital { ProcedureId, TrayId }
import ./kit { Kit }
import ./needs { Needs }
import ./partners { upkeep_at_stake }
import ./repack { Packer }
import ./spares { Sparer }

const newcomers_per_merger = 16

// Returns the merger of two trays, if it saves more than retiring an unopened one of them would.
// `all_needs` has a column for each procedure.
pub fn merger(draft: Draft, edit packer: Packer, all_needs: Grid, a: TrayId, b: TrayId) -> Change? {
  if not draft.is_kept(a) or not draft.is_kept(b) { return none }
  (shelf, rates) = (draft.shelf, draft.policy.rates())
  (kept, absorbed) = if prominence(draft, a) >= prominence(draft, b) { (a, b) } else { (b, a) }
  openers = draft.openers_in_turn([a, b])
  contents = packer.repack(draft, [a, b], :costly)
  if contents.is_empty() { return none }
  tray_cost = rates.tray(contents.pieces)

  // Those who open either tray now open the merged one, unless they're better off without it.
  var opened = Map<ProcedureId, List<TrayId>>()
  for id in openers {
    others = draft.setups[id].opened.filter(tray => tray != a and tray != b)
    missing = shelf.missing(draft.needs(id), others)
    supplied = missing.pieces - missing.minus(contents).pieces
    opened[id] = if tray_cost < rates.wrapped_piece * supplied { others + [kept] } else { others }
  }

  var sparer = Sparer.new()
  for id in likely_newcomers(draft, all_needs, contents, [a, b]) {
    rest = Needs.of(draft.needs(id).minus(contents))
    choice = sparer.without_spare_trays(shelf, rest, draft.setups[id].opened, rates.wrapped_piece)
    if tray_cost + choice.cost < draft.setups[id].cost { opened[id] = choice.trays + [kept] }
  }

  change = Change { action: :merge(kept, absorbed), contents, opened }
  saved_anyway = draft.policy.upkeep.units - upkeep_at_stake(draft, absorbed)
  if draft.saving(change) > saved_anyway { change } else { none }
}

// Compares a merged tray with every procedure. Of those that open neither of its two trays and
// could gain by it, returns the few that would leave the least surplus. If the merger is accepted,
// the next round of choices offers it to the rest.
fn likely_newcomers(
  draft: Draft,
  all_needs: Grid,
  contents: Kit,
  replaced: [TrayId],
) -> List<ProcedureId> {
  rates = draft.policy.rates()
  tray_cost = rates.tray(contents.pieces)
  var overlaps = List.filled(all_needs.width(), u16(0))
  all_needs.compare(contents.lines, all_needs.blocks, edit overlaps)
  var newcomers = List<ProcedureId>()
  for id, overlap in overlaps {
    if tray_cost >= rates.wrapped_piece * overlap { continue }
    least_cost = tray_cost + rates.clean * (draft.needs(id).pieces - overlap)
    if least_cost < draft.setups[id].cost
        and not draft.setups[id].opened.any(tray => replaced.has(tray)) {
      newcomers.push(id)
    }
  }

  newcomers.sort_by_int(id => contents.pieces - overlaps[id])
  newcomers.truncate(newcomers_per_merger)
  newcomers
}

// A merged tray keeps the name of the larger of its two, unless nobody opens that one.
fn prominence(draft: Draft, tray: TrayId) -> (Bool, Int) {
  (not draft.openers[tray].is_empty(), Int(draft.shelf.trays[tray].pieces))
}
