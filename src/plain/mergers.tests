// The plain mergers, which are all worked out afresh in every round.
import ./draft { Change, Draft }
import ../hospital { DraftTrayId, ProcedureId }
import ../kit { Kit }
import ./kits { subtract }
import ./repack { repack }
import ./shelf { shared_pieces }

const partners_per_tray = 8
const newcomers_per_merger = 16

// Returns each promising pair once, with the lower id first.
pub fn promising_pairs(draft: Draft) -> List<(DraftTrayId, DraftTrayId)> {
  cases = draft.openers.map(openers => F64(openers.sum(id => draft.per_year(id))))
  var pairs = Set<(DraftTrayId, DraftTrayId)>()
  for tray, partners in List.filled_by(cases.size, tray => best_partners(draft, tray, cases)) {
    for partner in partners { pairs.add((min(tray, partner), max(tray, partner))) }
  }

  pairs.keys()
}

// `cases` is how often each tray is opened in a year. The estimates only rank the partners, so
// floats are good enough.
fn best_partners(draft: Draft, tray: DraftTrayId, cases: [F64]) -> List<DraftTrayId> {
  if draft.openers[tray].is_empty() or draft.is_tray_locked(tray) { return [] }
  (shelf, policy) = (draft.shelf, draft.policy)
  (clean, wrap) = (F64(policy.clean.units), F64(policy.wrap.units))

  // A partner helps if it's opened in the same cases, or if it has what those cases get wrapped.
  var together = List.filled(cases.size, 0.0), unwrapping = List.filled(cases.size, 0.0)
  for id in draft.openers[tray] {
    per_year = F64(draft.per_year(id))
    for other in draft.opened[id] { together[other] += per_year }
    benefit = (clean + wrap) * per_year - clean * cases[tray]
    if benefit <= 0.0 { continue }
    for other, shared in shelf.overlaps(shelf.missing(draft.needs(id), draft.opened[id])) {
      unwrapping[other] += benefit * F64(shared)
    }
  }

  var best = List<(F64, DraftTrayId)>()
  for other, shared in shelf.overlaps(shelf.trays[tray]) {
    if other == tray or not draft.is_kept(other) or draft.is_tray_locked(other) { continue }

    // A piece that only one of the two has is either cleaned in the other's cases too, or wrapped.
    our_piece = min(clean * (cases[other] - together[other]), wrap * cases[tray])
    their_piece = min(clean * (cases[tray] - together[other]), wrap * cases[other])
    loss = our_piece * F64(shelf.trays[tray].pieces - shared)
      + their_piece * F64(shelf.trays[other].pieces - shared)
    fewer_trays = F64(upkeep_at_stake(draft, other)) + F64(policy.open.units) * together[other]
    estimate = fewer_trays + unwrapping[other] - loss

    if best.size == partners_per_tray and estimate <= best[partners_per_tray - 1].0 { continue }
    best.insert(best.partition_point(((higher, _)) => higher >= estimate), (estimate, other))
    best.truncate(partners_per_tray)
  }

  best.map(((_, other)) => other)
}

// A tray that nobody opens will be retired anyway, so its upkeep is no reason to merge it.
fn upkeep_at_stake(draft: Draft, tray: DraftTrayId) -> Int {
  if draft.openers[tray].is_empty() { 0 } else { draft.policy.upkeep.units }
}

// Returns the merger of two trays, if it saves more than retiring an unopened one of them would.
pub fn merger(draft: Draft, a: DraftTrayId, b: DraftTrayId) -> Change? {
  if not draft.is_kept(a) or not draft.is_kept(b) { return none }
  (shelf, rates) = (draft.shelf, draft.policy.rates())
  (kept, absorbed) = if prominence(draft, a) >= prominence(draft, b) { (a, b) } else { (b, a) }
  openers = draft.openers[a] + draft.openers[b].filter(id => not draft.opened[id].has(a))
  contents = repack(draft, [a, b], openers, :costly)
  if contents.is_empty() { return none }
  tray_cost = rates.tray(contents.pieces)

  // Those who open either tray now open the merged one, unless they're better off without it.
  var opened = Map<ProcedureId, List<DraftTrayId>>()
  for id in openers {
    others = draft.opened[id].filter(tray => tray != a and tray != b)
    missing = shelf.missing(draft.needs(id), others)
    supplied = missing.pieces - subtract(missing, contents).pieces
    opened[id] = if tray_cost < rates.wrapped_piece * supplied { others + [kept] } else { others }
  }

  for id in likely_newcomers(draft, contents, [a, b]) {
    choice = shelf.without_spare_trays(subtract(draft.needs(id), contents), draft.opened[id], rates)
    if tray_cost + choice.cost < draft.case_costs[id] { opened[id] = choice.trays + [kept] }
  }

  change = Change { action: :merge(kept, absorbed), contents, opened }
  saved_anyway = draft.policy.upkeep.units - upkeep_at_stake(draft, absorbed)
  if draft.saving(change) > saved_anyway { change } else { none }
}

// Compares a merged tray with every unlocked procedure that has cases. Of those that open neither
// of its two trays and could gain by it, returns the few that would leave the least surplus. If the
// merger is accepted, the next round of choices offers it to the rest.
fn likely_newcomers(draft: Draft, contents: Kit, replaced: [DraftTrayId]) -> List<ProcedureId> {
  rates = draft.policy.rates()
  tray_cost = rates.tray(contents.pieces)
  overlaps = draft.hospital.procedures.map(procedure => shared_pieces(procedure.needs, contents))
  var newcomers = List<ProcedureId>()
  for id, shared in overlaps {
    if draft.per_year(id) == 0 or draft.is_procedure_locked(id) { continue }
    if tray_cost >= rates.wrapped_piece * shared { continue }
    least_cost = tray_cost + rates.clean * (draft.needs(id).pieces - shared)
    if least_cost < draft.case_costs[id] and not draft.opened[id].any(tray => replaced.has(tray)) {
      newcomers.push(id)
    }
  }

  newcomers.sort_by_int(id => contents.pieces - overlaps[id])
  newcomers.truncate(newcomers_per_merger)
  newcomers
}

// A merged tray keeps the id of the larger of its two, unless nobody opens that one.
fn prominence(draft: Draft, tray: DraftTrayId) -> (Bool, Int) {
  (not draft.openers[tray].is_empty(), Int(draft.shelf.trays[tray].pieces))
}
