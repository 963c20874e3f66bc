// Finds the pairs of trays that are worth trying as mergers.
//
// A large hospital has millions of pairs. Each tray is compared with all the others by SIMD, to
// estimate what a merger would save. The estimates only rank its partners, so floats are good
// enough.
import masks
import ./batches { in_batches }
import ./draft { Draft }
import ./hospital { DraftTrayId }
import ./kit { Line, Pieces }
import ./needs { Vector }

const partners_per_tray = 8

// Returns each promising pair once, with the lower id first.
pub fn promising_pairs(draft: Draft) -> List<(DraftTrayId, DraftTrayId)> {
  columns = Columns.of(draft)
  partners = in_batches(draft.shelf.trays.size, 16, (start, end) => {
    var matcher = Matcher.new(draft)
    List.filled_by(end - start, at => matcher.best_partners(draft, columns, start + at))
  })

  var pairs = List<(DraftTrayId, DraftTrayId)>()
  for tray, others in partners {
    for other in others {
      if other > tray or not partners[other].has(tray) {
        pairs.push((min(tray, other), max(tray, other)))
      }
    }
  }

  pairs
}

// These have an item for each column of the shelf's grid.
type Columns {
  cases: List<F64>,   // how often it's opened in a year
  upkeep: List<F64>,  // what's at stake, and minus infinity where no tray can be merged
}

fn Columns.of(draft: Draft) -> Columns {
  width = draft.shelf.rack.grid.width()
  var cases = List.filled(width, 0.0), upkeep = List.filled(width, -F64.infinity())
  for tray, openers in draft.openers {
    cases[tray] = F64(openers.sum(id => draft.per_year(id)))
    if draft.can_change(tray) { upkeep[tray] = F64(upkeep_at_stake(draft, tray)) }
  }

  Columns { cases, upkeep }
}

// A tray that nobody opens will be retired anyway, so its upkeep is no reason to merge it.
pub fn upkeep_at_stake(draft: Draft, tray: DraftTrayId) -> Int {
  if draft.openers[tray].is_empty() { 0 } else { draft.policy.upkeep.units }
}

// Scratch space. A partner helps if it's opened in the same cases, which `together` counts, or if
// it has what those cases get wrapped, which `unwrapping` prices.
type Matcher {
  together: List<F64>,
  unwrapping: List<F64>,
  overlaps: List<Pieces>,
  missing: List<Vector> = [],
  lines: List<Line> = [],
}

fn Matcher.new(draft: Draft) -> Matcher {
  zeros = List.filled(draft.shelf.rack.grid.width(), 0.0)
  Matcher { together: zeros, unwrapping: zeros, overlaps: List.filled(zeros.size, Pieces(0)) }
}

fn Matcher.best_partners(
  edit self,
  draft: Draft,
  columns: Columns,
  tray: DraftTrayId,
) -> List<DraftTrayId> {
  if draft.openers[tray].is_empty() or draft.locks.trays[tray] { return [] }
  (grid, policy) = (draft.shelf.rack.grid, draft.policy)
  (clean, wrap) = (F64(policy.clean.units), F64(policy.wrap.units))
  var is_unwrapping = false
  for id in draft.openers_in_turn([tray]) {
    setup = draft.setups[id]
    for other in setup.opened { @together[other] += F64(setup.per_year) }
    benefit = (clean + wrap) * F64(setup.per_year) - clean * columns.cases[tray]
    if benefit <= 0.0 { continue }

    @missing.clear()
    for at in 0..setup.needs.size() { @missing.push(setup.missing_without(at, [])) }
    setup.needs.list(@missing, edit @lines)
    if @lines.is_empty() { continue }
    grid.compare(@lines, grid.blocks, edit @overlaps)
    add_scaled(edit @unwrapping, benefit, @overlaps)
    is_unwrapping = true
  }

  grid.compare(draft.shelf.trays[tray].lines, grid.blocks, edit @overlaps)
  best = @best_estimates(draft, columns, tray)

  if is_unwrapping { @unwrapping.fill(0.0) }
  for id in draft.openers[tray] {
    for other in draft.setups[id].opened { @together[other] = 0.0 }
  }

  best
}

simd fn add_scaled(edit sums: [F64], scale: F64, counts: [Pieces]) {
  require counts.size == sums.size

  for at, count in counts { sums[at] += scale * F64(i32(count)) }
}

// Of equal estimates, the lower id comes first.
simd fn Matcher.best_estimates(
  self,
  draft: Draft,
  columns: Columns,
  tray: DraftTrayId,
) -> List<DraftTrayId> {
  policy = draft.policy
  (clean, wrap, open) = (F64(policy.clean.units), F64(policy.wrap.units), F64(policy.open.units))
  (our_cases, our_pieces) = (columns.cases[tray], F64(draft.shelf.rack.pieces[tray]))
  var best = [(-F64.infinity(), DraftTrayId(0)); partners_per_tray]
  for start in 0..@overlaps.size by 16 {
    end = start + 16
    (cases, upkeep) = (columns.cases[start..end], columns.upkeep[start..end])
    (together, unwrapping) = (@together[start..end], @unwrapping[start..end])
    (overlaps, pieces) = (@overlaps[start..end], draft.shelf.rack.pieces[start..end])
    var estimates = [0.0; 16]
    for k in 0..16 {
      // A piece that only one of the two has is either cleaned in the other's cases too, or
      // wrapped.
      our_piece = lesser(clean * (cases[k] - together[k]), wrap * our_cases)
      their_piece = lesser(clean * (our_cases - together[k]), wrap * cases[k])
      shared = F64(i32(overlaps[k]))
      loss = our_piece * (our_pieces - shared) + their_piece * (F64(i32(pieces[k])) - shared)
      estimates[k] = upkeep[k] + open * together[k] + unwrapping[k] - loss
    }

    to_beat = best[partners_per_tray - 1].0
    var found = u64(masks.bitmask_x16(k => estimates[k] > to_beat))
    while found != 0 {
      k = masks.first_set_bit(found)
      found = masks.clear_first_set_bit(found)
      if start + k != tray { rank(edit best, estimates[k], start + k) }
    }
  }

  best.filter_map(((estimate, other)) => if estimate > -F64.infinity() { other } else { none })
}

// Unlike `min`, this is one instruction. There are no NaNs here.
inline fn lesser(a: F64, b: F64) -> F64 {
  if a < b { a } else { b }
}

fn rank(edit best: [(F64, DraftTrayId); partners_per_tray], estimate: F64, other: DraftTrayId) {
  var at = partners_per_tray
  while at > 0 and best[at - 1].0 < estimate {
    if at < partners_per_tray { best[at] = best[at - 1] }
    at -= 1
  }

  if at < partners_per_tray { best[at] = (estimate, other) }
}
