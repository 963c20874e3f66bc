// Packs the promising pairs of trays, and makes the mergers that save the most first.
//
// Many pairs come up again in the next round, with little changed. So each keeps its working, and
// does again only the part that a change has reached. That saves up to a tenth of a run's time, for
// a quarter of its memory.
import parallel
import ./draft { Change, Draft }
import ./grid { Grid }
import ./hospital { DraftTrayId, ProcedureId }
import ./kit { Kit }
import ./newcomers { Scout, Shortlist }
import ./ordering { best_first }
import ./partners { promising_pairs, upkeep_at_stake }
import ./policy { YearlyCents }
import ./repack { Packer }
import ./wants { Wants }

// The pairs are shared among the cores in this many parts, of about equal work. Packing a pair is
// about as much work as this many openers are.
const part_count = 64
const work_per_pair = 20

type Proposal {
  trays: [DraftTrayId; 2],
  packed_at: Size? = none,  // how many steps had been taken
  contents: Kit = Kit.empty(),
  openers_saving: YearlyCents = 0,
  shortlist: Shortlist = Shortlist.new(),
  saving: YearlyCents = 0,
}

pub type Mergers { proposals: List<Proposal> = [] }

pub fn Mergers.new() -> Mergers { Mergers {} }

// `wants` is by tray, and fresh. `all_needs` has a column for each procedure.
pub fn Mergers.merge(edit self, edit draft: Draft, edit wants: [Wants], all_needs: Grid) {
  @renew(promising_pairs(draft))
  parallel.parts(edit @proposals, equal_parts(draft, @proposals), (_, edit part) => {
    if part.is_empty() { return }
    var packer = Packer.new(draft), scout = Scout.new(all_needs)
    for at in 0..part.size {
      part.edit_item(at, (edit before, edit proposal, _) => {
        proposal.pack(draft, wants, edit packer)
        if edit before.last() is some(last) {
          proposal.share_shortlist(last)
          last.shortlist.forget_if_long()
        }

        proposal.price(draft, edit scout)
      })
    }
  })

  var packer = Packer.new(draft), scout = Scout.new(all_needs)
  for at in best_first(@proposals.map(proposal => proposal.saving)) {
    // An earlier merger may have changed these trays or their openers, so it's worked out again.
    edit proposal = @proposals[at]
    if not proposal.trays.all(tray => draft.is_kept(tray)) { continue }
    for tray in proposal.trays { wants[tray].refresh(draft, tray) }
    proposal.pack(draft, wants, edit packer)
    proposal.price(draft, edit scout)
    if proposal.saving > 0 {
      draft.accept(proposal.change(draft, wants, edit packer, edit scout))
    }
  }

  @proposals.retain(proposal => proposal.trays.all(tray => draft.is_kept(tray)))
  @proposals.shrink_to_fit()
}

// Keeps the last round's working for the pairs that have come up again.
fn Mergers.renew(edit self, pairs: [(DraftTrayId, DraftTrayId)]) {
  var earlier = @proposals.take()
  positions = Map.of_pairs(List.filled_by(earlier.size, at => (earlier[at].trays, at)))
  @proposals = pairs.map(((a, b)) => {
    fresh = Proposal { trays: [a, b] }
    if positions.get([a, b]) is some(at) { replace(edit earlier[at], fresh) } else { fresh }
  })
}

// Returns where each part starts, and where the last one ends.
fn equal_parts(draft: Draft, proposals: [Proposal]) -> List<Int> {
  work = proposals.map(proposal => {
    work_per_pair + proposal.trays.sum(tray => Int(draft.openers[tray].size))
  })

  share = max(work.sum() / part_count, 10 * work_per_pair)
  var bounds: List<Int> = [0], so_far = 0
  for at, amount in work {
    so_far += amount
    if so_far >= share * bounds.size { bounds.push(at + 1) }
  }

  bounds + [work.size]
}

// Sets the saving, which is 0 unless it's more than retiring an unopened one of the trays would
// save.
fn Proposal.price(edit self, draft: Draft, edit scout: Scout) {
  @saving = 0
  if @contents.is_empty() { return }

  var saving = @openers_saving + draft.policy.upkeep.units
  scout.each_newcomer(draft, @contents, @trays, edit @shortlist, (id, gain, _) => {
    saving += i128(draft.per_year(id)) * gain
  })

  (_, absorbed) = @kept_and_absorbed(draft)
  saved_anyway = draft.policy.upkeep.units - upkeep_at_stake(draft, absorbed)
  if saving > saved_anyway { @saving = saving }
}

// Those who open either tray now open the merged one, unless they're better off without it.
fn Proposal.pack(edit self, draft: Draft, wants: [Wants], edit packer: Packer) {
  if @packed_at is some(at) and @trays.all(tray => draft.stamps.changed_at[tray] <= at) { return }
  contents = packer.repack(draft, wants, @trays, :costly)
  if contents != @contents { (@contents, @shortlist) = (contents, Shortlist.new()) }
  @packed_at = draft.steps.size

  rates = draft.shelf.rates
  tray_cost = rates.tray(@contents.pieces)
  @openers_saving = 0
  packer.each_opener(draft, wants, @trays, @contents, (opener, old_cost, supplied) => {
    old_benefit = rates.wrapped_piece * opener.supplied - old_cost
    new_benefit = max(rates.wrapped_piece * supplied - tray_cost, 0)
    @openers_saving += i128(opener.per_year) * (new_benefit - old_benefit)
  })
}

// A tray often comes to the same contents with one small partner after another.
fn Proposal.share_shortlist(edit self, other: Proposal) {
  if @shortlist.is_new() and @contents == other.contents { @shortlist = other.shortlist }
}

// Spells out a proposal that has just been worked out.
fn Proposal.change(
  edit self,
  draft: Draft,
  wants: [Wants],
  edit packer: Packer,
  edit scout: Scout,
) -> Change {
  (kept, absorbed) = @kept_and_absorbed(draft)
  var opened = Map<ProcedureId, List<DraftTrayId>>()
  for id in draft.openers_in_turn(@trays) {
    opened[id] = draft.setups[id].opened.filter(tray => not @trays.has(tray))
  }

  contents = packer.repack(draft, wants, @trays, :costly)
  break_even = draft.shelf.rates.break_even(contents.pieces)
  packer.each_opener(draft, wants, @trays, contents, (opener, _, supplied) => {
    if supplied > break_even { opened[opener.id].push(kept) }
  })

  scout.each_newcomer(draft, contents, @trays, edit @shortlist, (id, _, others) => {
    opened[id] = others + [kept]
  })

  Change { action: :merge(kept, absorbed), contents, opened }
}

// A merged tray keeps the id of the larger of its two, unless nobody opens that one. It's only
// named once the search is over.
fn Proposal.kept_and_absorbed(self, draft: Draft) -> (DraftTrayId, DraftTrayId) {
  [a, b] = @trays
  if prominence(draft, a) >= prominence(draft, b) { (a, b) } else { (b, a) }
}

fn prominence(draft: Draft, tray: DraftTrayId) -> (Bool, Int) {
  (not draft.openers[tray].is_empty(), Int(draft.shelf.rack.pieces[tray]))
}
