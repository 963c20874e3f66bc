// Compares every procedure with every tray, and after that only with the trays that have changed.
//
// A search that runs to its end shows that nothing is cheaper than its answer. That stays true
// until the procedure's own trays serve it differently, or another tray comes to supply its pieces
// for less than the search's thresholds.
import masks
import ./batches { in_batches }
import ./choice { Chooser }
import ./draft { Change, Draft }
import ./grid { Grid }
import ./hospital { DraftTrayId, ProcedureId }
import ./kit { Pieces }
import ./rough { products_within }
import ./spares { Choice, Sparer }
import ./thresholds { Verdict }

pub type Rechooser {
  verdicts: List<Verdict>,  // by procedure
  // Their highest thresholds, by column of the procedures' grid. It's 0 unless one is active.
  highest: List<F32>,
  // How many steps had been taken at the end of the last round.
  as_of: Size? = none,
}

// `all_needs` has a column for each procedure.
pub fn Rechooser.new(draft: Draft, all_needs: Grid) -> Rechooser {
  highest = List.filled_by(all_needs.width(), id => {
    if id < draft.setups.size and draft.role(id) is :active { F32.infinity() } else { F32(0) }
  })

  Rechooser { verdicts: List.filled(draft.setups.size, Verdict.open()), highest }
}

// Whether the last round showed that no choice would save this procedure anything.
pub fn Rechooser.is_settled(self, id: ProcedureId) -> Bool { @highest[id] < F32.infinity() }

pub fn Rechooser.rechoose(edit self, edit draft: Draft, all_needs: Grid) {
  doubtful = @doubtful(draft, all_needs)
  results = in_batches(doubtful.size, 16, (start, end) => {
    var chooser = Chooser.new(draft.shelf)
    doubtful[start..end].map(id => {
      choice = chooser.cheaper(draft.setups[id].needs, draft.setups[id].cost, [])
      (choice else shorter_card(draft, id), chooser.thresholds.verdict())
    })
  })

  for at, (found, verdict) in take results {
    id = doubtful[at]
    @highest[id] = verdict.highest
    @verdicts[id] = verdict
    choice = found else continue
    draft.accept(Change { action: :rechoose(id), opened: Map.of_pairs([(id, choice.trays)]) })
  }

  @as_of = draft.steps.size
}

// A real card may have trays to spare, which an estimate never starts with, and a search can run
// out of work before it finds anything as good as the rest of the card.
fn shorter_card(draft: Draft, id: ProcedureId) -> Choice? {
  if draft.hospital.cards is none { return none }
  (setup, shelf) = (draft.setups[id], draft.shelf)
  var sparer = Sparer.new()
  choice = sparer.without_spare_trays(shelf, setup.needs, setup.opened, shelf.rates.wrapped_piece)
  if choice.cost < setup.cost { choice } else { none }
}

// Returns the procedures that may have a cheaper choice, in order.
fn Rechooser.doubtful(self, draft: Draft, all_needs: Grid) -> List<ProcedureId> {
  // Before the first round nothing is settled, so there's no need to compare.
  as_of = @as_of else draft.steps.size
  var repacked = List<DraftTrayId>()
  for step in draft.steps[as_of..] {
    if step.action is :trim(tray) | :merge(tray, _) { repacked.push(tray) }
  }

  var is_doubtful = List.filled_by(draft.setups.size, id => {
    draft.role(id) is :active and (draft.stamps.disturbed_at[id] > as_of or not @is_settled(id))
  })

  tempted = in_batches(repacked.size, repacked.size / 16 + 1, (start, end) => {
    var overlaps = List.filled(all_needs.width(), Pieces(0)), found = List<ProcedureId>()
    var is_known = copy is_doubtful
    for tray in repacked[start..end] {
      all_needs.compare(draft.shelf.trays[tray].lines, all_needs.blocks, edit overlaps)
      @add_tempted(draft, tray, overlaps, edit is_known, edit found)
    }

    found
  })

  for id in tempted { is_doubtful[id] = true }
  List.filled_by(draft.setups.size, id => ProcedureId(id)).filter(id => is_doubtful[id])
}

// Adds the procedures that don't open the tray, and would get pieces from it under their
// thresholds.
simd fn Rechooser.add_tempted(
  self,
  draft: Draft,
  tray: DraftTrayId,
  overlaps: [Pieces],
  edit is_known: [Bool],
  edit tempted: List<ProcedureId>,
) {
  (contents, cost) = (draft.shelf.trays[tray], draft.shelf.cost(tray))
  rough_cost = F32(cost)
  for start in 0..overlaps.size by 64 {
    (shared, highest) = (overlaps[start..start + 64], @highest[start..start + 64])
    var found = products_within(shared, highest, rough_cost, F32.infinity())
    while found != 0 {
      id = start + masks.first_set_bit(found)
      found = masks.clear_first_set_bit(found)
      if is_known[id] or not @verdicts[id].is_undercut(draft.setups[id].needs, contents, cost) {
        continue
      }

      if draft.opens(id, tray) { continue }
      is_known[id] = true
      tempted.push(id)
    }
  }
}
