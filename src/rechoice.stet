// Compares every procedure with every tray, and after that only with the trays that have changed.
//
// A search that runs to its end shows that nothing is cheaper than its answer. That stays true
// until the procedure's own trays serve it differently, or another tray comes to supply its pieces
// for less than the search's threshold.
import masks
import ./batches { in_batches }
import ./choice { Chooser }
import ./draft { Change, Draft }
import ./grid { Grid }
import ./hospital { ProcedureId, TrayId }
import ./kit { Pieces }

// Far more than a product of F32s can be off by.
const margin = 1.001

pub type Rechooser {
  // By column of the procedures' grid, in cents a piece. It's infinite if there's been no search,
  // or the last one ran out of work.
  thresholds: List<F32>,
  // How many steps had been taken at the end of the last round.
  as_of: Size? = none,
}

// `all_needs` has a column for each procedure.
pub fn Rechooser.new(draft: Draft, all_needs: Grid) -> Rechooser {
  // No choice saves anything for a procedure that's never done.
  thresholds = List.filled_by(all_needs.width(), id => {
    if id < draft.setups.size and draft.per_year(id) > 0 { F32.infinity() } else { F32(0) }
  })

  Rechooser { thresholds }
}

// Whether the last round showed that no choice would save this procedure anything.
pub fn Rechooser.is_settled(self, id: ProcedureId) -> Bool { @thresholds[id] < F32.infinity() }

pub fn Rechooser.rechoose(edit self, edit draft: Draft, all_needs: Grid) {
  doubtful = @doubtful(draft, all_needs)
  results = in_batches(doubtful.size, 16, (start, end) => {
    var chooser = Chooser.new(draft.shelf)
    doubtful[start..end].map(id => {
      choice = chooser.cheaper(draft.setups[id].needs, draft.setups[id].cost, [])
      (choice, F32(chooser.threshold * margin))
    })
  })

  for at, (found, threshold) in take results {
    id = doubtful[at]
    @thresholds[id] = threshold
    choice = found else continue
    draft.accept(Change { action: :rechoose(id), opened: Map.of_pairs([(id, choice.trays)]) })
  }

  @as_of = draft.steps.size
}

// Returns the procedures that may have a cheaper choice, in order.
fn Rechooser.doubtful(self, draft: Draft, all_needs: Grid) -> List<ProcedureId> {
  // Before the first round nothing is settled, so there's no need to compare.
  var repacked = List<TrayId>()
  for step in draft.steps[(@as_of else draft.steps.size)..] {
    if step.action is :trim(tray) | :merge(tray, _) { repacked.push(tray) }
  }

  tempted = in_batches(repacked.size, 8, (start, end) => {
    var overlaps = List.filled(all_needs.width(), Pieces(0)), found = List<ProcedureId>()
    for tray in repacked[start..end] {
      all_needs.compare(draft.shelf.trays[tray].lines, all_needs.blocks, edit overlaps)
      @add_tempted(draft, tray, overlaps, edit found)
    }

    found
  })

  var is_tempted = List.filled(draft.setups.size, false)
  for id in tempted { is_tempted[id] = true }

  var doubtful = List<ProcedureId>()
  for id in 0..draft.setups.size {
    is_doubtful = is_tempted[id] or draft.disturbed_at[id] > (@as_of else 0) or not @is_settled(id)
    if is_doubtful and draft.per_year(id) > 0 { doubtful.push(id) }
  }

  doubtful
}

// Adds the procedures that don't open the tray, and would get pieces from it under their
// thresholds.
simd fn Rechooser.add_tempted(
  self,
  draft: Draft,
  tray: TrayId,
  overlaps: [Pieces],
  edit tempted: List<ProcedureId>,
) {
  cost = F32(draft.shelf.cost(tray))
  for start in 0..overlaps.size by 64 {
    (shared, thresholds) = (overlaps[start..start + 64], @thresholds[start..start + 64])
    var found = masks.bitmask_x64(k => F32(i32(shared[k])) * thresholds[k] > cost)
    while found != 0 {
      id = start + masks.first_set_bit(found)
      found = masks.clear_first_set_bit(found)
      if not draft.opens(id, tray) { tempted.push(id) }
    }
  }
}
