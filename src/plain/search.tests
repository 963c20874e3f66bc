// The plain search, which looks at everything in every round. The one in src/ has to take exactly
// the same steps.
import ./draft { Change, Draft }
import ../hospital { DraftTrayId, ProcedureId }
import ./mergers { merger, promising_pairs }
import ../policy { YearlyCents }
import ./repack { Trimming, repack }

pub fn improve(edit draft: Draft) {
  // At first some procedures open a whole tray for one instrument. A deeper trim now would fit the
  // tray to them, just before they stop opening it.
  trim_trays(edit draft, :unneeded)

  loop {
    steps_before = draft.steps.size
    rechoose_trays(edit draft)
    trim_trays(edit draft, :costly)

    // Mergers and retirements can't be undone, so they wait until nothing else helps.
    if draft.steps.size == steps_before { merge_trays(edit draft) }
    if draft.steps.size == steps_before { retire_trays(edit draft) }
    if draft.steps.size == steps_before { return }
  }
}

fn trim_trays(edit draft: Draft, trimming: Trimming) {
  for tray in 0..draft.shelf.trays.size {
    if draft.is_tray_locked(tray) { continue }
    contents = repack(draft, [tray], draft.openers[tray], trimming)
    if contents.is_empty() or contents == draft.shelf.trays[tray] { continue }
    draft.accept(Change { action: :trim(tray), contents })
  }
}

// Compares every procedure with every tray.
fn rechoose_trays(edit draft: Draft) {
  rates = draft.policy.rates()
  choices = List.filled_by(draft.opened.size, id => {
    found = draft.shelf.cheaper(draft.needs(id), draft.case_costs[id], [], rates)
    if found is not none or draft.hospital.cards is none { return found }
    draft.shelf.without_spare_trays(draft.needs(id), draft.opened[id], rates)
  })

  for id, found in choices {
    if draft.is_procedure_locked(id) { continue }
    choice = found else continue
    opened = Map.of_pairs([(ProcedureId(id), choice.trays)])
    draft.accept(Change { action: :rechoose(id), opened })
  }
}

fn merge_trays(edit draft: Draft) {
  pairs = promising_pairs(draft)
  savings = pairs.map(((a, b)) => {
    if merger(draft, a, b) is some(change) { draft.saving(change) } else { 0 }
  })

  for at in best_first(savings) {
    // An earlier merger may have changed these trays or their openers, so it's worked out again.
    (a, b) = pairs[at]
    if merger(draft, a, b) is some(change) { draft.accept(change) }
  }
}

// Returns the positions of the real savings, from the largest down.
fn best_first(savings: [YearlyCents]) -> List<Size> {
  positions = List.filled_by(savings.size, at => Size(at))
  positions.filter(at => savings[at] > 0).sorted_by(at => -savings[at])
}

fn retire_trays(edit draft: Draft) {
  savings = List.filled_by(draft.shelf.trays.size, tray => draft.saving(retirement(draft, tray)))
  for tray in best_first(savings) {
    if draft.is_tray_locked(tray) { continue }

    // An earlier retirement may have sent more procedures to this tray, so it's worked out again.
    draft.accept(retirement(draft, tray))
  }
}

// Sends each of the tray's openers to the best of the other trays.
fn retirement(draft: Draft, tray: DraftTrayId) -> Change {
  rates = draft.policy.rates()
  var change = Change { action: :retire(tray) }
  for id in draft.openers[tray] {
    others = draft.opened[id].filter(other => other != tray)
    ceiling = draft.shelf.case_cost(draft.needs(id), others, rates)
    if draft.shelf.cheaper(draft.needs(id), ceiling, [tray], rates) is some(choice) {
      change.opened[id] = choice.trays
    }
  }

  change
}
