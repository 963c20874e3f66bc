// Proposes changes until none is accepted. It ends because each one saves at least a cent.
import parallel
import ./draft { Change, Draft }
import ./hospital { ProcedureId, TrayId }
import ./repack { Trimming, repack }

pub fn improve(edit draft: Draft) {
  // At first some procedures open a whole tray for one instrument. A deeper trim now would fit the
  // tray to them, just before they stop opening it.
  trim_trays(edit draft, :unneeded)

  loop {
    steps_before = draft.steps.size
    rechoose_trays(edit draft)
    trim_trays(edit draft, :costly)

    // A tray that's retired can't come back, so that waits until nothing else helps.
    if draft.steps.size == steps_before { retire_trays(edit draft) }
    if draft.steps.size == steps_before { return }
  }
}

fn trim_trays(edit draft: Draft, trimming: Trimming) {
  for tray in 0..draft.shelf.trays.size {
    contents = repack(draft, [tray], draft.openers[tray], trimming)
    if contents.is_empty() or contents == draft.shelf.trays[tray] { continue }
    draft.accept(Change { action: :trim(tray), contents })
  }
}

// Compares every procedure with every tray.
fn rechoose_trays(edit draft: Draft) {
  rates = draft.policy.rates()
  choices = parallel.filled_by(draft.opened.size, id => {
    draft.shelf.cheaper(draft.needs(id), draft.case_costs[id], [], rates)
  })

  for id, found in choices {
    choice = found else continue
    opened = Map.of_pairs([(ProcedureId(id), choice.trays)])
    draft.accept(Change { action: :rechoose(id), opened })
  }
}

fn retire_trays(edit draft: Draft) {
  savings =
    parallel.filled_by(draft.shelf.trays.size, tray => draft.saving(retirement(draft, tray)))
  ids = List.filled_by(savings.size, tray => TrayId(tray))
  for tray in ids.filter(tray => savings[tray] > 0).sorted_by(tray => -savings[tray]) {
    // An earlier retirement may have sent more procedures to this tray, so it's worked out again.
    draft.accept(retirement(draft, tray))
  }
}

// Sends each of the tray's openers to the best of the other trays.
fn retirement(draft: Draft, tray: TrayId) -> Change {
  rates = draft.policy.rates()
  var change = Change { action: :retire(tray) }
  for id in draft.openers[tray] {
    others = draft.opened[id].filter(other => other != tray)
    ceiling = draft.shelf.case_cost(draft.needs(id), others, rates)
    if draft.shelf.cheaper(draft.needs(id), ceiling, [tray], rates) is some(choice) {
      change.opened[id] = choice.trays
    }
  }

  change
}
