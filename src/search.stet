// Proposes changes until none is accepted. It ends because each one saves at least a cent.
import ./batches { in_batches }
import ./choice { Chooser }
import ./draft { Change, Draft }
import ./grid { Grid }
import ./hospital { DraftTrayId, ProcedureId }
import ./kit { nothing }
import ./mergers { Mergers }
import ./ordering { best_first }
import ./policy { YearlyCents }
import ./rechoice { Rechooser }
import ./trims { Trimmer }
import ./wants { Wants }

pub fn improve(edit draft: Draft) {
  // Only active procedures' columns are filled, so no other is offered a trimmed or merged tray.
  all_needs = Grid.of(draft.hospital.instruments.size, draft.setups.size, id => {
    if draft.role(id) is :active { draft.needs(id) } else { nothing }
  })

  // At first some procedures open a whole tray for one instrument. A deeper trim now would fit the
  // tray to them, just before they stop opening it.
  var trimmer = Trimmer.new(draft), wants = List.filled(draft.shelf.trays.size, Wants.new())
  trimmer.trim(edit draft, edit wants, :unneeded)

  var rechooser = Rechooser.new(draft, all_needs), mergers = Mergers.new()
  loop {
    steps_before = draft.steps.size
    rechooser.rechoose(edit draft, all_needs)
    trimmer.trim(edit draft, edit wants, :costly)

    // Mergers and retirements can't be undone, so they wait until nothing else helps.
    if draft.steps.size == steps_before { mergers.merge(edit draft, edit wants, all_needs) }
    if draft.steps.size == steps_before { retire_trays(edit draft, rechooser) }
    if draft.steps.size == steps_before { return }
  }
}

// Nothing has changed since the rechooser's last round.
fn retire_trays(edit draft: Draft, rechooser: Rechooser) {
  savings = in_batches(draft.shelf.trays.size, 8, (start, end) => {
    var chooser = Chooser.new(draft.shelf)
    List.filled_by(end - start, at => retirement_saving(draft, edit chooser, rechooser, start + at))
  })

  for tray in best_first(savings) {
    // An earlier retirement may have sent more procedures to this tray, so it's worked out again.
    draft.accept(retirement(draft, tray))
  }
}

// Sends each of the tray's openers to the best of the other trays.
fn retirement(draft: Draft, tray: DraftTrayId) -> Change {
  var chooser = Chooser.new(draft.shelf), change = Change { action: :retire(tray) }
  for id in draft.openers_in_turn([tray]) {
    setup = draft.setups[id]
    ceiling = setup.cost_without(draft.shelf, [tray])
    if chooser.cheaper(setup.needs, ceiling, [tray]) is some(choice) {
      change.opened[id] = choice.trays
    }
  }

  change
}

// Returns what `retirement` would save, or 0 if it wouldn't save anything.
fn retirement_saving(
  draft: Draft,
  edit chooser: Chooser,
  rechooser: Rechooser,
  tray: DraftTrayId,
) -> YearlyCents {
  if not draft.can_change(tray) { return 0 }

  // A settled procedure can only lose by it, and the busiest usually loses more than the upkeep. So
  // those come first, and the saving starts from the most that it could be.
  openers = draft.openers[tray].sorted_by(id => (not rechooser.is_settled(id), -draft.per_year(id)))
  var saving = draft.policy.upkeep.units + openers.sum(id => most_gain(draft, rechooser, id))
  for id in openers {
    if saving <= 0 { break }
    setup = draft.setups[id]
    ceiling = setup.cost_without(draft.shelf, [tray])
    cost = chooser.cheaper(setup.needs, ceiling, [tray])?.cost else ceiling
    saving += i128(setup.per_year) * (setup.cost - cost) - most_gain(draft, rechooser, id)
  }

  max(saving, 0)
}

// Whatever a procedure opens, all that it requires has to be cleaned.
fn most_gain(draft: Draft, rechooser: Rechooser, id: ProcedureId) -> YearlyCents {
  if rechooser.is_settled(id) { return 0 }
  setup = draft.setups[id]
  i128(setup.per_year) * (setup.cost - draft.shelf.rates.clean * setup.needs.pieces)
}
