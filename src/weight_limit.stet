// Runs the search, and once more if that leaves a tray over the weight limit. If no draft is within
// the limit, it says which trays are in the way.
import ./draft { Draft }
import ./hospital { Hospital, TrayId }
import ./policy { Policy }
import ./search
import ./trims

// These trays are over the weight limit today. Either they're all locked, or no way was found to
// mend them at a saving.
pub data Overweight { trays: List<TrayId>, are_locked: Bool = false }

pub fn search_within_limit(hospital: Hospital, policy: Policy) -> Draft {
  claim if succeeds { result.is_for(hospital, policy) }
  claim if succeeds {
    every tray in result.shelf.trays { hospital.grams_in(tray) <= policy.max_grams }
  }

  claim if fails overweight {
    overweight.trays.size > 0 and every id in overweight.trays {
      id < hospital.trays.size and hospital.grams_in(hospital.trays[id].contents) > policy.max_grams
    }
  }

  var draft = Draft.of_today(hospital, policy)
  locked = overweight_trays(draft).filter(id => draft.locks.trays[id])
  if not locked.is_empty() { fail Overweight { trays: locked, are_locked: true } }

  search.improve(edit draft)
  stuck = overweight_trays(draft)
  if stuck.is_empty() { return draft }

  // Other changes may have used up the spare pieces that would have paid for mending these trays.
  // So the search starts again with them, and then with the rest of the overweight ones.
  draft = Draft.of_today(hospital, policy)
  trims.lighten(edit draft, stuck)
  trims.lighten(edit draft, overweight_trays(draft))
  search.improve(edit draft)
  still_stuck = overweight_trays(draft)
  if still_stuck.is_empty() { return draft }

  fail Overweight { trays: if still_stuck.size < stuck.size { still_stuck } else { stuck } }
}

// No change makes a tray overweight, so each of these is still today's tray of the same number.
fn overweight_trays(draft: Draft) -> List<TrayId> {
  spec trays = draft.shelf.trays[..]
  claim every id in result {
    id < trays.size and draft.hospital.grams_in(trays[id]) > draft.policy.max_grams
  }

  claim if result.is_empty() {
    every tray in trays { draft.hospital.grams_in(tray) <= draft.policy.max_grams }
  }

  var overweight = List<TrayId>()
  for id, tray in draft.shelf.trays {
    if draft.hospital.weight(tray) > draft.policy.max_grams { overweight.push(id) }
  }

  overweight
}
