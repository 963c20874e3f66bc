import random
import ./samples { hospital_of, kit_of, random_hospital, random_kit, random_policy }
import ./tally { Tally }

fn plain_cost(draft: Draft) -> YearlyCents {
  Tally.of(draft.hospital, draft.layout()).totals(draft.hospital).cost(draft.policy)
}

// Usually part of what the trays hold today, and otherwise anything.
fn random_contents(edit rng: random.Rng, hospital: Hospital, trays: [DraftTrayId]) -> Kit {
  if rng.chance(0.3) { return random_kit(edit rng) }
  lines = trays.flat_map(tray => copy hospital.trays[tray].contents.lines)
  Kit.of(lines.filter(_ => rng.chance(0.7))) else panic("the trays are small")
}

// It may name a tray twice, or one that's gone, and move any procedures.
fn random_change(edit rng: random.Rng, hospital: Hospital) -> Change {
  (a, b) = (rng.below(hospital.trays.size), rng.below(hospital.trays.size))
  var opened = Map<ProcedureId, List<DraftTrayId>>()
  for _ in 0..rng.below(3) {
    trays = List.filled_by(rng.below(3), _ => DraftTrayId(rng.below(hospital.trays.size)))
    opened[rng.below(hospital.procedures.size)] = trays
  }

  match rng.below(4) {
    0 => Change { action: :trim(a), contents: random_contents(edit rng, hospital, [a]), opened }
    1 => Change {
      action: :merge(a, b),
      contents: random_contents(edit rng, hospital, [a, b]),
      opened,
    }
    2 => Change { action: :retire(a), opened }
    else => Change { action: :rechoose(rng.below(hospital.procedures.size)), opened }
  }
}

test "whatever is proposed, the plain cost falls by each accepted change's saving" (seed: Int) {
  var rng = random.new(seed)
  hospital = random_hospital(edit rng)
  if hospital.trays.size < 2 or hospital.procedures.is_empty() { return }
  var draft = Draft.of_today(hospital, random_policy(edit rng))
  for _ in 0..20 {
    before = plain_cost(draft)
    if draft.accept(random_change(edit rng, hospital)) {
      expect plain_cost(draft) < before
      expect before - plain_cost(draft) == draft.steps.last()?.saving
    } else {
      expect plain_cost(draft) == before
    }
  }
}

test "a change that costs the same is refused, and one that saves a cent is accepted" {
  hospital = hospital_of([[2, 1]], [(1, [2, 1])])
  trim = Change { action: :trim(0), contents: kit_of([2]) }
  var draft = Draft.of_today(hospital, Policy { wrap: 0, upkeep: 0.01, open: 0 })
  expect draft.saving(trim) == 0 and not draft.accept(trim)
  expect draft.accept(Change { action: :retire(0) })
  expect draft.steps == [Step { action: :retire(0), saving: 1 }]
    and draft.setups[0].opened.is_empty()
}

test "a merger is accepted at the weight limit, and refused a gram over it" {
  hospital = hospital_of([[2], [0, 3]], [(100, [2, 3])])
  merger = Change { action: :merge(0, 1), contents: kit_of([2, 3]) }
  var over = Draft.of_today(hospital, Policy { max_grams: 499 })
  expect not over.accept(merger)

  var within = Draft.of_today(hospital, Policy { max_grams: 500 })
  expect within.accept(merger)
  expect within.setups[0].opened == [0] and within.pools[0] == [0, 1] and not within.is_kept(1)
}

test "a tray can't gain a piece that its pool doesn't have, but can get one back" {
  hospital = hospital_of([[2, 1, 9], [1]], [(100, [4, 1])])
  var draft = Draft.of_today(hospital, Policy {})
  expect not draft.accept(Change { action: :trim(0), contents: kit_of([3, 1]) })
  expect not draft.accept(Change { action: :merge(0, 1), contents: kit_of([4, 1]) })
  expect draft.accept(Change { action: :trim(0), contents: kit_of([2]) })
  expect draft.accept(Change { action: :merge(1, 0), contents: kit_of([3, 1]) })
}

test "a merger is one-sided if either tray holds its list today, with any merged into it" {
  hospital = hospital_of([[2, 9], [0, 0, 3], [2, 0, 1]], [(100, [2, 0, 3])])
  var draft = Draft.of_today(hospital, Policy { upkeep: 5000 })
  expect draft.accept(Change { action: :merge(0, 1), contents: kit_of([2, 0, 3]) })
  expect draft.accept(Change {
    action: each(Action.merge(0, 2), Action.merge(2, 0)),
    contents: kit_of([2, 0, 3]),
  })

  expect draft.steps.map(step => step.is_one_sided) == [false, true]
}

test "one tray can't be counted as two, though that would be cheaper" {
  var draft = Draft.of_today(hospital_of([[9]], [(100, [18])]), Policy {})
  expect not draft.accept(Change { action: :rechoose(0), opened: Map.of_pairs([(0, [0, 0])]) })
  expect not draft.accept(Change { action: :merge(0, 0), contents: kit_of([18]) })
}

test "a change that would save is refused if it touches a locked tray or moves a locked procedure" {
  hospital = Hospital { ..hospital_of([[9, 9], [9], [0, 0, 1]], [(100, [9])]), cards: [[0]] }
  change = each(
    Change { action: :trim(0), contents: kit_of([9]) },
    Change { action: :merge(0, 2), contents: kit_of([9]) },
    Change { action: :merge(2, 0), contents: kit_of([9]), opened: Map.of_pairs([(0, [2])]) },
    Change { action: :retire(0), opened: Map.of_pairs([(0, [1])]) },
    Change { action: :retire(2), opened: Map.of_pairs([(0, [1])]) },
    Change { action: :rechoose(0), opened: Map.of_pairs([(0, [1])]) },
  )

  var unlocked = Draft.of_today(hospital, Policy {})
  expect unlocked.accept(change)

  with_tray = Hospital { ..hospital, locked: [:tray(0)] }
  var tray_locked = Draft.of_today(with_tray, Policy {})
  expect tray_locked.accept(change) == not change.action.trays().has(0)

  with_procedure = Hospital { ..hospital, locked: [:procedure(0)] }
  var procedure_locked = Draft.of_today(with_procedure, Policy {})
  expect not procedure_locked.accept(change)
}
