import random
import ./samples { hospital_of, kit_of, random_hospital, random_kit, random_policy }
import ./tally { Tally }

fn plain_cost(draft: Draft) -> YearlyCents {
  Tally.of(draft.hospital, draft.layout()).totals(draft.hospital).cost(draft.policy)
}

fn random_change(edit rng: random.Rng, hospital: Hospital) -> Change {
  var trays = List.filled_by(hospital.trays.size, tray => TrayId(tray))
  rng.shuffle(edit trays)
  id = rng.below(hospital.procedures.size)
  opened = Map.of_pairs([(ProcedureId(id), rng.sample(trays, rng.below(3)))])
  match rng.below(4) {
    0 => Change { action: :trim(trays[0]), contents: random_kit(edit rng) }
    1 => Change { action: :merge(trays[0], trays[1]), contents: random_kit(edit rng), opened }
    2 => Change { action: :retire(trays[0]), opened }
    else => Change { action: :rechoose(id), opened }
  }
}

test "whatever is proposed, the plain cost falls by each accepted change's saving" (seed: Int) {
  var rng = random.new(seed)
  hospital = random_hospital(edit rng)
  if hospital.trays.size < 2 or hospital.procedures.is_empty() { return }
  var draft = Draft.of_today(hospital, random_policy(edit rng))
  for _ in 0..20 {
    before = plain_cost(draft)
    if draft.accept(random_change(edit rng, hospital)) {
      expect plain_cost(draft) < before
      expect before - plain_cost(draft) == draft.steps.last()?.saving
    } else {
      expect plain_cost(draft) == before
    }
  }
}

test "a change that costs the same is refused, and one that saves a cent is accepted" {
  hospital = hospital_of([[2, 1]], [(1, [2, 1])])
  trim = Change { action: :trim(0), contents: kit_of([2]) }
  var draft = Draft.of_today(hospital, Policy { wrap: 0, upkeep: 0.01, open: 0 })
  expect draft.saving(trim) == 0 and not draft.accept(trim)
  expect draft.accept(Change { action: :retire(0) })
  expect draft.steps == [Step { action: :retire(0), saving: 1 }]
    and draft.setups[0].opened.is_empty()
}

test "a merger is accepted at the weight limit, and refused a gram over it" {
  hospital = hospital_of([[2], [0, 3]], [(100, [2, 3])])
  merger = Change { action: :merge(0, 1), contents: kit_of([2, 3]) }
  var over = Draft.of_today(hospital, Policy { max_grams: 499 })
  expect not over.accept(merger)

  var within = Draft.of_today(hospital, Policy { max_grams: 500 })
  expect within.accept(merger)
  expect within.setups[0].opened == [0] and within.sources[0] == [0, 1] and not within.is_kept(1)
}
