import random
import ./checker { grams_of, opened }
import ./draft { Change }
import ./kit { Kit }
import ./plan { Plan }
import ./samples { hospital_of, kit_of, random_policy, tight_hospital, with_random_cards }

test "only locked trays are named if any is overweight, even one that a trim would mend" {
  hospital = Hospital {
    ..hospital_of([[21], [0, 21], [0, 0, 20], [0, 0, 0, 21]], [(100, [21, 9])]),
    locked: [:tray(3), :tray(2), :tray(1)],
  }

  expect Plan.of(hospital, Policy { max_grams: 2000 }) fails Overweight {
    trays: [1, 3],
    are_locked: true,
  }
}

test "an overweight tray is lightened if that saves money, and reported if it doesn't" {
  policy = Policy { max_grams: 2000 }
  expect Plan.of(hospital_of([[21, 9]], [(100, [21])]), policy).revised.trays == [kit_of([20])]
  expect Plan.of(hospital_of([[21]], [(100, [21])]), policy) fails Overweight {
    trays: [0],
    are_locked: false,
  }
}

test "a spare piece that two trays share comes off the overweight one, whichever is listed first" {
  light: List<Int> = [5, 9]
  heavy: List<Int> = [12, 0, 9]
  trays: List<List<Int>> = if each(true, false) { [light, heavy] } else { [heavy, light] }
  plan = Plan.of(hospital_of(trays, [(500, [16, 9, 9])]), Policy { max_grams: 2000 })
  expect plan.revised.trays.has(kit_of([5, 9])) and plan.revised.trays.has(kit_of([11, 0, 9]))
}

test "of two overweight trays, the one with no other spare piece gives up the shared one" {
  other: List<Int> = [5, 9, 0, 7]
  heavy: List<Int> = [12, 0, 9]
  trays: List<List<Int>> = if each(true, false) { [other, heavy] } else { [heavy, other] }
  plan = Plan.of(hospital_of(trays, [(500, [16, 9, 9])]), Policy { max_grams: 2000 })
  expect plan.revised.trays.has(kit_of([5, 9])) and plan.revised.trays.has(kit_of([11, 0, 9]))
}

test "an overweight tray that only saves by going is retired before others come to rely on it" {
  hospital = hospital_of([[5, 2, 3], [5, 1, 2], [3, 3, 6]], [(1, [7, 4, 8]), (27, [12, 5, 11])])
  policy = Policy { max_grams: 1087, clean: 0, open: 4, wrap: 0.60, upkeep: 80 }
  expect Plan.of(hospital, policy).revised.trays[2].is_empty()
}

test "several overweight trays get a plan if the second search can mend them all" {
  plan = Plan.of(hospital_of([[5], [6], [6]], [(500, [10])]), Policy { max_grams: 500 })
  expect plan.revised.trays == [kit_of([5]), kit_of([5]), Kit.empty()] and opened(plan) == [[0, 1]]
  expect plan.steps.map(step => step.saving) == [30_000, 25_000]
}

test "a refusal names the shorter of the two searches' lists, whichever search made it" {
  // The first search leaves trays 1 and 2 overweight.
  second_is_shorter = hospital_of([[4], [9], [9]], [(500, [21])])
  expect Plan.of(second_is_shorter, Policy { max_grams: 800 }) fails Overweight {
    trays: [2],
    are_locked: false,
  }

  // The second search leaves trays 0 and 2 overweight.
  first_is_shorter = hospital_of([[5], [6], [5]], [(500, [9])])
  expect Plan.of(first_is_shorter, Policy { max_grams: 300 }) fails Overweight {
    trays: [1],
    are_locked: false,
  }
}

// Every kit that has no more of each instrument than this.
fn parts_of(quantities: [Int]) -> List<List<Int>> {
  last = quantities.last() else return [[]]
  parts_of(quantities[..quantities.size - 1])
    .flat_map(part => List.filled_by(last + 1, count => part + [count]))
}

// The instruments weigh the same here. If they don't, which to wrap is only a good guess.
test "if any trim of the one overweight tray mends it at a saving, there's a plan" (seed: Int) {
  var rng = random.new(seed)
  var hospital = tight_hospital(edit rng)
  if each(false, true) { hospital = with_random_cards(edit rng, hospital) }
  heavy = hospital.trays.find_max_by(tray => tray.contents.pieces) else panic("there are trays")
  contents = hospital.trays[heavy].contents
  var policy = if rng.chance(0.5) { Policy {} } else { random_policy(edit rng) }
  policy.max_grams = u32(grams_of(hospital, contents) - 1 - rng.below(200))
  if hospital.trays.count(tray => grams_of(hospital, tray.contents) > policy.max_grams) > 1 {
    return
  }

  today = Draft.of_today(hospital, policy)
  for part in parts_of(List.filled_by(3, id => Int(contents.quantity_of(u32(id))))) {
    trim = Change { action: :trim(heavy), contents: kit_of(part) }
    if grams_of(hospital, trim.contents) <= policy.max_grams and today.saving(trim) > 0 {
      _ = Plan.of(hospital, policy)
      return
    }
  }
}
