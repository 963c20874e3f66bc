import random
import ./checker { expect_rules_kept, opened }
import ./kit { Kit }
import ./samples {
  hospital_of, kit_of, random_hospital, random_policy, with_random_cards, with_random_locks,
}

test "any hospital's plan keeps every rule" (seed: Int) {
  var rng = random.new(seed)
  hospital = random_hospital(edit rng)
  expect_rules_kept(hospital, random_policy(edit rng))
}

test "a plan from any cards keeps every rule, and starts from those cards" (seed: Int) {
  var rng = random.new(seed)
  hospital = with_random_cards(edit rng, random_hospital(edit rng))
  expect_rules_kept(hospital, random_policy(edit rng))
}

test "a plan keeps every rule whatever is locked, and leaves that as it is today" (seed: Int) {
  var rng = random.new(seed)
  var hospital = random_hospital(edit rng)
  if each(false, true) { hospital = with_random_cards(edit rng, hospital) }
  hospital = with_random_locks(edit rng, hospital)
  expect_rules_kept(hospital, random_policy(edit rng))
}

test "a locked procedure keeps a useless tray, even with no cases" {
  hospital = hospital_of([[10], [0, 8]], [(each(0, 100), [10])])
  plan = Plan.of(Hospital { ..hospital, cards: [[1]], locked: [:procedure(0)] }, Policy {})
  expect opened(plan) == [[1]] and plan.revised.trays[1] == kit_of([0, 8])
}

test "an unlocked procedure may start or stop opening a locked tray, which stays either way" {
  hospital = hospital_of([[10, 1], [0, 8]], [(each(0, 100), [10])])
  plan = Plan.of(Hospital { ..hospital, cards: [[1]], locked: [:tray(0), :tray(1)] }, Policy {})
  expect opened(plan) == [[0]] and plan.revised.trays == plan.today.trays
}

test "today a useless tray on a card is opened, and what the card lacks is wrapped" {
  hospital = Hospital { ..hospital_of([[10], [0, 8]], [(100, [10])]), cards: [[1]] }
  plan = Plan.of(hospital, Policy {})
  expect plan.today.picks[0].wrapped == kit_of([10]).lines and plan.today.picks[0].surplus == 8
  expect opened(plan) == [[0]] and plan.revised.trays[1].is_empty()
}

test "an instrument for 3 cases a year is wrapped, and one that nobody needs is dropped" {
  plan = Plan.of(hospital_of([[8, 1, 3]], [(200, [6]), (3, [6, 1])]), Policy {})
  expect plan.revised.trays == [kit_of([6])] and opened(plan) == [[0], [0]]
  expect plan.revised.picks[1].wrapped == kit_of([0, 1]).lines
}

test "a busy procedure that borrows one instrument doesn't cost a tray its real users" {
  plan = Plan.of(hospital_of([[9], [0, 1, 20]], [(900, [9, 1]), (70, [0, 1, 18])]), Policy {})
  expect plan.revised.trays == [kit_of([9]), kit_of([0, 1, 18])] and opened(plan) == [[0], [1]]
}

test "a tray is retired if nobody opens it, or if its upkeep is more than it saves" {
  hospital = hospital_of([[20, 1], [20], [0, 0, 5]], [(500, [20, 1]), (10, [20])])
  plan = Plan.of(hospital, Policy {})
  expect plan.revised.trays == [kit_of([20, 1]), Kit.empty(), Kit.empty()]
  expect opened(plan) == [[0], [0]]
  expect Plan.of(hospital, Policy { upkeep: 0 }).steps.is_empty()
}

test "the largest counts and prices don't overflow" {
  hospital = hospital_of([[65_535], [1, 65_534]], [(u32.max_value(), [65_000, 535])])
  most = Policy { max_grams: u32.max_value(), clean: 1_000_000, open: 1_000_000, wrap: 1_000_000 }
  expect Plan.of(hospital, most).revised.totals(hospital).surplus == 0
}
