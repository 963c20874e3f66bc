import random
import ./hospital { Hospital }
import ./plain/draft as plain_draft
import ./plain/search as plain_search
import ./policy { Policy, Price }
import ./samples { lifelike_hospital, random_hospital, random_policy, with_random_cards }

fn expect_plain_steps(hospital: Hospital, policy: Policy) {
  var draft = Draft.of_today(hospital, policy)
  var plain = plain_draft.Draft.of_today(hospital, policy)
  expect draft.layout() == plain.layout()

  improve(edit draft)
  plain_search.improve(edit plain)
  expect draft.steps == plain.steps
  expect draft.layout() == plain.layout() and draft.sources == plain.sources
  for tray, openers in plain.openers { expect draft.openers_in_turn([tray]) == openers }
}

test "in a tiny hospital, the search takes the plain search's steps" (seed: Int) {
  var rng = random.new(seed)
  hospital = random_hospital(edit rng)
  expect_plain_steps(hospital, random_policy(edit rng))
}

test "in a lifelike hospital, the search takes the plain search's steps" (seed: Int) {
  var rng = random.new(seed)
  hospital = lifelike_hospital(edit rng, 1 + rng.below(14), rng.below(40))
  var policy = random_policy(edit rng)
  if rng.chance(0.1) { policy.wrap = Price.units(rng.below(100_000_000)) }
  expect_plain_steps(hospital, policy)
}

test "a merger is priced from what a tray supplies after its last trim" {
  var rng = random.new(61)
  hospital = random_hospital(edit rng)
  expect_plain_steps(hospital, random_policy(edit rng))
}

test "from any cards, the search takes the plain search's steps" (seed: Int) {
  var rng = random.new(seed)
  hospital = if rng.chance(0.5) {
    random_hospital(edit rng)
  } else {
    lifelike_hospital(edit rng, 1 + rng.below(14), rng.below(40))
  }

  carded = with_random_cards(edit rng, hospital)
  expect_plain_steps(carded, random_policy(edit rng))
}
