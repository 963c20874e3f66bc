import random
import ./hospital { Hospital, Instrument, Lock, Tray, TrayId }
import ./kit { Kit, Line }
import ./plain/draft as plain_draft
import ./plain/search as plain_search
import ./policy { Policy, Price }
import ./samples {
  hospital_of, random_hospital, random_policy, small_lifelike_hospital, tiny_or_lifelike_hospital,
  with_random_cards, with_random_locks,
}

fn expect_plain_steps(hospital: Hospital, policy: Policy) {
  var draft = Draft.of_today(hospital, policy)
  var plain = plain_draft.Draft.of_today(hospital, policy)
  expect draft.cards == plain.cards and draft.layout() == plain.layout()

  improve(edit draft)
  plain_search.improve(edit plain)
  expect draft.steps == plain.steps
  expect draft.layout() == plain.layout() and draft.pools == plain.pools
  for tray, openers in plain.openers { expect draft.openers_in_turn([tray]) == openers }
}

test "in a tiny hospital, the search takes the plain search's steps" (seed: Int) {
  var rng = random.new(seed)
  hospital = random_hospital(edit rng)
  expect_plain_steps(hospital, random_policy(edit rng))
}

test "in a lifelike hospital, the search takes the plain search's steps" (seed: Int) {
  var rng = random.new(seed)
  hospital = small_lifelike_hospital(edit rng)
  var policy = random_policy(edit rng)
  if rng.chance(0.1) { policy.wrap = Price.units(rng.below(100_000_000)) }
  expect_plain_steps(hospital, policy)
}

test "a merger is priced from what a tray supplies after its last trim" {
  var rng = random.new(61)
  hospital = random_hospital(edit rng)
  expect_plain_steps(hospital, random_policy(edit rng))
}

test "from any cards, the search takes the plain search's steps" (seed: Int) {
  var rng = random.new(seed)
  hospital = tiny_or_lifelike_hospital(edit rng)
  carded = with_random_cards(edit rng, hospital)
  expect_plain_steps(carded, random_policy(edit rng))
}

test "whatever is locked, the search takes the plain search's steps" (seed: Int) {
  var rng = random.new(seed)
  var hospital = small_lifelike_hospital(edit rng)
  if rng.chance(0.7) { hospital = with_random_cards(edit rng, hospital) }
  hospital = with_random_locks(edit rng, hospital)
  expect_plain_steps(hospital, random_policy(edit rng))
}

// Each procedure gets a locked twin, whose one tray has only an instrument that nobody needs.
fn with_locked_twins(hospital: Hospital) -> Hospital {
  var crowded = copy hospital, locked = List<Lock>()
  var cards = hospital.cards else panic("there are cards")
  contents = Kit.of([Line { instrument: u32(hospital.instruments.size), quantity: 1 }])
    else panic("it's one piece")
  crowded.instruments.push(Instrument { name: "Unneeded", grams: 0 })
  for procedure in hospital.procedures {
    locked.push(:procedure(crowded.procedures.size))
    cards.push([crowded.trays.size])
    crowded.procedures.push(procedure)
    crowded.trays.push(Tray { name: "For {procedure.name}", contents })
  }

  Hospital { ..crowded, cards, locked }
}

test "locked trays and procedures that are no use to the rest change none of its steps" (
  seed: Int,
) {
  var rng = random.new(seed)
  hospital = small_lifelike_hospital(edit rng)
  (alone, policy) = (with_random_cards(edit rng, hospital), random_policy(edit rng))
  crowded = with_locked_twins(alone)
  var first = Draft.of_today(alone, policy), second = Draft.of_today(crowded, policy)
  improve(edit first)
  improve(edit second)
  expect second.steps == first.steps
}

test "among too many sets to try, a useless tray still comes off a card that's hard to beat" {
  // Each procedure needs just what's on its card, apart from tray 0.
  var rng = random.new(each(0..2))
  var trays = List.filled_by(140, _ => List.filled_by(7, _ => 1 + rng.below(9).pow(2)))
  trays[0] = [0, 0, 0, 0, 0, 0, 0, 1]
  cards = List.filled_by(6, id => [0] + List.filled_by(4, at => TrayId(1 + 4 * id + at)))
  procedures = cards.map(card => {
    (u32(100), List.filled_by(7, instrument => card.sum(tray => trays[tray][instrument])))
  })

  locked = List.filled_by(trays.size, id => Lock.tray(id))
  hospital = Hospital { ..hospital_of(trays, procedures), cards, locked }
  var draft = Draft.of_today(hospital, Policy {})
  improve(edit draft)
  expect draft.openers[0].is_empty()
  expect_plain_steps(hospital, Policy {})
}
