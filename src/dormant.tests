import random
import ./checker { laid_out }
import ./draft { Change }
import ./hospital { Hospital, Lock }
import ./plan { Plan }
import ./policy { Policy }
import ./report { Report }
import ./samples {
  any_hospital, hospital_of, hospital_with_twins, kit_of, random_hospital, random_policy,
}
import ./search
import ./setup { Setup }

fn layout_of(draft: Draft) -> Layout { layout_with_dormant(draft, Naming.of(draft)) }

test "only dormant procedures' lists change" (seed: Int) {
  var rng = random.new(seed)
  hospital = random_hospital(edit rng)
  var draft = Draft.of_today(hospital, random_policy(edit rng))
  search.improve(edit draft)
  (before, after) = (draft.layout(), layout_of(draft))
  expect after.trays == before.trays
  for id, procedure in hospital.procedures {
    expect procedure.per_year == 0 or after.opened[id] == before.opened[id]
  }
}

test "a tray that costs the same as wrapping what it supplies isn't opened" {
  hospital = hospital_of([[3]], [(0, [3])])
  expect layout_of(Draft.of_today(hospital, Policy {})).opened == [[]]
  expect layout_of(Draft.of_today(hospital, Policy { open: 5.99 })).opened == [[0]]
}

test "among too many sets to try, a list is no dearer than it was, and a new search can't beat it" {
  var rng = random.new(each(0..4))
  trays = List.filled_by(140, _ => List.filled_by(8, at => Int(at == 0) + rng.below(3)))
  procedures = List.filled_by(20, _ => (u32(0), List.filled_by(8, _ => 2 + rng.below(30))))
  hospital = hospital_of(trays, procedures)
  draft = Draft.of_today(hospital, Policy { open: 3, wrap: 1 })
  var chooser = Chooser.new(draft.shelf)
  for id, opened in layout_of(draft).opened {
    setup = Setup.of(draft.needs(id), 0, opened, draft.shelf)
    expect setup.cost <= Setup.of(draft.needs(id), 0, draft.cards[id], draft.shelf).cost
    expect chooser.cheaper(setup.needs, setup.cost, []) is none
  }
}

test "on a tie, a card follows its tray into a merger" {
  hospital = Hospital { ..hospital_of([[6], [6], [6]], [(0, [6])]), cards: [[2]] }
  var draft = Draft.of_today(hospital, Policy {})
  expect draft.accept(Change { action: :merge(1, 2), contents: kit_of([6]) })
  expect layout_of(draft).opened == [[1]]
}

test "on a tie, a card keeps a tray that's kept in its twin's place" {
  trays: List<List<Int>> = [[0, 6, 6], [6, 6], [6, 6]]
  procedures: List<(u32, List<Int>)> = [(200, [0, 6, 6]), (200, [6, 6]), (0, [0, 6])]
  twin = each(1, 2)
  hospital = Hospital { ..hospital_of(trays, procedures), cards: [[0], [twin], [twin]] }
  expect Plan.of(hospital, Policy {}).revised.picks[2].trays == [twin]
}

test "a dormant procedure is still supplied, even from no tray" {
  plan = Plan.of(hospital_of([[9], [0, 9]], [(100, [9]), (0, [9, 9, 1])]), Policy {})
  expect plan.revised.picks[1].wrapped == kit_of([0, 9, 1]).lines
}

// What one case costs with these trays opened, and the rest wrapped.
fn cost_of_case(policy: Policy, needs: Kit, opened: [Kit]) -> Int {
  var table = opened.flat_map(tray => laid_out(tray))
  var cost = policy.open * opened.size + policy.clean * table.size
  for piece in laid_out(needs) {
    if table.find(piece) is some(at) {
      _ = table.remove(at)
    } else {
      cost += policy.clean + policy.wrap
    }
  }

  cost.units
}

test "a dormant procedure gets the cheapest of all lists, with no useless tray" (seed: Int) {
  var rng = random.new(seed)
  hospital = random_hospital(edit rng)
  var policy = Policy { ..random_policy(edit rng), max_grams: 10_000 }
  if rng.chance(0.3) { (policy.open, policy.clean) = (0, 0) }
  revised = Plan.of(hospital, policy).revised

  var sets: List<List<Kit>> = [[]]
  for tray in revised.trays { sets.append(sets.map(set => set + [tray])) }
  for id, procedure in hospital.procedures {
    if procedure.per_year > 0 { continue }
    (needs, chosen) = (procedure.needs, revised.picks[id].trays.map(at => copy revised.trays[at]))
    expect chosen.all(tray => laid_out(tray).any(piece => laid_out(needs).has(piece)))
    expect cost_of_case(policy, needs, chosen)
      == sets.map(set => cost_of_case(policy, needs, set)).min()
  }
}

fn without_dormant(hospital: Hospital) -> Hospital {
  rows = hospital.locked else List()
  kept = List
    .filled_by(hospital.procedures.size, id => Size(id))
    .filter(id => hospital.procedures[id].per_year > 0 or rows.has(:procedure(id)))
  Hospital {
    ..hospital,
    procedures: kept.map(id => copy hospital.procedures[id]),
    cards: hospital.cards.map(cards => kept.map(id => copy cards[id])),
    locked: hospital.locked.map(locks => locks.map(lock => match lock {
      :procedure(id) => Lock.procedure(kept.find(id) else panic("it's kept"))
      :tray(_) => lock
    })),
  }
}

// The printed plan as far as RETIRED TRAYS, or the refusal.
fn trays_and_figures(hospital: Hospital, policy: Policy) -> Text {
  plan = Plan.of(hospital, policy) catch overweight { return "{overweight}" }
  var printed = List<u8>()
  Report { hospital, policy, plan }.write(piece => printed.extend(piece))
  printed.utf8_lossy().cut_text("WRAPPED SEPARATELY").0
}

test "dormant procedures change no tray, figure or refusal" (seed: Int) {
  var rng = random.new(seed)
  hospital = if each(false, true) { hospital_with_twins(edit rng) } else { any_hospital(edit rng) }
  policy = random_policy(edit rng)
  expect trays_and_figures(hospital, policy) == trays_and_figures(without_dormant(hospital), policy)
}
