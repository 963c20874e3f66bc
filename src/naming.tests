import random
import ./checker { expect_rules_kept, laid_out, locked_trays }
import ./draft { Change }
import ./plan { Plan }
import ./policy { Policy }
import ./samples { any_hospital, hospital_of, hospital_with_twins, kit_of, random_policy }

fn filled_from(trays: [List<Int>], list: [Int], cases: [(TrayId, Int)] = []) -> List<TrayId> {
  pool = List.filled_by(trays.size, id => TrayId(id)).reversed()
  fill(hospital_of(trays, []), kit_of(list), pool, Map.of_pairs(cases))
}

test "no instrument counts beyond its listed number" {
  expect filled_from([[90, 0], [0, 3]], [2, 3]) == [1, 0]
}

test "a tie goes to the tray that more of the cases open, and then to the earlier" {
  expect filled_from([[3], [0, 3]], [3, 3], [(0, 5), (1, 6)]) == [1, 0]
  expect filled_from([[3], [0, 3]], [3, 3], [(0, 6), (1, 6)]) == [0, 1]
  expect filled_from([[4], [0, 3]], [4, 3], [(1, 900)]) == [0, 1]
}

test "a tray is left out if those before it hold all that it could add" {
  expect filled_from([[0, 1], [5], [6]], [6, 1]) == [2, 0]
}

test "trays are ranked by the whole list, and not by what's still lacking" {
  expect filled_from([[9], [8, 1], [0, 0, 4]], [9, 1, 4], [(0, 1)]) == [0, 1, 2]
}

// Each procedure is its yearly count, the tray on its card, and the one that it's moved to. The
// other trays are retired. Returns the name of the tray that each procedure then opens.
fn names_after(trays: [List<Int>], moves: [(u32, TrayId, TrayId)]) -> List<TrayId> {
  hospital = Hospital {
    ..hospital_of(trays, moves.map(((cases, _, to)) => (cases, copy trays[to]))),
    cards: moves.map(((_, from, _)) => List.filled(1, from)),
  }

  opened = Map.of_pairs(List.filled_by(moves.size, id => (Size(id), List.filled(1, moves[id].2))))
  var draft = Draft.of_today(hospital, Policy {})
  for tray in 0..trays.size {
    if moves.any(move => move.2 == tray) { continue }
    expect draft.accept(Change { action: :retire(tray), opened })
  }

  Naming.of(draft).rename(draft.layout()).opened.map(own => own[0])
}

test "a retired tray stands in only if it holds the whole list, and more of the cases open it" {
  expect names_after([[6], [6]], [(5, 0, 0), (6, 1, 0)]) == [1, 1]
  expect names_after([[6], [6]], [(5, 0, 1), (5, 1, 1)]) == [1, 1]
  expect names_after([[6], [5, 9]], [(5, 1, 0)]) == [0]
}

test "a tray that has been replaced can stand in for another" {
  expect names_after([[6], [6], [6]], [(9, 1, 0), (5, 2, 1)]) == [1, 2]
}

test "of several that could stand in, or be replaced, the most cases keep their tray" {
  expect names_after([[6], [6], [6]], [(5, 1, 0), (9, 2, 0)]) == [2, 2]
  expect names_after([[6], [6], [6]], [(5, 2, 0), (5, 1, 0)]) == [1, 1]
  expect names_after([[6], [6], [6]], [(5, 2, 0), (9, 2, 1)]) == [0, 2]
}

// The wanted pieces that the tray can't supply.
fn lacking(take wanted: List<u32>, tray: Kit) -> List<u32> {
  for piece in laid_out(tray) {
    if wanted.find(piece) is some(at) { _ = wanted.swap_remove(at) }
  }

  wanted
}

// The yearly cases that open one tray in the plan, and another today.
fn cases_opening(hospital: Hospital, plan: Plan, revised: TrayId, today: TrayId) -> Int {
  var cases = 0
  for id, procedure in hospital.procedures {
    if plan.revised.picks[id].trays.has(revised) and plan.today.picks[id].trays.has(today) {
      cases += procedure.per_year
    }
  }

  cases
}

test "a tray is named after the source that holds most of it, and takes something from each" (
  seed: Int,
) {
  var rng = random.new(seed)
  hospital = any_hospital(edit rng)
  plan = Plan.of(hospital, random_policy(edit rng)) catch _ { return }
  for id, tray in plan.revised.trays {
    sources = plan.sources[id]
    if tray.is_empty() {
      expect sources.is_empty()
      continue
    }

    expect sources[0] == id
    expect sources == sources.sorted_by(source => {
      short = lacking(laid_out(tray), hospital.trays[source].contents).size
      (short, -cases_opening(hospital, plan, id, source), source)
    })

    var wanted = laid_out(tray)
    for source in sources {
      rest = lacking(wanted, hospital.trays[source].contents)
      expect rest.size < wanted.size
      wanted = rest
    }

    expect wanted.is_empty()
  }
}

test "no retired tray could stand in for one in the plan, and be better known to its cases" (
  seed: Int,
) {
  var rng = random.new(seed)
  hospital = hospital_with_twins(edit rng)
  policy = Policy { ..random_policy(edit rng), max_grams: 10_000 }
  expect_rules_kept(hospital, policy)
  plan = Plan.of(hospital, policy)
  for id, tray in plan.revised.trays {
    if tray.is_empty() or locked_trays(hospital).has(id) { continue }
    for other, today in hospital.trays {
      if plan.retired.has(other) and lacking(laid_out(tray), today.contents).is_empty() {
        expect cases_opening(hospital, plan, id, other) <= cases_opening(hospital, plan, id, id)
      }
    }
  }
}
