import random
import ./draft { Change }
import ./hospital { Hospital }
import ./plan { Plan }
import ./policy { Policy }
import ./samples { hospital_of, kit_of, random_hospital, random_policy }
import ./search
import ./setup { Setup }

fn layout_of(draft: Draft) -> Layout { final_layout(draft, Naming.of(draft)) }

test "only the lists of procedures with no cases change" (seed: Int) {
  var rng = random.new(seed)
  hospital = random_hospital(edit rng)
  var draft = Draft.of_today(hospital, random_policy(edit rng))
  search.improve(edit draft)
  (before, after) = (draft.layout(), layout_of(draft))
  expect after.trays == before.trays
  for id, procedure in hospital.procedures {
    expect procedure.per_year == 0 or after.opened[id] == before.opened[id]
  }
}

test "a tray that costs the same as wrapping what it supplies isn't opened" {
  hospital = hospital_of([[3]], [(0, [3])])
  expect layout_of(Draft.of_today(hospital, Policy {})).opened == [[]]
  expect layout_of(Draft.of_today(hospital, Policy { open: 5.99 })).opened == [[0]]
}

test "among too many sets to try, a list is no dearer than it was, and a new search can't beat it" {
  var rng = random.new(each(0..4))
  trays = List.filled_by(140, _ => List.filled_by(8, at => Int(at == 0) + rng.below(3)))
  procedures = List.filled_by(20, _ => (u32(0), List.filled_by(8, _ => 2 + rng.below(30))))
  hospital = hospital_of(trays, procedures)
  draft = Draft.of_today(hospital, Policy { open: 3, wrap: 1 })
  var chooser = Chooser.new(draft.shelf)
  for id, opened in layout_of(draft).opened {
    setup = Setup.of(draft.needs(id), 0, opened, draft.shelf)
    expect setup.cost <= Setup.of(draft.needs(id), 0, draft.cards[id], draft.shelf).cost
    expect chooser.cheaper(setup.needs, setup.cost, []) is none
  }
}

test "on a tie, a card follows its tray into a merger" {
  hospital = Hospital { ..hospital_of([[6], [6], [6]], [(0, [6])]), cards: [[2]] }
  var draft = Draft.of_today(hospital, Policy {})
  expect draft.accept(Change { action: :merge(1, 2), contents: kit_of([6]) })
  expect layout_of(draft).opened == [[1]]
}

test "on a tie, a card keeps a tray that's kept in its twin's place" {
  trays: List<List<Int>> = [[0, 6, 6], [6, 6], [6, 6]]
  procedures: List<(u32, List<Int>)> = [(200, [0, 6, 6]), (200, [6, 6]), (0, [0, 6])]
  twin = each(1, 2)
  hospital = Hospital { ..hospital_of(trays, procedures), cards: [[0], [twin], [twin]] }
  expect Plan.of(hospital, Policy {}).revised.picks[2].trays == [twin]
}
