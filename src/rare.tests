import random
import ./policy { Policy }
import ./samples { hospital_of, random_hospital, random_policy }
import ./search

test "only the lists of procedures with no cases change" (seed: Int) {
  var rng = random.new(seed)
  hospital = random_hospital(edit rng)
  var draft = Draft.of_today(hospital, random_policy(edit rng))
  search.improve(edit draft)
  (before, after) = (draft.layout(), final_layout(draft))
  expect after.trays == before.trays
  for id, procedure in hospital.procedures {
    expect procedure.per_year == 0 or after.opened[id] == before.opened[id]
  }
}

test "a tray that costs the same as wrapping what it supplies isn't opened" {
  hospital = hospital_of([[3]], [(0, [3])])
  expect final_layout(Draft.of_today(hospital, Policy {})).opened == [[]]
  expect final_layout(Draft.of_today(hospital, Policy { open: 5.99 })).opened == [[0]]
}

test "among too many sets to try, a list is no dearer than it was, and a new search can't beat it" {
  var rng = random.new(each(0..4))
  trays = List.filled_by(140, _ => List.filled_by(8, at => Int(at == 0) + rng.below(3)))
  procedures = List.filled_by(20, _ => (u32(0), List.filled_by(8, _ => 2 + rng.below(30))))
  hospital = hospital_of(trays, procedures)
  draft = Draft.of_today(hospital, Policy { open: 3, wrap: 1 })
  var chooser = Chooser.new(draft.shelf)
  for id, opened in final_layout(draft).opened {
    setup = Setup.of(draft.needs(id), 0, opened, draft.shelf)
    expect setup.cost <= draft.setups[id].cost
    expect chooser.cheaper(setup.needs, setup.cost, []) is none
  }
}
