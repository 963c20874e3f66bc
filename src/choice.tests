import random
import ./kit { Kit }
import ./plain/shelf as plain
import ./policy { Rates }
import ./samples { kit_of, lifelike_hospital, random_policy }

const usual = Rates { open: 100, clean: 50, wrapped_piece: 250 }

fn shelf_of(trays: [List<Int>], rates: Rates = usual) -> Shelf {
  Shelf.of(8, trays.map(tray => kit_of(tray)), rates)
}

fn cheaper(shelf: Shelf, needs: Kit, ceiling: Int, barred: [DraftTrayId]) -> Choice? {
  var chooser = Chooser.new(shelf)
  chooser.cheaper(Needs.of(needs), ceiling, barred)
}

fn cover(shelf: Shelf, needs: Kit) -> List<DraftTrayId> {
  var chooser = Chooser.new(shelf)
  chooser.cover(Needs.of(needs))
}

fn random_quantities(edit rng: random.Rng) -> List<Int> {
  List.filled_by(6, _ => if rng.chance(0.5) { 0 } else { rng.below(5) })
}

// The plain version returns how many pieces the trays leave missing, and what they cost to open.
fn plain_outcome(trays: [List<Int>], needs: [Int], opened: [Int], rates: Rates) -> (Int, Int) {
  var missing = 0
  for id, required in needs {
    missing += max(0, required - opened.sum(tray => trays[tray][id]))
  }

  sizes = opened.map(tray => trays[tray].sum()).filter(size => size > 0)
  (missing, sizes.size * rates.open + sizes.sum() * rates.clean)
}

fn subsets(count: Size) -> List<List<Int>> {
  ids = List.filled_by(count, id => id)
  List.filled_by(1 << count, mask => ids.filter(id => (mask >> id) & 1 == 1))
}

test "with up to 8 trays, the choices are the best of all" (seed: Int) {
  var rng = random.new(seed)
  trays = List.filled_by(rng.below(9), _ => random_quantities(edit rng))
  needs = random_quantities(edit rng).map(quantity => 2 * quantity)
  clean = rng.below(4)
  rates = Rates { open: rng.below(8), clean, wrapped_piece: clean + rng.below(12) }
  shelf = shelf_of(trays, rates)

  outcomes = subsets(trays.size).map(opened => plain_outcome(trays, needs, opened, rates))
  covering = cover(shelf, kit_of(needs)).map(tray => Int(tray))
  expect plain_outcome(trays, needs, covering, rates) == outcomes.min()

  lowest = outcomes.map(((missing, cost)) => cost + missing * rates.wrapped_piece).min()
    else panic("there's always the empty set")
  choice = cheaper(shelf, kit_of(needs), 1_000_000, []) else panic("wrapping is cheaper")
  (missing, cost) = plain_outcome(trays, needs, choice.trays.map(tray => Int(tray)), rates)
  expect choice.cost == lowest and cost + missing * rates.wrapped_piece == lowest
  expect Set.of(choice.trays).size == choice.trays.size
  expect cheaper(shelf, kit_of(needs), lowest, []) is none
}

test "the tray with the best value is passed over if two others do better" {
  shelf = shelf_of([[0, 9, 9], [4, 9], [0, 0, 9, 4]])
  expect cheaper(shelf, kit_of([4, 9, 9, 4]), 9999, []) == Choice { trays: [1, 2], cost: 1500 }
}

test "a barred tray isn't opened" {
  expect cheaper(shelf_of([[4], [5]]), kit_of([4]), 9999, [0])?.trays == [1]
}

test "a cover opens a whole tray for one instrument, where a free choice would wrap it" {
  shelf = shelf_of([[4], [0, 1, 30]])
  expect cover(shelf, kit_of([4, 1, 0, 2])) == [0, 1]
  expect cheaper(shelf, kit_of([4, 1, 0, 2]), 9999, [])?.trays == [0]
}

test "a search among too many sets still ends, with a full cover" {
  shelf = shelf_of(List.filled(60, [2, 1]))
  expect cover(shelf, kit_of([41])).size == 21
}

fn expect_plain_choices(edit chooser: Chooser, needs: Kit) {
  (model, rates) = (plain.Shelf { trays: chooser.shelf.trays }, chooser.shelf.rates)
  expect chooser.cover(Needs.of(needs)) == model.cover(needs, rates)
  ceiling = rates.wrapped_piece * needs.pieces
  found = chooser.cheaper(Needs.of(needs), ceiling, [0])
  expected = model.cheaper(needs, ceiling, [0], rates)
  expect found?.trays == expected?.trays and found?.cost == expected?.cost
}

test "on a shelf of several blocks, the choices are the plain search's" (seed: Int) {
  var rng = random.new(seed)
  hospital = lifelike_hospital(edit rng, 1 + rng.below(300), 2)
  trays = hospital.trays.map(tray => copy tray.contents)
  shelf = Shelf.of(hospital.instruments.size, trays, random_policy(edit rng).rates())
  var chooser = Chooser.new(shelf)
  for procedure in hospital.procedures { expect_plain_choices(edit chooser, procedure.needs) }
}

test "a search that runs out of work ends where the plain one does" {
  var rng = random.new(each(0..4))
  shelf = shelf_of(List.filled_by(140, _ => List.filled_by(8, _ => rng.below(3))))
  var chooser = Chooser.new(shelf)
  expect_plain_choices(edit chooser, kit_of(List.filled_by(8, _ => 2 + rng.below(12))))
  expect chooser.work_left <= 0
}

test "a long search among a few of many trays, which takes an excerpt, is the plain one" {
  var rng = random.new(each(0..3))
  scale = each(1, 150)
  trays = List.filled_by(600, id => {
    // The last instrument is in so few trays that its row isn't dense.
    List.filled_by(8, at => if id % (if at == 7 { 100 } else { 20 }) == 0 {
      scale * rng.below(4)
    } else {
      0
    })
  })

  shelf = shelf_of(trays)
  var chooser = Chooser.new(shelf)
  expect_plain_choices(
    edit chooser,
    kit_of(List.filled_by(8, at => at % 5 * scale * (1 + rng.below(3)))),
  )
  expect chooser.offers[0].blocks == [0]
}
