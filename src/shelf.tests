import random
import ./samples { kit_of }

const usual = Rates { open: 100, clean: 50, wrapped_piece: 250 }

fn shelf_of(trays: [List<Int>]) -> Shelf { Shelf.of(8, trays.map(tray => kit_of(tray))) }

fn random_quantities(edit rng: random.Rng) -> List<Int> {
  List.filled_by(6, _ => if rng.chance(0.5) { 0 } else { rng.below(5) })
}

// The plain version returns how many pieces the trays leave missing, and what they cost to open.
fn plain_outcome(trays: [List<Int>], needs: [Int], opened: [Int], rates: Rates) -> (Int, Int) {
  var missing = 0
  for id, required in needs {
    missing += max(0, required - opened.sum(tray => trays[tray][id]))
  }

  sizes = opened.map(tray => trays[tray].sum()).filter(size => size > 0)
  (missing, sizes.size * rates.open + sizes.sum() * rates.clean)
}

fn subsets(count: Size) -> List<List<Int>> {
  ids = List.filled_by(count, id => id)
  List.filled_by(1 << count, mask => ids.filter(id => (mask >> id) & 1 == 1))
}

test "with up to 8 trays, the choices are the best of all" (seed: Int) {
  var rng = random.new(seed)
  trays = List.filled_by(rng.below(9), _ => random_quantities(edit rng))
  needs = random_quantities(edit rng).map(quantity => 2 * quantity)
  clean = rng.below(4)
  rates = Rates { open: rng.below(8), clean, wrapped_piece: clean + rng.below(12) }
  shelf = shelf_of(trays)

  outcomes = subsets(trays.size).map(opened => plain_outcome(trays, needs, opened, rates))
  covering = shelf.cover(kit_of(needs), rates).map(tray => Int(tray))
  expect plain_outcome(trays, needs, covering, rates) == outcomes.min()

  lowest = outcomes.map(((missing, cost)) => cost + missing * rates.wrapped_piece).min()
    else panic("there's always the empty set")
  choice = shelf.cheaper(kit_of(needs), 1_000_000, [], rates) else panic("wrapping is cheaper")
  (missing, cost) = plain_outcome(trays, needs, choice.trays.map(tray => Int(tray)), rates)
  expect choice.cost == lowest and cost + missing * rates.wrapped_piece == lowest
  expect Set.of(choice.trays).size == choice.trays.size
  expect shelf.cheaper(kit_of(needs), lowest, [], rates) is none
}

test "the tray with the best value is passed over if two others do better" {
  shelf = shelf_of([[0, 9, 9], [4, 9], [0, 0, 9, 4]])
  expect shelf.cheaper(kit_of([4, 9, 9, 4]), 9999, [], usual)
    == Choice { trays: [1, 2], cost: 1500 }
}

test "a barred tray isn't opened" {
  expect shelf_of([[4], [5]]).cheaper(kit_of([4]), 9999, [0], usual)?.trays == [1]
}

test "a cover opens a whole tray for one instrument, where a free choice would wrap it" {
  shelf = shelf_of([[4], [0, 1, 30]])
  expect shelf.cover(kit_of([4, 1, 0, 2]), usual) == [0, 1]
  expect shelf.cheaper(kit_of([4, 1, 0, 2]), 9999, [], usual)?.trays == [0]
}

test "a search among too many sets still ends, with a full cover" {
  shelf = shelf_of(List.filled(60, [2, 1]))
  expect shelf.cover(kit_of([41]), usual).size == 21
}
