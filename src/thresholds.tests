import random
import ./choice { Chooser }
import ./samples { random_kit, random_policy }
import ./shelf { Shelf }

test "trays that don't undercut a verdict never lead to a cheaper choice" (seed: Int) {
  var rng = random.new(seed)
  var trays = List.filled_by(rng.below(5), _ => random_kit(edit rng))
  (needs, rates) = (Needs.of(random_kit(edit rng)), random_policy(edit rng).rates())
  shelf = Shelf.of(8, trays, rates)
  var chooser = Chooser.new(shelf)
  cost = chooser.cheaper(needs, 1_000_000, [])?.cost else panic("wrapping is cheaper")
  verdict = chooser.thresholds.verdict()

  for _ in 0..12 {
    tray = random_kit(edit rng)
    if verdict.highest == 0.0 or not verdict.is_undercut(needs, tray, rates.tray(tray.pieces)) {
      trays.push(tray)
    }
  }

  fuller = Shelf.of(8, trays, rates)
  var again = Chooser.new(fuller)
  expect again.cheaper(needs, cost, []) is none
}
