import random
import ./plain/kits { subtract }
import ./samples { kit_of }

fn long_kit(edit rng: random.Rng) -> Kit {
  kit_of(List.filled_by(rng.below(100), _ => if rng.chance(0.5) { 0 } else { rng.below(9).pow(3) }))
}

test "what's supplied and what's missing are as a kit's own subtraction has them" (seed: Int) {
  var rng = random.new(seed)
  (kit, first, second) = (long_kit(edit rng), long_kit(edit rng), long_kit(edit rng))
  needs = Needs.of(kit)
  var lines = List<Line>(), supplied = List<Vector>(), missing = copy needs.required

  needs.add_supplied(first, edit supplied)
  needs.list(supplied, edit lines)
  expect lines == subtract(kit, subtract(kit, first)).lines

  expect needs.subtract(first, edit missing) == subtract(kit, first).pieces
  expect needs.subtract(second, edit missing) == subtract(subtract(kit, first), second).pieces
  needs.list(missing, edit lines)
  expect lines == subtract(subtract(kit, first), second).lines
}

test "the largest kit is counted without wrapping" {
  needs = Needs.of(kit_of([40_000, 25_535]))
  var missing = copy needs.required
  expect needs.subtract(Kit.empty(), edit missing) == 65_535
  expect needs.subtract(kit_of([65_535]), edit missing) == 25_535
}
