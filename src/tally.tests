import ./samples { hospital_of, kit_of }

test "what the trays lack is wrapped, and what they have too much of is surplus" {
  trays: List<Kit> = [kit_of([2, 1, 3]), kit_of([9]), kit_of([2, 2])]
  var lacking = List.filled(4, Pieces(0))
  pick = pick_for(kit_of([5, 1, 0, 2]), trays, [0, 2], edit lacking)
  expect pick.wrapped == kit_of([1, 0, 0, 2]).lines and pick.surplus == 2 + 3
  expect lacking == [0, 0, 0, 0]
}

test "a year's work and its cost, worked out by hand" {
  hospital = hospital_of([], [(10, [3, 1]), (4, [1, 0, 2])])
  layout = Layout { trays: [kit_of([3, 2]), Kit.empty(), kit_of([7])], opened: [[0], [0]] }
  totals = Tally.of(hospital, layout).totals(hospital)
  expect totals == Totals { trays_kept: 2, trays_opened: 14, cleaned: 78, surplus: 26, wrapped: 8 }
  expect totals.cost(Policy {}) == 2 * 30_000 + 14 * 600 + 78 * 50 + 8 * 200
}
