import ./samples { hospital_of, kit_of }

test "what the trays lack is wrapped, and what they have too much of is surplus" {
  pick = pick_for(kit_of([5, 1, 0, 2]), [kit_of([2, 1, 3]), kit_of([9]), kit_of([2, 2])], [0, 2])
  expect pick.wrapped == Map.of_pairs([(u32(0), 1), (u32(3), 2)])
  expect pick.surplus == Map.of_pairs([(u32(1), 2), (u32(2), 3)])
}

test "a year's work and its cost, worked out by hand" {
  hospital = hospital_of([], [(10, [3, 1]), (4, [1, 0, 2])])
  layout = Layout { trays: [kit_of([3, 2]), Kit.empty(), kit_of([7])], opened: [[0], [0]] }
  totals = Tally.of(hospital, layout).totals(hospital)
  expect totals == Totals { trays_kept: 2, trays_opened: 14, cleaned: 78, surplus: 26, wrapped: 8 }
  expect totals.cost(Policy {}) == 2 * 30_000 + 14 * 600 + 78 * 50 + 8 * 200
}
