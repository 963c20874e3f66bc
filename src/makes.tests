import ./samples { hospital_of, kit_of }

// Instruments 0 and 3 are makes of 2. The list has the grams of the first four.
fn with_makes(take hospital: Hospital, grams: [u32]) -> Hospital {
  for id, own in grams { hospital.instruments[id].grams = own }
  for make in [0, 3] { hospital.instruments[make].same_as = 2 }
  hospital
}

test "the makes on a tray or a list are added up, as far as the most that one can have" {
  listed = hospital_of([[1, 2, 4, 8], [65_000, 0, 0, 535]], [(9, [3, 1]), (0, [1, 0, 65_534])])
  expect combine(with_makes(listed, [])) == with_makes(
    hospital_of([[0, 2, 13], [0, 0, 65_535]], [(9, [0, 1, 3]), (0, [0, 0, 65_535])]),
    [],
  )
}

fn named_grams(trays: [List<Int>], grams: [u32]) -> Int {
  combine(with_makes(hospital_of(trays, [(1, [1, 1, 1, 1])]), grams)).weight(kit_of([0, 0, 1]))
}

test "an instrument weighs what its heaviest make on any tray does, and never less than its row" {
  expect named_grams([[1, 1], [0, 0, 1, 1]], [60, 900, 40, 50]) == 60
  expect named_grams([[1, 1], [0, 0, 1, 1]], [50, 900, 40, 60]) == 60
  expect named_grams([[1, 1], [0, 0, 0, 1]], [30, 900, 40, 0]) == 40
}

test "a make that's on no tray adds no weight" {
  expect named_grams([[0, 1, 1, 1]], [60, 900, 40, 50]) == 50
  expect named_grams([], [60, 900, 40, 50]) == 40
}
