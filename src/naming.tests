import ./samples { hospital_of, kit_of }

fn filled_from(trays: [List<Int>], list: [Int], cases: [(TrayId, Int)] = []) -> List<TrayId> {
  sources = List.filled_by(trays.size, id => TrayId(id)).reversed()
  fill(hospital_of(trays, []), kit_of(list), sources, Map.of_pairs(cases))
}

test "no instrument counts beyond its listed number" {
  expect filled_from([[90, 0], [0, 3]], [2, 3]) == [1, 0]
}

test "a tie goes to the tray that more of the cases open, and then to the earlier" {
  expect filled_from([[3], [0, 3]], [3, 3], [(0, 5), (1, 6)]) == [1, 0]
  expect filled_from([[3], [0, 3]], [3, 3], [(0, 6), (1, 6)]) == [0, 1]
  expect filled_from([[4], [0, 3]], [4, 3], [(1, 900)]) == [0, 1]
}

test "a tray is left out if those before it hold all that it could add" {
  expect filled_from([[0, 1], [5], [6]], [6, 1]) == [2, 0]
}

test "trays are ranked by the whole list, and not by what's still lacking" {
  expect filled_from([[9], [8, 1], [0, 0, 4]], [9, 1, 4], [(0, 1)]) == [0, 1, 2]
}
