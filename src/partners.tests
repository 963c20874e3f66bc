import random
import ./plain/draft as plain_draft
import ./plain/mergers as plain
import ./policy { Policy }
import ./samples { hospital_of, lifelike_hospital, random_policy }

test "among many trays, the pair that's opened together is proposed" {
  var trays = List.filled_by(30, id => List.filled(1, id + 10))
  var procedures = List.filled_by(30, id => (u32(50), List.filled(1, id + 10)))
  trays.append([[0, 30], [0, 0, 30]])
  procedures.push((500, [0, 30, 30]))
  expect promising_pairs(Draft.of_today(hospital_of(trays, procedures), Policy {})).has((30, 31))
}

test "the pairs are the plain version's, in the same order" (seed: Int) {
  var rng = random.new(seed)
  hospital = lifelike_hospital(edit rng, 1 + rng.below(140), rng.below(8))
  policy = random_policy(edit rng)
  expect promising_pairs(Draft.of_today(hospital, policy))
    == plain.promising_pairs(plain_draft.Draft.of_today(hospital, policy))
}
