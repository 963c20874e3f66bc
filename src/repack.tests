import random
import ./draft { Change }
import ./hospital { Hospital }
import ./policy { Policy }
import ./samples { fresh_wants, hospital_of, kit_of, random_hospital, random_policy }

fn repack(draft: Draft, replaced: [DraftTrayId], trimming: Trimming) -> Kit {
  var packer = Packer.new(draft)
  packer.repack(draft, fresh_wants(draft), replaced, trimming)
}

fn trimmed(hospital: Hospital, policy: Policy, trimming: Trimming) -> Kit {
  draft = Draft.of_today(hospital, policy)
  repack(draft, [0], trimming)
}

test "what nobody needs comes off, and then what's cheaper to wrap" {
  hospital = hospital_of([[6, 2, 5]], [(100, [3]), (5, [4, 1])])
  expect trimmed(hospital, Policy {}, :unneeded) == kit_of([4, 1])
  expect trimmed(hospital, Policy {}, :costly) == kit_of([3])
}

test "a piece that costs the same either way stays on the tray" {
  expect trimmed(hospital_of([[1, 1]], [(4, [1]), (1, [1, 1])]), Policy {}, :costly).pieces == 2
  expect trimmed(hospital_of([[1, 1]], [(5, [1]), (1, [1, 1])]), Policy {}, :costly).pieces == 1
}

test "what the openers' other trays supply comes off" {
  hospital = hospital_of([[4, 2], [3, 0, 2]], [(10, [5, 2, 2])])
  expect trimmed(hospital, Policy {}, :costly) == kit_of([2, 2])
}

test "under a weight limit, the pieces with the most benefit per gram stay" {
  var hospital = hospital_of([[1, 2, 2, 1]], [(10, [1, 2, 1, 1]), (10, [1, 2, 2, 1])])
  hospital.instruments[0].grams = 300
  hospital.instruments[3].grams = 0
  expect trimmed(hospital, Policy { max_grams: 399 }, :costly) == kit_of([0, 2, 1, 1])
}

test "two full trays are packed into no more pieces than one can hold" {
  hospital = hospital_of([[65_535], [0, 65_535]], [(1, [65_535]), (1, [0, 65_535])])
  draft = Draft.of_today(hospital, Policy { max_grams: u32.max_value() })
  expect repack(draft, [0, 1], :costly) == kit_of([65_535])
}

test "with no weight limit, no other quantity of any instrument is cheaper" (seed: Int) {
  var rng = random.new(seed)
  hospital = random_hospital(edit rng)
  if hospital.trays.is_empty() { return }
  draft = Draft.of_today(hospital, Policy { ..random_policy(edit rng), max_grams: 99_999 })
  best = repack(draft, [0], :costly)
  if best.is_empty() { return }

  saving = draft.saving(Change { action: :trim(0), contents: best })
  for line in hospital.trays[0].contents.lines {
    for quantity in 0..=line.quantity {
      var quantities = List.filled_by(8, id => Int(best.quantity_of(u32(id))))
      quantities[line.instrument] = quantity

      // An empty tray saves its opening and upkeep too, but that's a retirement.
      if quantities.sum() == 0 { continue }
      expect draft.saving(Change { action: :trim(0), contents: kit_of(quantities) }) <= saving
    }
  }
}
