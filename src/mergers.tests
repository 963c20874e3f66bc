import ./hospital { Hospital, Lock, TrayId }
import ./plan { Plan }
import ./policy { Policy }
import ./samples { fresh_wants, hospital_of, kit_of }

fn revised_trays(hospital: Hospital, policy: Policy) -> List<Kit> {
  Plan.of(hospital, policy).revised.trays
}

test "trays that are opened together merge into their sum, if that's within the weight limit" {
  hospital = hospital_of([[6, 2], [4, 0, 8]], [(100, [10, 2, 8])])
  expect revised_trays(hospital, Policy { max_grams: 2000 }) == [Kit.empty(), kit_of([10, 2, 8])]
  expect revised_trays(hospital, Policy { max_grams: 1200 }) == [kit_of([6, 2]), kit_of([4, 0, 8])]
}

test "similar trays merge without doubling what they share, unless they're too busy" {
  trays: List<List<Int>> = [[20, 3], [20, 0, 3]]
  quiet = hospital_of(trays, [(60, [20, 3]), (60, [20, 0, 3])])
  expect revised_trays(quiet, Policy {}) == [kit_of([20, 3, 3]), Kit.empty()]
  busy = hospital_of(trays, [(101, [20, 3]), (101, [20, 0, 3])])
  expect revised_trays(busy, Policy {}) == trays.map(tray => kit_of(tray))
}

test "a tray that's too small to open is merged, so that its instruments needn't be wrapped" {
  hospital = hospital_of([[20], [0, 2]], [(100, [20, 2])])
  expect revised_trays(hospital, Policy {}) == [kit_of([20, 2]), Kit.empty()]
}

test "an unopened tray with nothing to add is retired, and not called a merger" {
  plan = Plan.of(hospital_of([[20], [0, 30]], [(100, [20])]), Policy {})
  expect plan.steps.map(step => step.action) == [:retire(1)]
}

test "a procedure that opens neither tray is moved to the merged one if that's cheaper" {
  hospital = hospital_of([[8], [0, 8], [8, 8, 5]], [(10, [8]), (10, [0, 8]), (500, [8, 8])])
  draft = Draft.of_today(hospital, Policy {})
  expect draft.layout().opened == [[0], [1], [2]]
  all_needs = Grid.of(8, 3, id => draft.needs(id))
  var packer = Packer.new(draft)
  var scout = Scout.new(all_needs)
  var proposal = Proposal { trays: [0, 1] }
  proposal.pack(draft, fresh_wants(draft), edit packer)
  proposal.price(draft, edit scout)
  change = proposal.change(draft, fresh_wants(draft), edit packer, edit scout)
  expect proposal.saving > 0 and proposal.saving == draft.saving(change)
  expect change.contents == kit_of([8, 8]) and change.opened[2] == [0]
}

test "locked trays that look like better partners don't crowd out a merger" {
  var trays: List<List<Int>> = [[20, 3], [20, 0, 3]]
  var procedures: List<(u32, List<Int>)> = [(60, [20, 3]), (60, [20, 0, 3])]
  trays.grow_by(9, [0, 0, 0, 1])
  procedures.grow_by(9, (1, [0, 0, 0, 1]))
  hospital = Hospital {
    ..hospital_of(trays, procedures),
    cards: List.filled_by(11, id => List.filled(1, TrayId(id))),
    locked: List.filled_by(9, at => Lock.procedure(2 + at)),
  }

  expect revised_trays(hospital, Policy {})[..2] == [kit_of([20, 3, 3]), Kit.empty()]
}

test "locked procedures that would gain by a merger neither spoil it nor keep others from it" {
  // The merger only pays if the last procedure moves to it.
  var procedures: List<(u32, List<Int>)> = [(100, [8]), (100, [0, 8])]
  var cards: List<List<TrayId>> = [[0], [1]]
  count = each(1, 30)
  procedures.grow_by(count + 1, (500, [8, 8]))
  cards.grow_by(count + 1, [2])
  hospital = Hospital {
    ..hospital_of([[8], [0, 8], [8, 8, 5]], procedures),
    cards,
    locked: List.filled_by(count, at => Lock.procedure(2 + at)),
  }

  plan = Plan.of(hospital, Policy {})
  expect plan.revised.trays == [kit_of([8, 8]), Kit.empty(), kit_of([8, 8, 5])]
  expect plan.revised.picks.last()?.trays == [0]
}
