// Chooses trays for the dormant procedures, which are unlocked and have 0 cases a year, once the
// search is over.
//
// They add nothing to the yearly cost, so they open no tray in the draft, and have no say in it.
// But they do come up, and staff follow their lists.
import ./batches { in_batches }
import ./choice { Chooser }
import ./draft { Draft, opened_by }
import ./hospital { DraftTrayId, ProcedureId }
import ./kit { Kit }
import ./model { are_useful, can_open, is_dormant, procedure_cost, yearly_cost }
import ./naming { Naming }
import ./needs { Needs }
import ./shelf { Shelf }
import ./spares { Sparer }
import ./tally { Layout }

// Returns the draft's layout, with those procedures' trays chosen for the cost of a single case.
pub fn layout_with_dormant(draft: Draft, naming: Naming) -> Layout {
  claim draft.is_laid_out_as(result)
  claim every id, procedure in draft.hospital.procedures {
    if is_dormant(draft.hospital, draft.locks, id) {
      are_useful(procedure.needs, result.trays, result.opened[id])
    }
  }

  dormant = List
    .filled_by(draft.setups.size, id => ProcedureId(id))
    .filter(id => draft.role(id) is :dormant)
  successors = successors_of(draft, naming)
  choices = in_batches(dormant.size, 16, (start, end) => {
    var chooser = Chooser.new(draft.shelf)
    dormant[start..end].map(id => {
      var usual = draft.cards[id].map(tray => successors[tray]).filter(tray => draft.is_kept(tray))
      usual.sort()
      usual.dedup()
      cheapest_found(edit chooser, draft.shelf, draft.setups[id].needs, usual)
    })
  })

  var layout = draft.layout()
  for at, id in dormant {
    layout.opened[id] = useful_among(draft.shelf, draft.needs(id), choices[at])
  }

  layout
}

// What the dormant procedures open alters no yearly cost.
pub proof fn dormant_costs_nothing(draft: Draft, layout: Layout) {
  require draft.is_laid_out_as(layout)
  claim yearly_cost(draft.hospital, draft.policy, layout.trays, layout.opened) == draft.cost()

  (hospital, rates) = (draft.hospital, draft.policy.rates())
  prove every id in 0..hospital.procedures.size {
    procedure_cost(hospital, rates, layout.trays, layout.opened, id)
      == procedure_cost(hospital, rates, draft.shelf.trays, opened_by(draft.setups), id)
  }
}

// By today's tray: the draft's tray that will have its name, or else the one that it went into.
fn successors_of(draft: Draft, naming: Naming) -> List<DraftTrayId> {
  var successors = List.filled(draft.pools.size, DraftTrayId(0))
  for tray, pool in draft.pools {
    for today in pool { successors[today] = tray }
  }

  for tray, name in naming.named_after {
    if draft.is_kept(tray) { successors[name] = tray }
  }

  successors
}

// A search can run out of work, and a tie is no reason to change a card. So it starts from what has
// become of today's trays, and is run again for as long as it finds something cheaper.
fn cheapest_found(
  edit chooser: Chooser,
  shelf: Shelf,
  needs: Needs,
  usual: [DraftTrayId],
) -> List<DraftTrayId> {
  var sparer = Sparer.new()
  var best = sparer.without_spare_trays(shelf, needs, usual, shelf.rates.wrapped_piece)
  while chooser.cheaper(needs, best.cost, []) is some(choice) { best = choice }
  best.trays
}

// The search is meant to choose no other trays, but no rule rests on that.
fn useful_among(shelf: Shelf, needs: Kit, chosen: [DraftTrayId]) -> List<DraftTrayId> {
  claim can_open(shelf.trays, result) and are_useful(needs, shelf.trays, result)

  if not shelf.are_different(chosen) { panic("a choice has each of its trays once") }
  chosen.filter(tray => needs.shares_any(shelf.trays[tray]))
}
