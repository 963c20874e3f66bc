// Chooses trays for the unlocked procedures with no cases in a year, once the trays are final.
//
// No choice for one of them lowers the yearly cost, so the draft accepts none, and leaves each with
// trays that may no longer suit it. But they do come up, and staff follow their lists.
import ./batches { in_batches }
import ./choice { Chooser }
import ./draft { Draft }
import ./hospital { ProcedureId, TrayId }
import ./kit { Kit }
import ./model { are_useful, can_open }
import ./setup { Setup }
import ./shelf { Shelf }
import ./spares { Sparer }
import ./tally { Layout }

// Returns the draft's layout, with those procedures' trays chosen for the cost of a single case.
pub fn final_layout(draft: Draft) -> Layout {
  claim draft.is_laid_out_as(result)
  claim every id, procedure in draft.hospital.procedures {
    procedure.per_year > 0
      or draft.locks.procedures[id]
      or are_useful(procedure.needs, result.trays, result.opened[id])
  }

  rare = List
    .filled_by(draft.setups.size, id => ProcedureId(id))
    .filter(id => draft.per_year(id) == 0 and not draft.locks.procedures[id])
  choices = in_batches(rare.size, 16, (start, end) => {
    var chooser = Chooser.new(draft.shelf)
    rare[start..end].map(id => cheapest_found(edit chooser, draft.shelf, draft.setups[id]))
  })

  var layout = draft.layout()
  for at, id in rare {
    layout.opened[id] = useful_among(draft.shelf, draft.needs(id), choices[at])
  }

  layout
}

// A search can run out of work. So, as for any other procedure, it starts from the trays that are
// opened now, and is run again for as long as it finds something cheaper.
fn cheapest_found(edit chooser: Chooser, shelf: Shelf, setup: Setup) -> List<TrayId> {
  var sparer = Sparer.new()
  var best = sparer.without_spare_trays(shelf, setup.needs, setup.opened, shelf.rates.wrapped_piece)
  while chooser.cheaper(setup.needs, best.cost, []) is some(choice) { best = choice }
  best.trays
}

// The search is meant to choose no other trays, but no rule rests on that.
fn useful_among(shelf: Shelf, needs: Kit, chosen: [TrayId]) -> List<TrayId> {
  claim can_open(shelf.trays, result) and are_useful(needs, shelf.trays, result)

  if not shelf.are_different(chosen) { panic("a choice has each of its trays once") }
  chosen.filter(tray => needs.lines.any(line => shelf.trays[tray].quantity_of(line.instrument) > 0))
}
