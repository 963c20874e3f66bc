// What has to be altered on a procedure's card, to get from today's list to the plan's.
import ./hospital { TrayId }
import ./kit { InstrumentId, Kit, Pieces }
import ./tally { Pick }

// How many of an instrument are wrapped separately for one case.
pub data Packs { instrument: InstrumentId, today: Pieces, revised: Pieces }

// A merged tray has the id and the name of one of its two, so a card with that one isn't altered.
pub data CardChange { removed: List<TrayId>, added: List<TrayId>, packs: List<Packs> }

// The trays keep the order that they have in the picks, and the packs are in order of instrument.
pub fn CardChange.between(needs: Kit, today: Pick, revised: Pick) -> CardChange {
  (before, after) = (wrapped_in(today), wrapped_in(revised))
  packs = needs.lines.map(line => Packs {
    instrument: line.instrument,
    today: before.quantity_of(line.instrument),
    revised: after.quantity_of(line.instrument),
  })

  CardChange {
    removed: today.trays.filter(tray => not revised.trays.has(tray)),
    added: revised.trays.filter(tray => not today.trays.has(tray)),
    packs: packs.filter(each => each.today != each.revised),
  }
}

fn wrapped_in(pick: Pick) -> Kit {
  Kit.of(pick.wrapped) else panic("no more is wrapped than is required")
}

pub fn CardChange.is_empty(self) -> Bool {
  @removed.is_empty() and @added.is_empty() and @packs.is_empty()
}
