// What has to be altered on a procedure's card, to get from today's list to the plan's.
import ./hospital { TrayId }
import ./kit { InstrumentId, Kit, Pieces, count_in }
import ./tally { Pick }

// How many of an instrument are wrapped separately for one case.
pub data Packs { instrument: InstrumentId, today: Pieces, revised: Pieces }

// A merged tray has the id and the name of its first source, so a card with that isn't altered.
pub data CardChange { removed: List<TrayId>, added: List<TrayId>, packs: List<Packs> }

// The trays keep the order that they have in the picks, and the packs are in order of instrument.
pub fn CardChange.between(needs: Kit, today: Pick, revised: Pick) -> CardChange {
  // Making the changes gives the revised list, and each of them alters something.
  claim every tray: TrayId {
    result.removed.has(tray) == (today.trays.has(tray) and not revised.trays.has(tray))
      and result.added.has(tray) == (revised.trays.has(tray) and not today.trays.has(tray))
  }

  claim every packs in result.packs {
    packs.today != packs.revised
      and packs.today == count_in(today.wrapped, packs.instrument)
      and packs.revised == count_in(revised.wrapped, packs.instrument)
  }

  claim every line in needs.lines {
    count_in(today.wrapped, line.instrument) == count_in(revised.wrapped, line.instrument)
      or any packs in result.packs { packs.instrument == line.instrument }
  }

  (before, after) = (wrapped_in(today), wrapped_in(revised))
  packs = needs.lines.map(line => Packs {
    instrument: line.instrument,
    today: before.quantity_of(line.instrument),
    revised: after.quantity_of(line.instrument),
  })

  CardChange {
    removed: today.trays.filter(tray => not revised.trays.has(tray)),
    added: revised.trays.filter(tray => not today.trays.has(tray)),
    packs: packs.filter(each => each.today != each.revised),
  }
}

fn wrapped_in(pick: Pick) -> Kit {
  claim every instrument: InstrumentId {
    count_in(result.lines, instrument) == count_in(pick.wrapped, instrument)
  }

  Kit.of(pick.wrapped) else panic("no more is wrapped than is required")
}

pub fn CardChange.is_empty(self) -> Bool {
  @removed.is_empty() and @added.is_empty() and @packs.is_empty()
}
