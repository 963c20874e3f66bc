part of draft

// A procedure that opens no touched tray, and isn't moved, is already set up for after the change.
proof fn untouched_by(draft: Draft, change: Change, id: ProcedureId) {
  require id < draft.setups.size, not change.opened.has(id), not draft.stays(change, id)
  claim draft.leads_to(change, id, draft.setups[id])

  (setup, after) = (draft.setups[id], change.trays_after(draft.shelf.trays))
  prove is_set_up(setup, draft.hospital.procedures[id], draft.shelf.rates, draft.shelf.trays)
  prove every tray in setup.opened { after[tray] == draft.shelf.trays[tray] }
  same_counts_if_unchanged(draft.shelf.rates, draft.shelf.trays, after, setup.opened)
  prove kept_of(after, setup.opened) == setup.opened
  prove setup.is_supplied_by(after)
}

// After a trim that leaves something, an opener only has to look again at the trimmed tray.
proof fn trimmed_for(draft: Draft, change: Change, id: ProcedureId, trimmed: TrayId) {
  require id < draft.setups.size, change.action == :trim(trimmed), change.contents.pieces > 0

  spec after = change.trays_after(draft.shelf.trays)
  spec setup = draft.setups[id]
  claim setup.is_supplied_but_for(trimmed, after) and can_open(after, setup.opened)
  claim kept_of(after, setup.opened) == setup.opened

  prove is_set_up(setup, draft.hospital.procedures[id], draft.shelf.rates, draft.shelf.trays)
  prove setup.is_supplied_by(draft.shelf.trays)
}
