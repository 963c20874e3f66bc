// The rules in their plainest terms: lay out what a procedure opens, and count it. Only claims use
// these. Both the tally and the search's own sums are proved to agree with them.
import ./hospital { TrayId }
import ./kit {
  InstrumentId, Kit, Line, count_in, count_of_absent, count_of_line, is_tidy, pieces_in,
}

part proofs/model

pub spec fn lines_on(trays: [Kit], tray: Int) -> [Line] {
  if trays.get(tray) is some(kit) { kit.lines } else { [] }
}

// All that's on the opened trays.
pub spec fn laid_out(trays: [Kit], opened: [TrayId]) -> [Line] {
  opened.flat_map(tray => lines_on(trays, tray))
}

// How many pieces of one instrument are on the opened trays.
pub spec fn on_trays(trays: [Kit], opened: [TrayId], instrument: InstrumentId) -> Int {
  opened.sum(tray => count_in(lines_on(trays, tray), instrument))
}

pub spec fn pieces_on_trays(trays: [Kit], opened: [TrayId]) -> Int {
  opened.sum(tray => pieces_in(lines_on(trays, tray)))
}

// How many required pieces aren't on the table.
pub spec fn shortfall(needs: [Line], table: [Line]) -> Int {
  needs.sum(line => max(0, line.quantity - count_in(table, line.instrument)))
}

// How many pieces are left on the table, counted an instrument at a time, once all that's required
// has been taken from it.
pub spec fn left_over(needs: [Line], table: [Line]) -> Int {
  opaque
  range_list(0, 1 << 32).sum(id => max(0, count_in(table, id) - count_in(needs, id)))
}
