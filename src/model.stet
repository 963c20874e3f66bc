// The rules in their plainest terms: lay out what a procedure opens, and count it. Only claims use
// these. Both the tally and the search's own sums are proved to agree with them. An opened tray's
// id is its position in the `trays` that come with it, which may be a draft's.
import ./hospital { Hospital, TrayId }
import ./kit { InstrumentId, Kit, Line, count_in, is_tidy, pieces_in }
import ./locks { Locks }
import ./policy { Policy, Rates }

part proofs/model

pub spec fn lines_on(trays: [Kit], tray: Int) -> [Line] {
  if trays.get(tray) is some(kit) { kit.lines } else { [] }
}

// All that's on the opened trays.
pub spec fn laid_out(trays: [Kit], opened: [TrayId]) -> [Line] {
  opened.flat_map(tray => lines_on(trays, tray))
}

// How many pieces of one instrument are on the opened trays.
pub spec fn on_trays(trays: [Kit], opened: [TrayId], instrument: InstrumentId) -> Int {
  opened.sum(tray => count_in(lines_on(trays, tray), instrument))
}

pub spec fn pieces_on_trays(trays: [Kit], opened: [TrayId]) -> Int {
  opened.sum(tray => pieces_in(lines_on(trays, tray)))
}

// How many required pieces aren't on the table.
pub spec fn shortfall(needs: [Line], table: [Line]) -> Int {
  needs.sum(line => max(0, line.quantity - count_in(table, line.instrument)))
}

// How many of these pieces the other lines have too.
pub spec fn overlap(lines: [Line], other: [Line]) -> Int {
  lines.sum(line => min(Int(line.quantity), count_in(other, line.instrument)))
}

// How many pieces are left on the table, counted an instrument at a time, once all that's required
// has been taken from it.
pub spec fn left_over(needs: [Line], table: [Line]) -> Int {
  opaque
  range_list(0, 1 << 32).sum(id => max(0, count_in(table, id) - count_in(needs, id)))
}

// A tray that's gone isn't opened, so it's free.
pub spec fn tray_cost(rates: Rates, lines: [Line]) -> Int {
  if pieces_in(lines) == 0 { 0 } else { rates.open + rates.clean * pieces_in(lines) }
}

pub spec fn opening_cost(rates: Rates, trays: [Kit], opened: [TrayId]) -> Int {
  opened.sum(tray => tray_cost(rates, lines_on(trays, tray)))
}

// Whatever the opened trays lack is wrapped.
pub spec fn case_cost(rates: Rates, needs: Kit, trays: [Kit], opened: [TrayId]) -> Int {
  opening_cost(rates, trays, opened)
    + rates.wrapped_piece * shortfall(needs.lines, laid_out(trays, opened))
}

pub spec fn kept_count(trays: [Kit]) -> Int { trays.count(tray => tray.pieces > 0) }

// What one procedure costs in a year. `opened` is by procedure.
pub spec fn procedure_cost(
  hospital: Hospital,
  rates: Rates,
  trays: [Kit],
  opened: [List<TrayId>],
  id: Int,
) -> Int {
  procedure = hospital.procedures.get(id) else return 0
  own = opened.get(id) else return 0
  procedure.per_year * case_cost(rates, procedure.needs, trays, own)
}

pub spec fn yearly_cost(
  hospital: Hospital,
  policy: Policy,
  trays: [Kit],
  opened: [List<TrayId>],
) -> Int {
  policy.upkeep.units * kept_count(trays) + range_list(0, hospital.procedures.size)
    .sum(id => procedure_cost(hospital, policy.rates(), trays, opened, id))
}

// Each is one of so many trays, and none comes twice.
pub spec fn are_different(trays: [TrayId], count: Int) -> Bool {
  trays.all_distinct(tray => tray) and every tray in trays { tray < count }
}

// None of these trays is opened twice, and none is gone.
pub spec fn can_open(trays: [Kit], opened: [TrayId]) -> Bool {
  are_different(opened, trays.size) and every tray in opened { trays[tray].pieces > 0 }
}

// The procedure is unlocked, and has 0 cases a year.
pub spec fn is_dormant(hospital: Hospital, locks: Locks, id: Int) -> Bool {
  hospital.procedures.get(id)?.per_year == 0 and locks.procedures.get(id) == false
}

// Each of the opened trays has something that's required.
pub spec fn are_useful(needs: Kit, trays: [Kit], opened: [TrayId]) -> Bool {
  every tray in opened {
    any line in needs.lines { count_in(lines_on(trays, tray), line.instrument) > 0 }
  }
}

pub spec fn kept_of(trays: [Kit], listed: [TrayId]) -> [TrayId] {
  listed.filter(tray => pieces_in(lines_on(trays, tray)) > 0)
}

// Each of today's trays is in just one of the groups, or else is retired. There's a group for each
// tray, which may be empty.
pub spec fn is_shared_out(groups: [List<TrayId>], retired: [TrayId]) -> Bool {
  every tray: TrayId {
    groups.sum(own => own.count_of(tray)) + retired.count_of(tray) == Int(tray < groups.size)
  }
}

// No tray holds more of an instrument than its group of today's trays does, and each of those is
// either in one group or retired.
pub spec fn is_made_from(
  trays: [Kit],
  groups: [List<TrayId>],
  retired: [TrayId],
  today: [Kit],
) -> Bool {
  trays.size == groups.size == today.size
    and is_shared_out(groups, retired)
    and every tray, contents in trays {
      every instrument: InstrumentId {
        count_in(contents.lines, instrument) <= on_trays(today, groups[tray], instrument)
      }
    }
}

// The first source holds most of the list today, and each of the others has a piece that those
// before it can't supply.
pub spec fn is_named_by_first(list: Kit, sources: [TrayId], today: [Kit]) -> Bool {
  opaque
  every at in 1..sources.size {
    overlap(list.lines, lines_on(today, sources[at]))
        <= overlap(list.lines, lines_on(today, sources[0]))
      and any instrument: InstrumentId {
        on_trays(today, sources[..at], instrument) < count_in(list.lines, instrument)
          and count_in(lines_on(today, sources[at]), instrument) > 0
      }
  }
}

// Each tray in the plan has the id, and so the name, of the first of its sources.
pub spec fn are_well_named(trays: [Kit], sources: [List<TrayId>], today: [Kit]) -> Bool {
  trays.size == sources.size and every tray, own in sources {
    (own.is_empty() or own[0] == tray) and is_named_by_first(trays[tray], own, today)
  }
}
