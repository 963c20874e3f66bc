// Decides which of today's trays each revised tray is made from, and so what it's called.
//
// The search keeps a merged tray under the id of either of its two, and goes on repacking it. Of
// two twins, it retires either. So only the final list can say whose name a tray should have. No
// name alters any cost.
import parallel
import ./draft { Draft }
import ./hospital { Hospital, TrayId }
import ./kit { Kit }
import ./tally { Layout }

pub type Naming {
  // By tray of the draft: the id that it has in the plan. That of one that's gone means nothing.
  pub readonly names: List<TrayId>,
  // These are by tray of the plan. A retired one is empty and is its own source, and one that has
  // gone into another has no sources.
  pub readonly trays: List<Kit>,
  pub readonly sources: List<List<TrayId>>,
}

pub fn Naming.of(draft: Draft) -> Naming {
  // By tray of the draft: today's trays that it's made from, with the one that names it first.
  var origins = parallel.filled_by(draft.shelf.trays.size, tray => {
    if draft.locks.trays[tray] { return copy draft.sources[tray] }
    fill(draft.hospital, draft.shelf.trays[tray], draft.sources[tray], shared_cases(draft, tray))
  })

  keep_trays_in_use(draft, edit origins)
  Naming.from(draft, origins)
}

// How many of one revised tray's yearly cases open each of today's trays, if any do.
type Cases = Map<TrayId, Int>

fn shared_cases(draft: Draft, tray: TrayId) -> Cases {
  var cases = Cases()
  for id in draft.openers[tray] {
    for opened in draft.cards[id] { cases.get_or_insert(opened, 0) += draft.per_year(id) }
  }

  cases
}

// Fills a list from the trays that went into it, starting with the one that holds most of it.
// Returns those that add something, in that order.
fn fill(hospital: Hospital, list: Kit, sources: [TrayId], cases: Cases) -> List<TrayId> {
  ranked = sources.sorted_by(source => {
    (-list.overlap(hospital.trays[source].contents), -(cases.get(source) else 0), source)
  })

  var used = List<TrayId>(), lacking = copy list
  for source in ranked {
    contents = hospital.trays[source].contents
    if lacking.overlap(contents) == 0 { continue }
    used.push(source)
    lacking = lacking.without(contents)
  }

  used
}

// One of today's trays that holds the whole list of an unlocked tray of the draft, and that this
// many of its yearly cases open today.
type StandIn { today: TrayId, tray: TrayId, cases: Int }

// Surgeons must agree to every card change. So a tray that would be retired takes the place of one
// that fewer of the cases open today, and that one may then take another's. This ends, since each
// turn raises one tray's count.
fn keep_trays_in_use(draft: Draft, edit origins: [List<TrayId>]) {
  var is_retired = List.filled(origins.size, true), to_beat = List.filled(origins.size, 0)
  var stand_ins = List<StandIn>()
  for tray, own in origins {
    for source in own { is_retired[source] = false }
    if not draft.can_change(tray) { continue }
    (list, cases) = (draft.shelf.trays[tray], shared_cases(draft, tray))
    to_beat[tray] = cases.get(own[0]) else 0
    for today, count in cases {
      if count > to_beat[tray]
          and list.overlap(draft.hospital.trays[today].contents) == list.pieces {
        stand_ins.push(StandIn { today, tray, cases: count })
      }
    }
  }

  stand_ins.sort_by(each => (-each.cases, each.today))
  while stand_ins.first_where(each => is_retired[each.today] and each.cases > to_beat[each.tray])
      is some(best) {
    for source in origins[best.tray] { is_retired[source] = true }
    is_retired[best.today] = false
    origins[best.tray] = [best.today]
    to_beat[best.tray] = best.cases
  }
}

// Those of today's trays that none is made from are retired.
fn Naming.from(draft: Draft, origins: [List<TrayId>]) -> Naming {
  count = draft.shelf.trays.size
  var trays = List.filled(count, Kit.empty()), sources = List.filled(count, List<TrayId>())
  var names = List.filled(count, TrayId(0)), is_used = List.filled(count, false)
  for tray, own in origins {
    name = own.first() else continue
    for source in own {
      if is_used[source] { panic("each of today's trays goes into one tray at most") }
      is_used[source] = true
    }

    (names[tray], trays[name], sources[name]) = (name, draft.shelf.trays[tray], own)
  }

  for tray in 0..count {
    if not is_used[tray] { sources[tray] = [tray] }
  }

  Naming { names, trays, sources }
}

// Returns a layout of the draft's trays, with each under its name.
pub fn Naming.rename(self, layout: Layout) -> Layout {
  opened = layout.opened.map(trays => trays.map(tray => @names[tray]).sorted())
  Layout { trays: @trays, opened }
}
