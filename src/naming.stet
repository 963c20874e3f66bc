// Decides which of today's trays each revised tray is made from, and so what it's called.
//
// The search keeps a merged tray under the id of either of its two, and goes on repacking it. So
// only the final list can say whose name it should have. No name alters any cost.
import parallel
import ./draft { Draft }
import ./hospital { Hospital, TrayId }
import ./kit { Kit }
import ./tally { Layout }

pub type Naming {
  // By tray of the draft: the id that it has in the plan. That of one that's gone means nothing.
  pub readonly names: List<TrayId>,
  // These are by tray of the plan. A retired one is empty and is its own source, and one that has
  // gone into another has no sources.
  pub readonly trays: List<Kit>,
  pub readonly sources: List<List<TrayId>>,
}

pub fn Naming.of(draft: Draft) -> Naming {
  origins = parallel.filled_by(draft.shelf.trays.size, tray => {
    fill(draft.hospital, draft.shelf.trays[tray], draft.sources[tray], shared_cases(draft, tray))
  })

  Naming.from(draft, origins)
}

// How many of one revised tray's yearly cases open each of today's trays, if any do.
type Cases = Map<TrayId, Int>

fn shared_cases(draft: Draft, tray: TrayId) -> Cases {
  var cases = Cases()
  for id in draft.openers[tray] {
    for opened in draft.cards[id] { cases.get_or_insert(opened, 0) += draft.per_year(id) }
  }

  cases
}

// Fills a list from the trays that went into it, starting with the one that holds most of it.
// Returns those that add something, in that order.
fn fill(hospital: Hospital, list: Kit, sources: [TrayId], cases: Cases) -> List<TrayId> {
  ranked = sources.sorted_by(source => {
    (-list.overlap(hospital.trays[source].contents), -(cases.get(source) else 0), source)
  })

  var used = List<TrayId>(), lacking = copy list
  for source in ranked {
    contents = hospital.trays[source].contents
    if lacking.overlap(contents) == 0 { continue }
    used.push(source)
    lacking = lacking.without(contents)
  }

  used
}

// `origins` is by tray of the draft. It has the trays that each is made from, with its name first.
// Those that none is made from are retired.
fn Naming.from(draft: Draft, origins: [List<TrayId>]) -> Naming {
  count = draft.shelf.trays.size
  var trays = List.filled(count, Kit.empty()), sources = List.filled(count, List<TrayId>())
  var names = List.filled(count, TrayId(0)), is_used = List.filled(count, false)
  for tray, own in origins {
    name = own.first() else continue
    for source in own {
      if is_used[source] { panic("each of today's trays goes into one tray at most") }
      is_used[source] = true
    }

    (names[tray], trays[name], sources[name]) = (name, draft.shelf.trays[tray], own)
  }

  for tray in 0..count {
    if not is_used[tray] { sources[tray] = [tray] }
  }

  Naming { names, trays, sources }
}

// Returns a layout of the draft's trays, with each under its name.
pub fn Naming.rename(self, layout: Layout) -> Layout {
  opened = layout.opened.map(trays => trays.map(tray => @names[tray]).sorted())
  Layout { trays: @trays, opened }
}
