// Decides which of today's trays each revised tray is made from, and so what it's called.
//
// The search keeps a merged tray under the id of either of its two, and goes on repacking it. Of
// two twins, it retires either. So only the final list can say whose name a tray should have. No
// name alters any cost.
import parallel
import ./draft { Draft, keeps_trays }
import ./hospital { Hospital, TrayId }
import ./kit { InstrumentId, Kit, count_in, count_of_line }
import ./locks { Locks }
import ./model {
  are_useful, are_well_named, can_open, case_cost, is_made_from, is_named_by_first, kept_count,
  lines_on, on_trays, same_cost_in_any_order, same_counts_if_renamed,
}
import ./tally { Layout }

part proofs/naming

pub type Naming {
  // By tray of the draft: the id that it has in the plan. That of one that's gone means nothing.
  pub readonly names: List<TrayId>,
  // These are by tray of the plan. A retired one is empty and is its own source, and one that has
  // gone into another has no sources.
  pub readonly trays: List<Kit>,
  pub readonly sources: List<List<TrayId>>,
}

// It has just these trays, each under a name of its own, and a locked one keeps its name.
pub spec fn Naming.renames(self, drafted: [Kit], locks: Locks) -> Bool {
  @names.size == drafted.size == @trays.size == locks.trays.size
    and kept_count(@trays) == kept_count(drafted)
    and every tray, contents in drafted {
      if contents.pieces > 0 {
        @trays.get(@names[tray]) == contents
          and (not locks.trays[tray] or @names[tray] == tray)
          and every other in 0..tray { drafted[other].pieces == 0 or @names[other] != @names[tray] }
      }
    }
}

spec fn Naming.is_of(self, draft: Draft) -> Bool {
  @renames(draft.shelf.trays, draft.locks)
    and (every contents in @trays { contents == Kit.empty() or draft.shelf.trays.has(contents) })
    and is_made_from(@trays, @sources, draft.hospital.contents())
    and are_well_named(@trays, @sources, draft.hospital.contents())
    and keeps_trays(draft.locks, draft.hospital, @trays, @sources)
}

spec fn can_supply(today: [Kit], sources: [TrayId], list: Kit) -> Bool {
  every instrument: InstrumentId {
    count_in(list.lines, instrument) <= on_trays(today, sources, instrument)
  }
}

// The draft's tray may be made from these of today's trays, and named after the first.
spec fn is_origin(draft: Draft, tray: Int, sources: [TrayId]) -> Bool {
  opaque
  0 <= tray < draft.shelf.trays.size
    and can_supply(draft.hospital.contents(), sources, draft.shelf.trays[tray])
    and is_named_by_first(draft.shelf.trays[tray], sources, draft.hospital.contents())
    and (draft.locks.trays.get(tray) == false or sources == [tray])
}

spec fn are_origins(draft: Draft, origins: [List<TrayId>]) -> Bool {
  origins.size == draft.shelf.trays.size
    and every tray, own in origins { is_origin(draft, tray, own) }
}

pub fn Naming.of(draft: Draft) -> Naming {
  claim result.is_of(draft)

  // By tray of the draft: today's trays that it's made from, with the one that names it first.
  var origins = parallel.filled_by(draft.shelf.trays.size, tray => origin_of(draft, tray))
  keep_trays_in_use(draft, edit origins)
  Naming.from(draft, origins)
}

fn origin_of(draft: Draft, tray: TrayId) -> List<TrayId> {
  claim is_origin(draft, tray, result)

  if draft.locks.trays[tray] { return [tray] }
  fill(draft.hospital, draft.shelf.trays[tray], draft.sources[tray], shared_cases(draft, tray))
}

// How many of one revised tray's yearly cases open each of today's trays, if any do.
type Cases = Map<TrayId, Int>

fn shared_cases(draft: Draft, tray: TrayId) -> Cases {
  var cases = Cases()
  for id in draft.openers[tray] {
    for opened in draft.cards[id] { cases.get_or_insert(opened, 0) += draft.per_year(id) }
  }

  cases
}

// Fills a list from the trays that went into it, starting with the one that holds most of it.
// Returns those that add something, in that order.
fn fill(hospital: Hospital, list: Kit, sources: [TrayId], cases: Cases) -> List<TrayId> {
  spec today = hospital.contents()
  claim is_named_by_first(list, result, today)
  claim if can_supply(today, sources, list) { can_supply(today, result, list) }

  ranked = sources.sorted_by(source => {
    (-list.overlap(hospital.trays[source].contents), -(cases.get(source) else 0), source)
  })

  var used = List<TrayId>(), lacking = copy list
  for at, source in ranked {
    invariant is_named_by_first(list, used, today)
    invariant used.is_empty() or ranked[..at].has(used[0])
    invariant every instrument: InstrumentId {
      count_in(lacking.lines, instrument)
        == max(0, count_in(list.lines, instrument) - on_trays(today, used, instrument))
        == max(0, count_in(list.lines, instrument) - on_trays(today, ranked[..at], instrument))
    }

    contents = hospital.trays[source].contents
    if not lacking.shares_any(contents) { continue }
    used.push(source)
    lacking = lacking.without(contents)
  }

  used
}

// One of today's trays that holds the whole list of an unlocked tray of the draft, and that this
// many of its yearly cases open today.
type StandIn { today: TrayId, tray: TrayId, cases: Int }

// Surgeons must agree to every card change. So a tray that would be retired takes the place of one
// that fewer of the cases open today, and that one may then take another's. This ends, since each
// turn raises one tray's count.
fn keep_trays_in_use(draft: Draft, edit origins: [List<TrayId>]) {
  proved require are_origins(draft, origins)
  claim are_origins(draft, origins)

  var is_retired = List.filled(origins.size, true), to_beat = List.filled(origins.size, 0)
  var stand_ins = List<StandIn>()
  for tray, own in origins {
    invariant every each in stand_ins { is_origin(draft, each.tray, [each.today]) }

    for source in own { is_retired[source] = false }
    if not draft.can_change(tray) { continue }
    cases = shared_cases(draft, tray)
    to_beat[tray] = cases.get(own[0]) else 0
    for today, count in cases {
      if count > to_beat[tray] and can_stand_in(draft, today, tray) {
        stand_ins.push(StandIn { today, tray, cases: count })
      }
    }
  }

  stand_ins.sort_by(each => (-each.cases, each.today))
  while stand_ins.first_where(each => is_retired[each.today] and each.cases > to_beat[each.tray])
      is some(best) {
    for source in origins[best.tray] { is_retired[source] = true }
    is_retired[best.today] = false
    origins[best.tray] = [best.today]
    to_beat[best.tray] = best.cases
  }
}

fn can_stand_in(draft: Draft, today: TrayId, tray: TrayId) -> Bool {
  claim if result { is_origin(draft, tray, [today]) }

  draft.can_change(tray)
    and draft.shelf.trays[tray].without(draft.hospital.trays[today].contents).is_empty()
}

// Those of today's trays that none is made from are retired.
fn Naming.from(draft: Draft, origins: [List<TrayId>]) -> Naming {
  proved require are_origins(draft, origins)
  claim result.is_of(draft)

  (drafted, count) = (draft.shelf.trays[..], draft.shelf.trays.size)
  spec today = draft.hospital.contents()
  var trays = List.filled(count, Kit.empty()), sources = List.filled(count, List<TrayId>())
  var names = List.filled(count, TrayId(0)), is_used = List.filled(count, false)
  for tray, own in origins {
    invariant marks(is_used, sources) and kept_count(trays) == kept_count(drafted[..tray])
    invariant every name in 0..count {
      if sources[name].is_empty() {
        trays[name] == Kit.empty()
      } else {
        is_used[name] and sources[name][0] == name and any done in 0..tray {
          trays[name] == drafted[done] and sources[name] == origins[done]
        }
      }
    }

    invariant every done in 0..tray {
      if origins[done].is_empty() {
        drafted[done].pieces == 0
      } else {
        names[done] < count
          and names[done] == origins[done][0]
          and is_used[names[done]]
          and trays[names[done]] == drafted[done]
          and sources[names[done]] == origins[done]
          and every other in 0..done { origins[other].is_empty() or names[other] != names[done] }
      }
    }

    proof if own.is_empty() { needs_a_source(draft, tray) }
    name = own.first() else continue
    spec before = is_used
    use_once(own, edit is_used)
    prove own.count_of(name) > 0 and not before[name]
    prove sources[name].is_empty() and trays[name].pieces == 0
    prove kept_count(trays.with_item_at(name, drafted[tray])) == kept_count(drafted[..tray + 1])
    proof marks_one_more(before, is_used, sources, name, own)
    (names[tray], trays[name], sources[name]) = (name, drafted[tray], own)
  }

  spec kept = sources
  for tray in 0..count {
    invariant every each in 0..count {
      sources[each] == if each < tray and not is_used[each] { [each] } else { kept[each] }
    }

    invariant every source: TrayId {
      sources.sum(own => own.count_of(source)) == Int(source < tray or is_used.get(source) == true)
    }

    if not is_used[tray] { sources[tray] = [tray] }
  }

  prove every name in 0..count {
    can_supply(today, sources[name], trays[name])
      and is_named_by_first(trays[name], sources[name], today)
  }

  prove every tray in 0..count { not draft.locks.trays[tray] or origins[tray] == [tray] }
  prove is_made_from(trays, sources, today)
  prove keeps_trays(draft.locks, draft.hospital, trays, sources)
  Naming { names, trays, sources }
}

// Each marked tray is a source once, and no other is.
spec fn marks(is_used: [Bool], sources: [List<TrayId>]) -> Bool {
  every source: TrayId {
    sources.sum(own => own.count_of(source)) == Int(is_used.get(source) == true)
  }
}

fn use_once(sources: [TrayId], edit is_used: [Bool]) {
  claim every source: TrayId {
    Int(is_used.get(source) == true)
      == Int((old is_used).get(source) == true) + sources.count_of(source)
  }

  for source in sources {
    if is_used[source] { panic("each of today's trays goes into one tray at most") }
    is_used[source] = true
  }
}

pub spec fn Naming.names_of(self, opened: [TrayId]) -> [TrayId] {
  opened.map(tray => @names.get(tray) else 0)
}

// Returns a layout of the draft's trays, with each under its name.
pub fn Naming.rename(self, layout: Layout) -> Layout {
  claim result.trays == @trays and result.opened.size == layout.opened.size
  claim every id, opened in layout.opened { is_permutation(result.opened[id], @names_of(opened)) }

  opened = layout.opened.map(trays => trays.map(tray => @names[tray]).sorted())
  Layout { trays: @trays, opened }
}
