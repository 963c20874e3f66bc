// Decides which of today's trays each revised tray is made from, and so what it's called.
//
// The search keeps a merged tray under the id of either of its two, and goes on repacking it. Of
// two twins, it retires either. So only the final list can say whose name a tray should have. No
// name alters any cost.
import parallel
import ./draft { Draft, keeps_trays }
import ./hospital { DraftTrayId, Hospital, TrayId }
import ./kit { InstrumentId, Kit, count_in, count_of_line }
import ./locks { Locks }
import ./model {
  are_useful, are_well_named, can_open, case_cost, is_made_from, is_named_by_first, kept_count,
  on_trays, same_cost_in_any_order, same_counts_if_renamed,
}
import ./tally { Layout }

part proofs/naming

// A tray of the plan has the id of today's tray that it's named after. Its sources are those of
// today's trays that its list is filled from, starting with that one.
pub type Naming {
  // By tray of the draft. That of one that's gone means nothing.
  pub readonly named_after: List<TrayId>,
  // These two are by tray of the plan, and are empty for an id that names none.
  pub readonly trays: List<Kit>,
  pub readonly sources: List<List<TrayId>>,
  // Today's trays that are the source of none, in order.
  pub readonly retired: List<TrayId>,
}

// It has just these trays, each under a name of its own, and a locked one keeps its name.
pub spec fn Naming.renames(self, drafted: [Kit], locks: Locks) -> Bool {
  @named_after.size == drafted.size == @trays.size == locks.trays.size
    and kept_count(@trays) == kept_count(drafted)
    and every tray, contents in drafted {
      if contents.pieces > 0 {
        @trays.get(@named_after[tray]) == contents
          and (not locks.trays[tray] or @named_after[tray] == tray)
          and every other in 0..tray {
            drafted[other].pieces == 0 or @named_after[other] != @named_after[tray]
          }
      }
    }
}

spec fn Naming.is_of(self, draft: Draft) -> Bool {
  @renames(draft.shelf.trays, draft.locks)
    and (every contents in @trays { contents == Kit.empty() or draft.shelf.trays.has(contents) })
    and is_made_from(@trays, @sources, @retired, draft.hospital.contents())
    and are_well_named(@trays, @sources, draft.hospital.contents())
    and keeps_trays(draft.locks, draft.hospital, @trays, @sources)
    and every tray, own in @sources {
      @trays[tray].pieces > 0 or draft.locks.trays[tray] or own.is_empty()
    }
}

spec fn can_supply(today: [Kit], sources: [TrayId], list: Kit) -> Bool {
  every instrument: InstrumentId {
    count_in(list.lines, instrument) <= on_trays(today, sources, instrument)
  }
}

// The draft's tray may be made from these of today's trays, and named after the first.
spec fn are_sources_of(draft: Draft, tray: Int, sources: [TrayId]) -> Bool {
  opaque
  0 <= tray < draft.shelf.trays.size
    and can_supply(draft.hospital.contents(), sources, draft.shelf.trays[tray])
    and is_named_by_first(draft.shelf.trays[tray], sources, draft.hospital.contents())
    and if draft.locks.trays.get(tray) == false {
      draft.shelf.trays[tray].pieces > 0 or sources.is_empty()
    } else {
      sources == [tray]
    }
}

// `sources` is by tray of the draft.
spec fn are_sources(draft: Draft, sources: [List<TrayId>]) -> Bool {
  sources.size == draft.shelf.trays.size
    and every tray, own in sources { are_sources_of(draft, tray, own) }
}

pub fn Naming.of(draft: Draft) -> Naming {
  claim result.is_of(draft)

  var sources = parallel.filled_by(draft.shelf.trays.size, tray => sources_of(draft, tray))
  keep_trays_in_use(draft, edit sources)
  Naming.from(draft, sources)
}

fn sources_of(draft: Draft, tray: DraftTrayId) -> List<TrayId> {
  claim are_sources_of(draft, tray, result)

  if draft.locks.trays[tray] { return [tray] }
  fill(draft.hospital, draft.shelf.trays[tray], draft.pools[tray], shared_cases(draft, tray))
}

// How many of one revised tray's yearly cases open each of today's trays, if any do.
type Cases = Map<TrayId, Int>

fn shared_cases(draft: Draft, tray: DraftTrayId) -> Cases {
  var cases = Cases()
  for id in draft.openers[tray] {
    for opened in draft.cards[id] { cases.get_or_insert(opened, 0) += draft.per_year(id) }
  }

  cases
}

// Fills a list from its pool, starting with the tray that holds most of it. Returns those that add
// something to the ones before them, in that order.
fn fill(hospital: Hospital, list: Kit, pool: [TrayId], cases: Cases) -> List<TrayId> {
  spec today = hospital.contents()
  claim is_named_by_first(list, result, today)
  claim list.pieces > 0 or result.is_empty()
  claim if can_supply(today, pool, list) { can_supply(today, result, list) }

  ranked = pool.sorted_by(source => {
    (-list.overlap(hospital.trays[source].contents), -(cases.get(source) else 0), source)
  })

  var used = List<TrayId>(), lacking = copy list
  for at, source in ranked {
    invariant is_named_by_first(list, used, today)
    invariant used.is_empty() or ranked[..at].has(used[0])
    invariant every instrument: InstrumentId {
      count_in(lacking.lines, instrument)
        == max(0, count_in(list.lines, instrument) - on_trays(today, used, instrument))
        == max(0, count_in(list.lines, instrument) - on_trays(today, ranked[..at], instrument))
    }

    contents = hospital.trays[source].contents
    if not lacking.shares_any(contents) { continue }
    used.push(source)
    lacking = lacking.without(contents)
  }

  used
}

// One of today's trays that holds the whole list of an unlocked tray of the draft, and that this
// many of its yearly cases open today.
type StandIn { today: TrayId, tray: DraftTrayId, cases: Int }

// Surgeons must agree to every card change. So a tray that would be retired takes the place of one
// that fewer of the cases open today, and that one may then take another's. This ends, since each
// turn raises one tray's count.
fn keep_trays_in_use(draft: Draft, edit sources: [List<TrayId>]) {
  proved require are_sources(draft, sources)
  claim are_sources(draft, sources)

  var is_retired = List.filled(sources.size, true), to_beat = List.filled(sources.size, 0)
  var stand_ins = List<StandIn>()
  for tray, own in sources {
    invariant every each in stand_ins { are_sources_of(draft, each.tray, [each.today]) }

    for source in own { is_retired[source] = false }
    if not draft.can_change(tray) { continue }
    cases = shared_cases(draft, tray)
    to_beat[tray] = cases.get(own[0]) else 0
    for today, count in cases {
      if count > to_beat[tray] and can_stand_in(draft, today, tray) {
        stand_ins.push(StandIn { today, tray, cases: count })
      }
    }
  }

  stand_ins.sort_by(each => (-each.cases, each.today))
  while stand_ins.first_where(each => is_retired[each.today] and each.cases > to_beat[each.tray])
      is some(best) {
    for source in sources[best.tray] { is_retired[source] = true }
    is_retired[best.today] = false
    sources[best.tray] = [best.today]
    to_beat[best.tray] = best.cases
  }
}

fn can_stand_in(draft: Draft, today: TrayId, tray: DraftTrayId) -> Bool {
  claim if result { are_sources_of(draft, tray, [today]) }

  draft.can_change(tray)
    and draft.shelf.trays[tray].without(draft.hospital.trays[today].contents).is_empty()
}

// Moves each tray of the draft to the id of its first source. `sources` is by tray of the draft.
fn Naming.from(draft: Draft, sources: [List<TrayId>]) -> Naming {
  proved require are_sources(draft, sources)
  claim result.is_of(draft)

  (drafted, count) = (draft.shelf.trays[..], draft.shelf.trays.size)
  spec today = draft.hospital.contents()
  var plan_trays = List.filled(count, Kit.empty())
  var plan_sources = List.filled(count, List<TrayId>())
  var named_after = List.filled(count, TrayId(0)), is_used = List.filled(count, false)
  for tray, own in sources {
    invariant marks(is_used, plan_sources) and kept_count(plan_trays) == kept_count(drafted[..tray])
    invariant every name in 0..count {
      if plan_sources[name].is_empty() {
        plan_trays[name] == Kit.empty()
      } else {
        is_used[name] and plan_sources[name][0] == name and any done in 0..tray {
          plan_trays[name] == drafted[done] and plan_sources[name] == sources[done]
        }
      }
    }

    invariant every done in 0..tray {
      if sources[done].is_empty() {
        drafted[done].pieces == 0
      } else {
        named_after[done] < count
          and named_after[done] == sources[done][0]
          and is_used[named_after[done]]
          and plan_trays[named_after[done]] == drafted[done]
          and plan_sources[named_after[done]] == sources[done]
          and every other in 0..done {
            sources[other].is_empty() or named_after[other] != named_after[done]
          }
      }
    }

    proof if own.is_empty() { needs_a_source(draft, tray) }
    name = own.first() else continue
    spec before = is_used
    use_once(own, edit is_used)
    prove own.count_of(name) > 0 and not before[name]
    prove plan_sources[name].is_empty() and plan_trays[name].pieces == 0
    prove kept_count(plan_trays.with_item_at(name, drafted[tray]))
      == kept_count(drafted[..tray + 1])
    proof marks_one_more(before, is_used, plan_sources, name, own)
    (named_after[tray], plan_trays[name], plan_sources[name]) = (name, drafted[tray], own)
  }

  retired = unmarked(is_used)
  prove every name in 0..count {
    can_supply(today, plan_sources[name], plan_trays[name])
      and is_named_by_first(plan_trays[name], plan_sources[name], today)
  }

  prove every tray in 0..count { not draft.locks.trays[tray] or sources[tray] == [tray] }
  prove is_made_from(plan_trays, plan_sources, retired, today)
  prove keeps_trays(draft.locks, draft.hospital, plan_trays, plan_sources)
  Naming { named_after, trays: plan_trays, sources: plan_sources, retired }
}

// Each marked tray is a source once, and no other is.
spec fn marks(is_used: [Bool], sources: [List<TrayId>]) -> Bool {
  every source: TrayId {
    sources.sum(own => own.count_of(source)) == Int(is_used.get(source) == true)
  }
}

fn use_once(sources: [TrayId], edit is_used: [Bool]) {
  claim every source: TrayId {
    Int(is_used.get(source) == true)
      == Int((old is_used).get(source) == true) + sources.count_of(source)
  }

  for source in sources {
    if is_used[source] { panic("each of today's trays goes into one tray at most") }
    is_used[source] = true
  }
}

fn unmarked(is_used: [Bool]) -> List<TrayId> {
  claim every tray: TrayId { result.count_of(tray) == Int(is_used.get(tray) == false) }

  List.filled_by(is_used.size, id => TrayId(id)).filter(tray => not is_used[tray])
}

pub spec fn Naming.plan_ids_of(self, opened: [DraftTrayId]) -> [TrayId] {
  opened.map(tray => @named_after.get(tray) else 0)
}

// Returns a layout of the draft's trays, with each under its name.
pub fn Naming.rename(self, layout: Layout) -> Layout {
  claim result.trays == @trays and result.opened.size == layout.opened.size
  claim every id, opened in layout.opened {
    is_permutation(result.opened[id], @plan_ids_of(opened))
  }

  opened = layout.opened.map(trays => trays.map(tray => @named_after[tray]).sorted())
  Layout { trays: @trays, opened }
}
