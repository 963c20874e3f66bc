part of naming

proof fn needs_a_source(draft: Draft, tray: Int) {
  require are_sources_of(draft, tray, [])
  claim draft.shelf.trays[tray].pieces == 0

  if draft.shelf.trays[tray].lines.size > 0 { count_of_line(draft.shelf.trays[tray].lines, 0) }
}

proof fn marks_one_more(
  before: [Bool],
  after: [Bool],
  sources: [List<TrayId>],
  name: TrayId,
  own: List<TrayId>,
) {
  require marks(before, sources), name < sources.size, sources[name].is_empty()
  require every source: TrayId {
    Int(after.get(source) == true) == Int(before.get(source) == true) + own.count_of(source)
  }

  claim marks(after, sources.with_item_at(name, own))
}

// Under the trays' names, a procedure's list is the same in all that matters.
pub proof fn same_if_renamed(
  naming: Naming,
  draft: Draft,
  needs: Kit,
  opened: [DraftTrayId],
  renamed: [TrayId],
) {
  spec drafted = draft.shelf.trays[..]
  spec rates = draft.policy.rates()

  require naming.renames(drafted, draft.locks), can_open(drafted, opened)
  require is_permutation(renamed, naming.plan_ids_of(opened))

  claim can_open(naming.trays, renamed)
  claim case_cost(rates, needs, naming.trays, renamed) == case_cost(rates, needs, drafted, opened)
  claim if are_useful(needs, drafted, opened) { are_useful(needs, naming.trays, renamed) }
  claim if every tray in opened { draft.locks.trays[tray] } { is_permutation(renamed, opened) }

  plan_ids = naming.plan_ids_of(opened)
  prove every at, tray in opened { naming.trays.get(plan_ids[at]) == drafted[tray] }
  prove can_open(naming.trays, plan_ids)
  prove if every tray in opened { draft.locks.trays[tray] } { plan_ids == opened }
  same_counts_if_renamed(rates, drafted, naming.trays, opened, plan_ids)
  same_cost_in_any_order(rates, needs, naming.trays, renamed, plan_ids)
}
