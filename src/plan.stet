// Turns the search's draft into the plan. Its trays are named, the dormant procedures get their
// lists, and it's all tallied again before anyone sees it.
import ./dormant { dormant_costs_nothing, layout_with_dormant }
import ./draft { Draft, Step, keeps_trays }
import ./hospital { Hospital, TrayId }
import ./locks { Locks }
import ./model {
  are_useful, are_well_named, can_open, is_dormant, is_made_from, procedure_cost, yearly_cost,
}
import ./naming { Naming, same_if_renamed }
import ./policy { Policy, YearlyCents }
import ./tally { Layout, Tally, cost_is_yearly_cost, is_exact, is_supplied }
import ./weight_limit { search_within_limit }

// A revised tray has the id of today's tray that it's named after.
pub type Plan {
  pub readonly today: Tally,
  pub readonly revised: Tally,
  // By revised tray: today's trays that it's filled from, starting with its own id. A tray that's
  // gone has none, and is either among another's or retired.
  pub readonly sources: List<List<TrayId>>,
  pub readonly retired: List<TrayId>,  // in order
  pub readonly steps: List<Step>,
  pub readonly locks: Locks,
}

// Every procedure gets all that it requires, opens no tray twice, and has nothing wrapped that its
// trays supply. Its surplus is exact.
spec fn serves_all(hospital: Hospital, tally: Tally) -> Bool {
  tally.picks.size == hospital.procedures.size and every id, pick in tally.picks {
    needs = hospital.procedures[id].needs
    is_supplied(needs, tally.trays, pick)
      and is_exact(needs, tally.trays, pick)
      and can_open(tally.trays, pick.trays)
  }
}

spec fn cost_of(hospital: Hospital, policy: Policy, tally: Tally) -> Int {
  yearly_cost(hospital, policy, tally.trays, tally.picks.map(pick => pick.trays))
}

pub fn Plan.of(hospital: Hospital, policy: Policy) -> Plan {
  claim if succeeds {
    serves_all(hospital, result.today) and serves_all(hospital, result.revised)
  }

  // A dormant procedure opens no tray that has nothing it needs.
  claim if succeeds {
    every id, procedure in hospital.procedures {
      if is_dormant(hospital, result.locks, id) {
        are_useful(procedure.needs, result.revised.trays, result.revised.picks[id].trays)
      }
    }
  }

  // Today, each procedure opens just the trays on its card.
  claim if succeeds and hospital.cards is not none {
    every id, pick in result.today.picks { is_permutation(pick.trays, hospital.card(id)) }
  }

  // A locked tray holds what it does today, and is made from itself alone. A locked procedure opens
  // the trays on its card, and none of them has changed.
  claim if succeeds { result.locks.are_of(hospital) }
  claim if succeeds {
    keeps_trays(result.locks, hospital, result.revised.trays, result.sources)
  }

  claim if succeeds {
    every id, pick in result.revised.picks {
      if result.locks.procedures[id] {
        is_permutation(pick.trays, hospital.card(id)) and every tray in pick.trays {
          result.revised.trays[tray] == hospital.trays[tray].contents
        }
      }
    }
  }

  claim if succeeds { result.today.trays == hospital.contents() }

  // Each of today's trays goes into one revised tray or is retired, and no revised tray holds more
  // than its sources do.
  claim if succeeds {
    is_made_from(result.revised.trays, result.sources, result.retired, hospital.contents())
  }

  // None of today's trays is lost among the sources of a tray that's gone.
  claim if succeeds {
    every tray, own in result.sources {
      result.revised.trays[tray].pieces > 0 or result.locks.trays[tray] or own.is_empty()
    }
  }

  // A merged tray is named after the one of its trays that holds most of its list, and each of
  // the others adds something to those before it.
  claim if succeeds {
    are_well_named(result.revised.trays, result.sources, hospital.contents())
  }

  claim if succeeds {
    every tray in result.revised.trays { hospital.grams_in(tray) <= policy.max_grams }
  }

  claim if succeeds {
    every step in result.steps { step.saving > 0 }
  }

  // The yearly costs that are printed are the plain ones, and differ by the accepted savings.
  claim if succeeds {
    result.today.totals(hospital).cost(policy) == cost_of(hospital, policy, result.today)
      and result.revised.totals(hospital).cost(policy) == cost_of(hospital, policy, result.revised)
  }

  claim if succeeds {
    cost_of(hospital, policy, result.today) - cost_of(hospital, policy, result.revised)
      == result.steps.sum(step => step.saving)
  }

  // There's a plan unless some tray is overweight today, and no other tray is blamed.
  claim if fails overweight {
    overweight.trays.size > 0 and every id in overweight.trays {
      id < hospital.trays.size and hospital.grams_in(hospital.trays[id].contents) > policy.max_grams
    }
  }

  draft = search_within_limit(hospital, policy)
  naming = Naming.of(draft)
  (today, cost_today) = tally_of(hospital, policy, todays_layout(draft))
  (revised, cost_revised) = tally_of(hospital, policy, revised_layout(draft, naming))
  confirm_savings(cost_today - cost_revised, draft.steps.sum(step => step.saving))
  prove every id, pick in revised.picks {
    not draft.locks.procedures[id] or is_permutation(pick.trays, hospital.card(id))
  } by {
    if draft.locks.procedures[id] {
      prove hospital.cards is not none
      permutation_transitive(pick.trays, draft.cards[id], hospital.card(id))
    }
  }

  Plan {
    today,
    revised,
    sources: naming.sources,
    retired: naming.retired,
    steps: draft.steps,
    locks: draft.locks,
  }
}

fn todays_layout(draft: Draft) -> Layout {
  claim result.trays == draft.hospital.contents() and result.opened == draft.cards

  Layout { trays: draft.hospital.trays.map(tray => copy tray.contents), opened: draft.cards }
}

// Returns the revised trays under their names, and what every procedure opens.
fn revised_layout(draft: Draft, naming: Naming) -> Layout {
  proved require naming.renames(draft.shelf.trays, draft.locks)
  claim result.trays == naming.trays and is_complete(draft.hospital, result)
  claim yearly_cost(draft.hospital, draft.policy, result.trays, result.opened) == draft.cost()
  claim every id, procedure in draft.hospital.procedures {
    (if draft.locks.procedures[id] { is_permutation(result.opened[id], draft.cards[id]) })
      and if is_dormant(draft.hospital, draft.locks, id) {
        are_useful(procedure.needs, result.trays, result.opened[id])
      }
  }

  layout = layout_with_dormant(draft, naming)
  proof dormant_costs_nothing(draft, layout)
  named = naming.rename(layout)
  prove every id, procedure in draft.hospital.procedures {
    can_open(named.trays, named.opened[id])
      and procedure_cost(draft.hospital, draft.policy.rates(), named.trays, named.opened, id)
        == procedure_cost(draft.hospital, draft.policy.rates(), layout.trays, layout.opened, id)
      and (if draft.locks.procedures[id] { is_permutation(named.opened[id], draft.cards[id]) })
      and if is_dormant(draft.hospital, draft.locks, id) {
        are_useful(procedure.needs, named.trays, named.opened[id])
      }
  } by {
    same_if_renamed(naming, draft, procedure.needs, layout.opened[id], named.opened[id])
  }

  named
}

spec fn is_complete(hospital: Hospital, layout: Layout) -> Bool {
  layout.opened.size == hospital.procedures.size
    and every opened in layout.opened { can_open(layout.trays, opened) }
}

// Returns the plain tally of the layout, and its yearly cost.
fn tally_of(hospital: Hospital, policy: Policy, layout: Layout) -> (Tally, YearlyCents) {
  proved require is_complete(hospital, layout)
  claim result.0.is_of(hospital, layout) and serves_all(hospital, result.0)
  claim result.1
    == yearly_cost(hospital, policy, layout.trays, layout.opened)
    == cost_of(hospital, policy, result.0)
  claim result.1 == result.0.totals(hospital).cost(policy)

  tally = Tally.of(hospital, layout)
  totals = tally.totals(hospital)
  proof cost_is_yearly_cost(hospital, policy, layout, tally, totals)
  (tally, totals.cost(policy))
}

// It's proved that this never panics. It still runs, since it costs next to nothing.
fn confirm_savings(tallied: YearlyCents, accepted: YearlyCents) {
  proved require tallied == accepted

  if tallied != accepted { panic("the search's savings don't match the plain tally") }
}
