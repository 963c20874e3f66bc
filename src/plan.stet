// Runs the search, and tallies its answer again before anyone sees it.
import ./draft { Draft, Step }
import ./hospital { Hospital, TrayId }
import ./policy { Policy }
import ./search
import ./tally { Tally, is_exact, is_supplied }

pub type Plan {
  pub readonly today: Tally,
  pub readonly revised: Tally,
  pub readonly sources: List<List<TrayId>>,  // by tray: today's trays that it's made from
  pub readonly steps: List<Step>,
}

// These trays are over the weight limit today, and no change that lowers the cost has mended them.
pub data Overweight { trays: List<TrayId> }

pub fn Plan.of(hospital: Hospital, policy: Policy) -> Plan {
  claim if succeeds {
    every id, procedure in hospital.procedures {
      is_supplied(procedure.needs, result.today.trays, result.today.picks[id])
        and is_supplied(procedure.needs, result.revised.trays, result.revised.picks[id])
    }
  }

  claim if succeeds {
    every id, procedure in hospital.procedures {
      is_exact(procedure.needs, result.today.trays, result.today.picks[id])
        and is_exact(procedure.needs, result.revised.trays, result.revised.picks[id])
    }
  }

  claim if succeeds {
    every tray in result.revised.trays { hospital.grams_in(tray) <= policy.max_grams }
  }

  claim if succeeds {
    every step in result.steps { step.saving > 0 }
  }

  var draft = Draft.of_today(hospital, policy)
  today = Tally.of(hospital, draft.layout())
  search.improve(edit draft)
  revised = Tally.of(hospital, draft.layout())

  var overweight = List<TrayId>()
  for id, tray in revised.trays {
    if hospital.weight(tray) > policy.max_grams { overweight.push(id) }
  }

  if not overweight.is_empty() { fail Overweight { trays: overweight } }

  saving = today.totals(hospital).cost(policy) - revised.totals(hospital).cost(policy)
  if saving != draft.steps.sum(step => step.saving) {
    panic("the search's savings don't match the plain tally")
  }

  Plan { today, revised, sources: draft.sources, steps: draft.steps }
}
