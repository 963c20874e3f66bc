// Checks a plan against the rules, by laying its instruments out one piece at a time.
import ./hospital { Hospital, TrayId }
import ./kit { Kit, Line }
import ./plan { Plan }
import ./policy { Policy }
import ./tally { Tally }
import ./weight_limit { Overweight }

pub fn opened(plan: Plan) -> List<List<TrayId>> { plan.revised.picks.map(pick => copy pick.trays) }

// One item for each piece.
pub fn laid_out(kit: Kit) -> List<u32> {
  kit.lines.flat_map(line => List.filled(line.quantity, line.instrument))
}

pub fn grams_of(hospital: Hospital, kit: Kit) -> Int {
  laid_out(kit).sum(piece => Int(hospital.instruments[piece].grams))
}

// Takes each wanted piece from the table, and returns what's left.
fn take_pieces(take table: List<u32>, wanted: [u32]) -> List<u32> {
  for piece in wanted {
    _ = table.remove(table.find(piece) else panic("a piece is missing"))
  }

  table
}

// Sets up each procedure's table, checks what's left on it, and returns the year's cost.
fn model_cost(hospital: Hospital, policy: Policy, tally: Tally) -> Int {
  var cost = policy.upkeep * tally.trays.count(tray => not tray.lines.is_empty())
  for id, procedure in hospital.procedures {
    pick = tally.picks[id]
    expect Set.of(pick.trays).size == pick.trays.size
    var table = pick.trays.flat_map(tray => laid_out(tally.trays[tray]))
    var case_cost = policy.open * pick.trays.size
    for Line { instrument, quantity: count } in pick.wrapped {
      table.grow_by(count, instrument)
      case_cost += policy.wrap * Int(count)
    }

    cost += (case_cost + policy.clean * table.size) * Int(procedure.per_year)
    expect take_pieces(table, laid_out(procedure.needs)).size == pick.surplus
  }

  cost.units
}

// Those that are named as locked, or are on a locked procedure's card.
pub fn locked_trays(hospital: Hospital) -> List<TrayId> {
  rows = hospital.locked else List()
  List.filled_by(hospital.trays.size, id => TrayId(id)).filter(tray => rows.any(lock => match lock {
    :tray(named) => named == tray
    :procedure(id) => hospital.cards is some(cards) and cards[id].has(tray)
  }))
}

pub fn expect_rules_kept(hospital: Hospital, policy: Policy) {
  heavy_and_locked = locked_trays(hospital)
    .filter(id => grams_of(hospital, hospital.trays[id].contents) > policy.max_grams)
  plan = Plan.of(hospital, policy) catch Overweight { trays, are_locked } {
    expect heavy_and_locked == if are_locked { trays } else { List() }
    expect not trays.is_empty()
    for id in trays {
      expect grams_of(hospital, hospital.trays[id].contents) > policy.max_grams
    }

    return
  }

  saving = model_cost(hospital, policy, plan.today) - model_cost(hospital, policy, plan.revised)
  expect plan.steps.sum(step => step.saving) == saving
  expect plan.today.trays == hospital.trays.map(tray => copy tray.contents)
  expect plan.retired.is_sorted()
  expect (plan.sources.flat_map(sources => copy sources) + plan.retired).sorted()
    == List.filled_by(hospital.trays.size, id => TrayId(id))
  for id, tray in plan.revised.trays {
    expect grams_of(hospital, tray) <= policy.max_grams
    stock = plan.sources[id].flat_map(source => laid_out(hospital.trays[source].contents))
    _ = take_pieces(stock, laid_out(tray))
  }

  if hospital.cards is some(cards) {
    expect plan.today.picks.map(pick => copy pick.trays) == cards.map(card => card.sorted())
  }

  for id in locked_trays(hospital) {
    expect plan.revised.trays[id] == hospital.trays[id].contents and plan.sources[id] == [id]
  }

  for lock in hospital.locked else List() {
    if lock is :procedure(id) { expect plan.revised.picks[id] == plan.today.picks[id] }
  }
}
