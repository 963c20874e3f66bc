// What the plan has to leave as it is today.
import ./hospital { Hospital, Lock, TrayId }

pub type Locks {
  // By tray. Those on a locked procedure's card are locked too.
  pub readonly trays: List<Bool>,
  pub readonly procedures: List<Bool>,  // by procedure
}

spec fn rows_of(hospital: Hospital) -> [Lock] {
  if hospital.locked is some(rows) { rows } else { [] }
}

spec fn locks_procedure(lock: Lock, id: Int) -> Bool { lock is :procedure(named) and named == id }

spec fn locks_tray(lock: Lock, hospital: Hospital, tray: Int) -> Bool {
  match lock {
    :tray(named) => named == tray
    :procedure(id) => any listed in hospital.card(id) { listed == tray }
  }
}

// Just what the hospital's rows lock is marked.
pub spec fn Locks.are_of(self, hospital: Hospital) -> Bool {
  opaque
  @trays.size == hospital.trays.size
    and @procedures.size == hospital.procedures.size
    and (every tray, is_locked in @trays {
      is_locked == any lock in rows_of(hospital) { locks_tray(lock, hospital, tray) }
    })
    and every id, is_locked in @procedures {
      is_locked == any lock in rows_of(hospital) { locks_procedure(lock, id) }
    }
}

pub fn Locks.of(hospital: Hospital) -> Locks {
  claim result.are_of(hospital)
  claim result.trays.size == hospital.trays.size
    and result.procedures.size == hospital.procedures.size
  claim every id, is_locked in result.procedures {
    if is_locked {
      hospital.cards is not none
        and every tray in hospital.card(id) { result.trays.get(tray) == true }
    }
  }

  var trays = List.filled(hospital.trays.size, false)
  var procedures = List.filled(hospital.procedures.size, false)
  rows = hospital.locked else return Locks { trays, procedures }
  for lock in rows {
    match lock {
      :tray(tray) => trays[tray] = true
      :procedure(id) => {
        cards = hospital.cards else panic("a locked procedure has a card")
        procedures[id] = true
        mark(edit trays, cards[id])
      }
    }
  }

  Locks { trays, procedures }
}

fn mark(edit trays: [Bool], card: [TrayId]) {
  claim every tray in card { tray < trays.size }
  claim every tray, is_locked in trays { is_locked == ((old trays)[tray] or card.has(tray)) }

  for tray in card { trays[tray] = true }
}
