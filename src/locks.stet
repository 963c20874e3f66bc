// What the plan has to leave as it is today.
import ./hospital { Hospital }

pub type Locks {
  // By tray. Those on a locked procedure's card are locked too.
  pub readonly trays: List<Bool>,
  pub readonly procedures: List<Bool>,  // by procedure
}

pub fn Locks.of(hospital: Hospital) -> Locks {
  var trays = List.filled(hospital.trays.size, false)
  var procedures = List.filled(hospital.procedures.size, false)
  rows = hospital.locked else return Locks { trays, procedures }
  for lock in rows {
    match lock {
      :tray(tray) => trays[tray] = true
      :procedure(id) => {
        cards = hospital.cards else panic("a locked procedure has a card")
        procedures[id] = true
        for tray in cards[id] { trays[tray] = true }
      }
    }
  }

  Locks { trays, procedures }
}
