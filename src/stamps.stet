// When each tray and procedure last changed, so that the search can skip what no change has
// reached. A time is the number of steps that had been taken.
import ./hospital { DraftTrayId, ProcedureId }

pub type Stamps {
  // By tray: when it, its openers or what their trays supply to them last changed. Nothing else
  // decides how it's best packed.
  pub readonly changed_at: List<Size>,
  // By procedure: the same, for its choice of trays, what they supply, or a rise in its cost.
  pub readonly disturbed_at: List<Size>,
  // By procedure: the order in which changes last affected them. Sums of floats follow it.
  pub readonly turns: List<Int>,
  pub readonly next_turn: Int,
  now: Size = 0,
}

pub fn Stamps.new(tray_count: Size, procedure_count: Size) -> Stamps {
  Stamps {
    changed_at: List.filled(tray_count, Size(0)),
    disturbed_at: List.filled(procedure_count, Size(0)),
    turns: List.filled_by(procedure_count, id => Int(id)),
    next_turn: procedure_count,
  }
}

pub fn Stamps.start_step(edit self, now: Size, repacked: [DraftTrayId]) {
  @now = now
  for tray in repacked { @changed_at[tray] = now }
}

pub fn Stamps.disturb(edit self, id: ProcedureId) { @disturbed_at[id] = @now }

pub fn Stamps.note_new_supplies(edit self, id: ProcedureId, opened: [DraftTrayId]) {
  @disturb(id)
  for tray in opened { @changed_at[tray] = @now }
}

pub fn Stamps.take_turn(edit self, id: ProcedureId) {
  @turns[id] = @next_turn
  @next_turn += 1
}
