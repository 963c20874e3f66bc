part of setup

proof fn one_more_tray(
  needs: Needs,
  at: Int,
  trays: [Kit],
  opened: [DraftTrayId],
  tray: DraftTrayId,
  before: Vector,
  supply: Vector,
  after: Vector,
) {
  require needs.is_missing(at, laid_out(trays, opened), before)
  require needs.is_supply(at, lines_on(trays, tray), supply)
  require every k in 0..lanes { after[k] == max(0, before[k] - supply[k]) }
  claim needs.is_missing(at, laid_out(trays, opened + [tray]), after)
}
