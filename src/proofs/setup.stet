part of setup

// Writing one run of vectors leaves any other as it was.
proof fn run_is_left_alone(
  needs: Needs,
  before: [Vector],
  after: [Vector],
  written: Int,
  run: Int,
  lines: [Line],
) {
  require run != written, is_run(needs, before, run, lines), before.size <= after.size
  require every at in 0..before.size {
    written * needs.size() <= at < written * needs.size() + needs.size() or after[at] == before[at]
  }

  claim is_run(needs, after, run, lines)

  prove if run < written { run * needs.size() + needs.size() <= written * needs.size() }
  prove if run > written { written * needs.size() + needs.size() <= run * needs.size() }
}

proof fn one_more_tray(
  needs: Needs,
  at: Int,
  trays: [Kit],
  opened: [TrayId],
  tray: TrayId,
  before: Vector,
  supply: Vector,
  after: Vector,
) {
  require needs.is_missing(at, laid_out(trays, opened), before)
  require needs.is_supply(at, lines_on(trays, tray), supply)
  require every k in 0..lanes { after[k] == max(0, before[k] - supply[k]) }
  claim needs.is_missing(at, laid_out(trays, opened + [tray]), after)
}
