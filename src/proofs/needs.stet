part of needs

pub proof fn laid_out_in_order(needs: Needs, kit: Kit) {
  require needs.lays_out(kit)
  claim needs.is_in_order()
}

// The shortfall of the lines that have their lanes in the first `count` vectors.
pub spec fn shortfall_in(kit: Kit, count: Int, table: [Line]) -> Int {
  shortfall(kit.lines[..min(max(count * lanes, 0), kit.lines.size)], table)
}

// Each vector of what's missing adds its lines' part to the shortfall, which fits in a lane.
pub proof fn missing_adds_up(needs: Needs, kit: Kit, at: Int, table: [Line], vector: Vector) {
  require needs.lays_out(kit), needs.is_missing(at, table, vector)
  claim shortfall_in(kit, at, table) + sum_of(vector)
    == shortfall_in(kit, at + 1, table)
    <= max_pieces

  lanes_add_up(needs, kit, at, table, vector, lanes)
}

pub proof fn all_missing_adds_up(needs: Needs, kit: Kit, table: [Line], missing: [Vector]) {
  require needs.lays_out(kit), missing.size <= needs.size()
  require every at in 0..missing.size { needs.is_missing(at, table, missing[at]) }
  claim all_of(missing) == shortfall_in(kit, missing.size, table) <= max_pieces

  if missing.last() is some(last) {
    all_missing_adds_up(needs, kit, table, missing[..missing.size - 1])
    missing_adds_up(needs, kit, missing.size - 1, table, last)
  }
}

proof fn lanes_add_up(needs: Needs, kit: Kit, at: Int, table: [Line], vector: Vector, count: Int) {
  require needs.lays_out(kit), needs.is_missing(at, table, vector), 0 <= count <= lanes
  claim shortfall(kit.lines[..at * lanes], table) + vector[..count].sum()
    == shortfall(kit.lines[..min(at * lanes + count, kit.lines.size)], table)

  if count > 0 { lanes_add_up(needs, kit, at, table, vector, count - 1) }
}
