// What those who open a tray would lack without it. That's all that decides how it's best packed,
// and every trim and merger of the tray reads it, so it's kept from one to the next.
import ./draft { Draft }
import ./hospital { DraftTrayId, ProcedureId }
import ./kit { Line, Pieces }
import ./needs { each_above_zero, lanes, plus, total }

pub data Opener {
  id: u32,
  per_year: u32,
  // Where its lines are. They include what it gets wrapped anyway.
  start: Size,
  line_count: u16,
  supplied: Pieces,  // how many of those pieces it gets from the closed trays now
}

// Lines that no opener points to any more are left in place, until they're a fifth of all.
pub type Wants {
  pub readonly openers: List<Opener> = [],
  pub readonly lines: List<Line> = [],
  as_of: Int = -1,  // how many steps had been taken
}

pub fn Wants.new() -> Wants { Wants {} }

pub inline fn Wants.lines_of(self, opener: Opener) -> [Line] {
  @lines[opener.start..opener.start + opener.line_count]
}

pub fn Wants.clear(edit self) {
  @openers.clear()
  @lines.clear()
}

pub fn Wants.add(edit self, draft: Draft, id: ProcedureId, closed: [DraftTrayId]) {
  @openers.push(list_lacking(draft, id, closed, edit @lines))
}

// Lists again only the openers that have been disturbed, or have moved in the tray's list.
pub fn Wants.refresh(edit self, draft: Draft, tray: DraftTrayId) {
  if draft.stamps.changed_at[tray] <= @as_of { return }
  ids = draft.openers[tray][..]
  @openers.truncate(ids.size)
  var lines_in_use = 0
  for at, edit opener in @openers {
    if opener.id != ids[at] or draft.stamps.disturbed_at[ids[at]] > @as_of {
      opener = list_lacking(draft, ids[at], [tray], edit @lines)
    }

    lines_in_use += opener.line_count
  }

  for id in ids[@openers.size..] { @add(draft, id, [tray]) }
  if 4 * (@lines.size - lines_in_use) > lines_in_use { @compact() }
  @as_of = draft.steps.size
}

fn Wants.compact(edit self) {
  var lines = List<Line>()
  in_use = @openers.sum(opener => Int(opener.line_count))
  lines.reserve_exact(in_use + in_use / 4)
  for edit opener in @openers {
    start = replace(edit opener.start, lines.size)
    lines.extend(@lines[start..start + opener.line_count])
  }

  @lines = lines
}

simd fn list_lacking(
  draft: Draft,
  id: ProcedureId,
  closed: [DraftTrayId],
  edit lines: List<Line>,
) -> Opener {
  (setup, start) = (draft.setups[id], lines.size)
  var all_lacking = [Pieces(0); lanes]
  for at, instruments in setup.needs.instruments {
    lacking = setup.missing_without(at, closed)
    all_lacking = plus(all_lacking, lacking)
    each_above_zero(lacking, k => lines.push(Line {
      instrument: instruments[k],
      quantity: lacking[k],
    }))
  }

  Opener {
    id: u32(id),
    per_year: u32(setup.per_year),
    start,
    line_count: u16(lines.size - start),
    supplied: total(all_lacking) - setup.wrapped,
  }
}
