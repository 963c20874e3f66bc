// Compares a merged tray with every procedure, to find those that open neither of its two trays but
// would gain by opening it. Only the few that would leave the least surplus are tried. If the
// merger is accepted, the next round of choices offers it to the rest.
import masks
import ./draft { Draft }
import ./grid { BlockId, Grid, block_size }
import ./hospital { DraftTrayId, ProcedureId }
import ./kit { Kit, Pieces }
import ./needs { Vector, minus }
import ./spares { Sparer }

const newcomers_per_merger = 16

// A shortlist goes on for this many more, so that it's still long enough after a few drop out.
const spare_newcomers = 4
const most_entries_kept = 100

// What's known of a procedure, until a change affects it.
type Standing = unsuited | suited | tried_in_vain

type Entry { id: u32, overlap: Pieces, standing: Standing }

// The procedures that have the most in common with one merged tray, in that order and then by id.
// Needs never change, so it holds for any merger that comes to the same contents.
pub type Shortlist {
  entries: List<Entry> = [],
  has_all: Bool = false,  // of those for which the tray is cheaper than wrapping
  // What the standings were worked out for.
  replaced: [DraftTrayId; 2] = [0, 0],
  as_of_turn: Int = 0,
}

pub fn Shortlist.new() -> Shortlist { Shortlist {} }
pub fn Shortlist.is_new(self) -> Bool { @entries.is_empty() and not @has_all }

// At some prices few procedures are suited, and a list for each pair would have nearly all of them.
pub fn Shortlist.forget_if_long(edit self) {
  if @entries.size > most_entries_kept { self = Shortlist.new() }
}

// Scratch space. `all_needs` has a column for each procedure.
pub type Scout {
  all_needs: read Grid,
  overlaps: List<Pieces>,
  highest: List<Pieces>,  // by block, of the overlaps that haven't been listed yet
  seen: List<BlockId> = [],
  unseen: List<BlockId> = [],
  entries: List<Entry> = [],
  wanted: List<Vector> = [],
  sparer: Sparer = Sparer.new(),
}

pub fn Scout.new(all_needs: Grid) -> Scout {
  Scout {
    all_needs,
    overlaps: List.filled(all_needs.width(), Pieces(0)),
    highest: List.filled(all_needs.blocks.size.round_up(32), Pieces(0)),
  }
}

// Passes `visit` each newcomer that gains, its gain per case, and which of its trays it still
// opens.
pub fn Scout.each_newcomer(
  edit self,
  draft: Draft,
  contents: Kit,
  replaced: [DraftTrayId; 2],
  edit shortlist: Shortlist,
  visit: fn(ProcedureId, Int, [DraftTrayId]),
) {
  var suited = 0
  for edit entry in shortlist.entries {
    is_stale = draft.stamps.turns[entry.id] >= shortlist.as_of_turn
    if is_stale or shortlist.replaced != replaced {
      standing = standing_of(draft, contents, replaced, entry.id, entry.overlap)
      if is_stale or standing is :unsuited or entry.standing is :unsuited {
        entry.standing = standing
      }
    }

    suited += Int(entry.standing is not :unsuited)
  }

  if suited < newcomers_per_merger and not shortlist.has_all {
    shortlist = @shortlist(draft, contents, replaced)
  }

  (shortlist.replaced, shortlist.as_of_turn) = (replaced, draft.stamps.next_turn)
  var tried = 0
  for edit entry in shortlist.entries {
    if entry.standing is :unsuited { continue }
    if entry.standing is :suited {
      gain = @gain(draft, contents, entry.id)
      if gain > 0 { visit(entry.id, gain, @sparer.kept) } else { entry.standing = :tried_in_vain }
    }

    tried += 1
    if tried == newcomers_per_merger { break }
  }
}

// A procedure is suited if it opens neither tray, and cleaning alone leaves it room to gain.
inline fn standing_of(
  draft: Draft,
  contents: Kit,
  replaced: [DraftTrayId; 2],
  id: ProcedureId,
  overlap: Pieces,
) -> Standing {
  (setup, rates) = (draft.setups[id], draft.shelf.rates)
  least_cost = rates.tray(contents.pieces) + rates.clean * (setup.needs.pieces - overlap)
  if least_cost >= setup.cost { return :unsuited }
  if setup.opened.any(tray => replaced.has(tray)) { :unsuited } else { :suited }
}

// Lists the procedures for one overlap after another, from the highest down.
simd fn Scout.shortlist(
  edit self,
  draft: Draft,
  contents: Kit,
  replaced: [DraftTrayId; 2],
) -> Shortlist {
  // A procedure with none of the tray's rarer instruments has at most `most_unseen` in common with
  // it. Often that's too little to matter, so blocks with only such procedures are left for later.
  @highest.fill(0)
  @all_needs.split_blocks(contents.lines, edit @seen, edit @unseen)
  @all_needs.compare(contents.lines, @seen, edit @overlaps)
  @note_highest(@seen)
  var most_unseen = @all_needs.most_in_dense_rows(contents.lines)

  break_even = draft.shelf.rates.break_even(contents.pieces)
  @entries.clear()
  var suited = 0
  loop {
    var overlap = Pieces(0)
    for highest in @highest { overlap = max(overlap, highest) }
    if most_unseen >= overlap and most_unseen > break_even {
      @all_needs.compare_dense_rows(contents.lines, @unseen, edit @overlaps)
      @note_highest(@unseen)
      most_unseen = 0
      continue
    }

    if overlap <= break_even { return Shortlist { entries: @entries, has_all: true } }

    first_new = @entries.size
    @list_all_at(overlap)
    for at in first_new..@entries.size {
      edit entry = @entries[at]
      entry.standing = standing_of(draft, contents, replaced, entry.id, overlap)
      suited += Int(entry.standing is :suited)
      if suited == newcomers_per_merger + spare_newcomers {
        return Shortlist { entries: @entries[..at + 1] }
      }
    }
  }
}

inline fn Scout.note_highest(edit self, blocks: [BlockId]) {
  for block in blocks {
    @highest[block] = highest_under(@overlaps.chunk(block, block_size), 1 << 16)
  }
}

inline fn Scout.list_all_at(edit self, overlap: Pieces) {
  for first in 0..@highest.size by 32 {
    highest = @highest[first..first + 32]
    var blocks = u64(masks.bitmask_x32(k => highest[k] == overlap))
    while blocks != 0 {
      block = first + masks.first_set_bit(blocks)
      blocks = masks.clear_first_set_bit(blocks)
      overlaps = @overlaps.chunk(block, block_size)
      @highest[block] = highest_under(overlaps, overlap)
      for half in 0..block_size / 64 {
        var found = masks.bitmask_x64(k => overlaps[64 * half + k] == overlap)
        while found != 0 {
          id = u32(block * block_size + 64 * half + masks.first_set_bit(found))
          found = masks.clear_first_set_bit(found)
          @entries.push(Entry { id, overlap, standing: :unsuited })
        }
      }
    }
  }
}

inline fn highest_under(overlaps: [Pieces], limit: Int) -> Pieces {
  require overlaps.size == block_size, 0 < limit <= 1 << 16

  most = Pieces(limit - 1)
  var lanes = [Pieces(0); 32]
  for part in 0..block_size / 32 {
    for k in 0..32 {
      overlap = overlaps[32 * part + k]
      lanes[k] = max(lanes[k], if overlap <= most { overlap } else { 0 })
    }
  }

  var highest = Pieces(0)
  for k in 0..32 { highest = max(highest, lanes[k]) }
  highest
}

// What a case saves by opening the merged tray, and closing whichever of its own are then spare.
simd fn Scout.gain(edit self, draft: Draft, contents: Kit, id: ProcedureId) -> Int {
  (setup, shelf) = (draft.setups[id], draft.shelf)
  @wanted.clear()
  setup.needs.each_supplied(contents, (at, supplied) => {
    @wanted.push(minus(setup.needs.required[at], supplied))
  })

  rest =
    @sparer.drop_spares(shelf, @wanted, setup.opened, setup.supplies, shelf.rates.wrapped_piece)
  setup.cost - shelf.rates.tray(contents.pieces) - rest
}
