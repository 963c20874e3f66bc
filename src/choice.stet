// Chooses which trays to open for a list of needs.
//
// That's a set cover, so it's done by branch and bound. Each step compares what's still missing
// with every tray at once.
import ./grid { block_size }
import ./hospital { DraftTrayId }
import ./kit { Line, Pieces, max_pieces }
import ./needs { Needs, Vector }
import ./offers { Offers, Terms }
import ./rack { Rack }
import ./shelf { Shelf }
import ./spares { Choice, Sparer }
import ./thresholds { Thresholds }

// A search ends with the best that it has found once it has done its work, where each tray that's
// still on offer at a step counts as 1. That also bounds the recursion. A choice is made again and
// again, and has enough to try every set of 8 trays. A cover is made once, and a poor one would
// overstate the savings.
const work_for_choice = 12_000
const work_for_cover = 500_000
const work_per_step = 32

// Copying some trays out of the rack takes about as long as looking through this many blocks, and
// one more for every two trays.
const blocks_per_excerpt = 40

// What a search looks through: the shelf's own rack, or an excerpt with just the trays on offer.
type Scope {
  needs: read Needs,
  rack: read Rack,
  numbered: read Needs,  // the needs, with their instruments numbered as in the rack
  trays: [u32],          // by column, or empty for the whole shelf
}

type Goal = cheapest | cover

// One search's state. Its lists are used again by the next.
pub type Chooser {
  shelf: read Shelf,
  pub readonly thresholds: Thresholds = Thresholds.new(),  // of the last search
  goal: Goal = :cheapest,
  wrapped_piece: Int = 0,
  ceiling: Int = 0,  // the cost to beat
  work_left: Int = 0,
  blocks_left: Int = 0,  // to look through, before it's quicker to start again with an excerpt
  opened: List<DraftTrayId> = [],
  best: List<DraftTrayId>? = none,
  // These have an item, or a run of vectors, for each number of trays that are opened.
  offers: List<Offers>,
  missing: List<Vector> = [],
  lines: List<Line> = [],
  sparer: Sparer = Sparer.new(),
}

pub fn Chooser.new(shelf: Shelf) -> Chooser { Chooser { shelf, offers: [Offers.new(shelf.rack)] } }

// Looks for the cheapest choice that costs less than the ceiling and opens none of the barred
// trays.
pub fn Chooser.cheaper(edit self, needs: Needs, ceiling: Int, barred: [DraftTrayId]) -> Choice? {
  (@goal, @wrapped_piece) = (:cheapest, @shelf.rates.wrapped_piece)
  @search(needs, ceiling, barred, work_for_choice)
}

// Returns trays that supply all that the whole shelf could, as cheaply as it can find.
pub fn Chooser.cover(edit self, needs: Needs) -> List<DraftTrayId> {
  // At this price, any tray is worth opening for a single instrument.
  (@goal, @wrapped_piece) = (:cover, @shelf.rates.tray(max_pieces) + 1)
  var opened = List<DraftTrayId>(), missing = copy needs.required, left = needs.pieces
  while left > 0 and @best_value(needs, missing, opened) is some(tray) {
    opened.push(tray)
    left = needs.subtract(@shelf.trays[tray], edit missing)
  }

  if left == 0 {
    @improve_cover(needs, opened)
  } else {
    @improve_cover(needs.less(missing), opened)
  }
}

fn Chooser.improve_cover(edit self, stocked: Needs, opened: [DraftTrayId]) -> List<DraftTrayId> {
  greedy = @sparer.without_spare_trays(@shelf, stocked, opened, @wrapped_piece)
  (@search(stocked, greedy.cost, [], work_for_cover) else greedy).trays
}

// Returns the unopened tray that supplies missing pieces at the lowest cost each.
fn Chooser.best_value(
  edit self,
  needs: Needs,
  missing: [Vector],
  opened: [DraftTrayId],
) -> DraftTrayId? {
  needs.list(missing, edit @lines)
  edit offers = @offers[0]
  offers.gather(@shelf.rack, @lines, opened, Terms {
    must_beat_wrapping: false,
    most_surplus: max_pieces,
  })

  while offers.ranked.is_empty() and offers.count > 0 { offers.rank_more(@shelf.rack, 0.0, []) }
  offers.ranked.first()?.column
}

fn Chooser.search(
  edit self,
  needs: Needs,
  ceiling: Int,
  barred: [DraftTrayId],
  work: Int,
) -> Choice? {
  whole = Scope { needs, rack: @shelf.rack, numbered: needs, trays: [] }
  @start(whole, ceiling, barred, work)
  count = @offers[0].count
  is_scattered = @offers[0].blocks.size > 3 * count.ceil_div(block_size)
  if is_scattered { @blocks_left = blocks_per_excerpt + count / 2 }
  @branch(whole, needs.pieces, 0)

  if @blocks_left <= 0 {
    trays = @offers[0].columns()
    needs.list(needs.required, edit @lines)
    (rack, numbered) = (@shelf.rack.excerpt(@lines, trays), needs.renumbered())
    excerpt = Scope { needs, rack, numbered, trays }
    @start(excerpt, ceiling, [], work)
    @branch(excerpt, needs.pieces, 0)
  }

  @sparer.without_spare_trays(@shelf, needs, try @best.take(), @wrapped_piece)
}

fn Chooser.start(edit self, scope: Scope, ceiling: Int, barred: [DraftTrayId], work: Int) {
  (@ceiling, @work_left, @best) = (ceiling, work, none)
  @thresholds.reset(scope.needs)
  @blocks_left = Int.max_value()
  @missing.clear()
  @missing.extend(scope.needs.required)
  if @terms(scope.needs.pieces, 0) is some(terms) {
    scope.numbered.list(@missing, edit @lines)
    @offers[0].gather(scope.rack, @lines, barred, terms)
  } else {
    @offers[0].clear()
  }
}

// A tray can only be in a choice that's under the ceiling if there's room to open it, clean every
// missing piece and clean its surplus too. Returns none if no tray can be.
fn Chooser.terms(self, missing: Pieces, spent: Int) -> Terms? {
  rates = @shelf.rates
  room = @ceiling - spent - rates.open - rates.clean * missing
  if room <= 0 or missing == 0 { return none }
  most = if rates.clean == 0 { max_pieces } else { min((room - 1) / rates.clean, max_pieces) }
  Terms { must_beat_wrapping: @goal is :cheapest, most_surplus: Pieces(most) }
}

// Tries each set of the offered trays on top of those that are opened, the best value first.
fn Chooser.branch(edit self, scope: Scope, missing: Pieces, spent: Int) {
  with_rest_wrapped = spent + @wrapped_piece * missing
  if with_rest_wrapped < @ceiling {
    @ceiling = with_rest_wrapped
    @best = @opened
  }

  depth = @opened.size
  (start, size) = (depth * scope.needs.size(), scope.needs.size())
  var at: Size = 0
  while @could_do_better(scope, at, missing, spent) {
    if @work_left <= 0 or @blocks_left <= 0 {
      @thresholds.give_up()
      return
    }

    offer = @offers[depth].ranked[at]
    tray = if scope.trays.is_empty() {
      offer.column
    } else {
      DraftTrayId(scope.trays[offer.column])
    }

    at += 1
    later = @offers[depth].count - at
    @work_left -= work_per_step + later
    @offers[depth].withdraw(offer.column)

    if @offers.size == depth + 1 { @offers.push(Offers.new(@shelf.rack)) }
    rest = missing - offer.overlap
    if @terms(rest, spent + offer.cost) is some(terms) {
      @missing.grow_to(start + 2 * size, [0; 16])
      @missing.copy_items(start, start + size, size)
      edit quantities = @missing[start + size..start + 2 * size]
      _ = scope.needs.subtract(@shelf.trays[tray], edit quantities)
      scope.numbered.list(quantities, edit @lines)
      @offers[depth + 1].narrow(scope.rack, @lines, @offers[depth], terms)
      @blocks_left -= @offers[depth].blocks.size
    } else {
      @offers[depth + 1].clear()
    }

    @opened.push(tray)
    @branch(scope, rest, spent + offer.cost)
    _ = @opened.pop()
  }
}

// Whether the offers from `first` on could get under the ceiling, if no two of them supplied the
// same piece and part of a tray could be opened. It ranks only as many as it takes to tell.
fn Chooser.could_do_better(
  edit self,
  scope: Scope,
  first: Size,
  missing: Pieces,
  spent: Int,
) -> Bool {
  depth = @opened.size
  var room = @ceiling - spent, left = Int(missing), at = first
  while room > 0 {
    if at == @offers[depth].count {
      if @wrapped_piece * left < room { return true }
      break
    }

    if at == @offers[depth].ranked.size {
      wanted = F64(left) / F64(room)
      if @offers[depth].rest_are_under(wanted) { break }
      @offers[depth].rank_more(scope.rack, wanted, @offers[..depth])
      continue
    }

    // The later offers are no cheaper by the piece than this one.
    offer = @offers[depth].ranked[at]
    if i128(offer.cost * left) >= i128(room) * offer.overlap { break }
    if offer.overlap >= left { return true }
    (room, left, at) = (room - offer.cost, left - offer.overlap, at + 1)
  }

  // The answer would be the same with any more offers that are no cheaper by the piece than this.
  if room > 0 and @ceiling - spent > @shelf.rates.open + @shelf.rates.clean * missing {
    @thresholds.raise(@missing.chunk(depth, scope.needs.size()), F32(room) / F32(left))
  }

  false
}
