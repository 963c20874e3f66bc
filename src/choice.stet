// Chooses which trays to open for a list of needs.
//
// That's a set cover, so it's done by branch and bound. Each step compares what's still missing
// with every tray at once.
import ./hospital { TrayId }
import ./kit { Kit, Line, Pieces, max_pieces }
import ./needs { Needs, Vector }
import ./offers { Offers, Terms }
import ./shelf { Shelf }
import ./spares { Choice, Sparer }

// A search ends with the best that it has found once it has done its work, where each tray that's
// still on offer at a step counts as 1. That also bounds the recursion. A choice is made again and
// again, and has enough to try every set of 8 trays. A cover is made once, and a poor one would
// overstate the savings.
const work_for_choice = 12_000
const work_for_cover = 500_000
const work_per_step = 32

type Goal = cheapest | cover

// One search's state. Its lists are used again by the next.
pub type Chooser {
  shelf: read Shelf,
  // What the last search showed: no tray that's added to the shelf could make its answer cheaper,
  // unless it costs less than this for each needed piece. It's infinite if the work ran out.
  pub readonly threshold: F64 = 0.0,
  goal: Goal = :cheapest,
  wrapped_piece: Int = 0,
  ceiling: Int = 0,  // the cost to beat
  work_left: Int = 0,
  opened: List<TrayId> = [],
  best: List<TrayId>? = none,
  // These have an item, or a run of vectors, for each number of trays that are opened.
  offers: List<Offers>,
  missing: List<Vector> = [],
  lines: List<Line> = [],
  sparer: Sparer = Sparer.new(),
}

pub fn Chooser.new(shelf: Shelf) -> Chooser { Chooser { shelf, offers: [Offers.new(shelf)] } }

// Looks for the cheapest choice that costs less than the ceiling and opens none of the barred
// trays.
pub fn Chooser.cheaper(edit self, needs: Needs, ceiling: Int, barred: [TrayId]) -> Choice? {
  (@goal, @wrapped_piece) = (:cheapest, @shelf.rates.wrapped_piece)
  @search(needs, ceiling, barred, work_for_choice)
}

// Returns trays that supply all that the whole shelf could, as cheaply as it can find.
pub fn Chooser.cover(edit self, needs: Needs) -> List<TrayId> {
  // At this price, any tray is worth opening for a single instrument.
  (@goal, @wrapped_piece) = (:cover, @shelf.rates.tray(max_pieces) + 1)
  var opened = List<TrayId>(), missing = copy needs.required, left = needs.pieces
  while left > 0 and @best_value(needs, missing, opened) is some(tray) {
    opened.push(tray)
    left = needs.subtract(@shelf.trays[tray], edit missing)
  }

  if left == 0 {
    @improve_cover(needs, opened)
  } else {
    @improve_cover(needs.less(missing), opened)
  }
}

fn Chooser.improve_cover(edit self, stocked: Needs, opened: [TrayId]) -> List<TrayId> {
  greedy = @sparer.without_spare_trays(@shelf, stocked, opened, @wrapped_piece)
  (@search(stocked, greedy.cost, [], work_for_cover) else greedy).trays
}

// Returns the unopened tray that supplies missing pieces at the lowest cost each.
fn Chooser.best_value(edit self, needs: Needs, missing: [Vector], opened: [TrayId]) -> TrayId? {
  needs.list(missing, edit @lines)
  edit offers = @offers[0]
  offers.gather(@shelf, @lines, opened, Terms {
    must_beat_wrapping: false,
    most_surplus: max_pieces,
  })

  while offers.ranked.is_empty() and offers.count > 0 { offers.rank_more(@shelf, []) }
  offers.ranked.first()?.tray
}

fn Chooser.search(edit self, needs: Needs, ceiling: Int, barred: [TrayId], work: Int) -> Choice? {
  (@ceiling, @work_left, @best, @threshold) = (ceiling, work, none, 0.0)
  @missing.clear()
  @missing.extend(needs.required)
  if @terms(needs.pieces, 0) is some(terms) {
    needs.list(needs.required, edit @lines)
    @offers[0].gather(@shelf, @lines, barred, terms)
  } else {
    @offers[0].clear()
  }

  @branch(needs, needs.pieces, 0)
  @sparer.without_spare_trays(@shelf, needs, try @best.take(), @wrapped_piece)
}

// A tray can only be in a choice that's under the ceiling if there's room to open it, clean every
// missing piece and clean its surplus too. Returns none if no tray can be.
fn Chooser.terms(self, missing: Pieces, spent: Int) -> Terms? {
  rates = @shelf.rates
  room = @ceiling - spent - rates.open - rates.clean * missing
  if room <= 0 or missing == 0 { return none }
  most = if rates.clean == 0 { max_pieces } else { min((room - 1) / rates.clean, max_pieces) }
  Terms { must_beat_wrapping: @goal is :cheapest, most_surplus: Pieces(most) }
}

// Tries each set of the offered trays on top of those that are opened, the best value first.
fn Chooser.branch(edit self, needs: Needs, missing: Pieces, spent: Int) {
  with_rest_wrapped = spent + @wrapped_piece * missing
  if with_rest_wrapped < @ceiling {
    @ceiling = with_rest_wrapped
    @best = @opened
  }

  depth = @opened.size
  (start, size) = (depth * needs.size(), needs.size())
  var at: Size = 0
  while @could_do_better(at, missing, spent) {
    if @work_left <= 0 {
      @threshold = F64.infinity()
      return
    }

    offer = @offers[depth].ranked[at]
    at += 1
    later = @offers[depth].count - at
    @work_left -= work_per_step + later
    @offers[depth].withdraw(offer.tray)

    if @offers.size == depth + 1 { @offers.push(Offers.new(@shelf)) }
    rest = missing - offer.overlap
    if later > 0 and @terms(rest, spent + offer.cost) is some(terms) {
      @missing.grow_to(start + 2 * size, [0; 16])
      @missing.copy_items(start, start + size, size)
      edit quantities = @missing[start + size..start + 2 * size]
      _ = needs.subtract(@shelf.trays[offer.tray], edit quantities)
      needs.list(quantities, edit @lines)
      @offers[depth + 1].narrow(@shelf, @lines, @offers[depth], terms)
    } else {
      @offers[depth + 1].clear()
    }

    @opened.push(offer.tray)
    @branch(needs, rest, spent + offer.cost)
    _ = @opened.pop()
  }
}

// Whether the offers from `first` on could get under the ceiling, if no two of them supplied the
// same piece and part of a tray could be opened. It ranks only as many as it takes to tell.
fn Chooser.could_do_better(edit self, first: Size, missing: Pieces, spent: Int) -> Bool {
  depth = @opened.size
  var room = @ceiling - spent, left = Int(missing), at = first
  while room > 0 {
    if at == @offers[depth].count {
      if @wrapped_piece * left < room { return true }
      break
    }

    if at == @offers[depth].ranked.size {
      if F64(left) > F64(room) * @offers[depth].rest_below * 1.001 { break }
      @offers[depth].rank_more(@shelf, @offers[..depth])
      continue
    }

    // The later offers are no cheaper by the piece than this one.
    offer = @offers[depth].ranked[at]
    if offer.cost * left / offer.overlap >= room { break }
    if offer.overlap >= left { return true }
    (room, left, at) = (room - offer.cost, left - offer.overlap, at + 1)
  }

  // The answer would be the same with any more offers that are no cheaper by the piece than this.
  if room > 0 and @ceiling - spent > @shelf.rates.open + @shelf.rates.clean * missing {
    @threshold = max(@threshold, F64(room) / F64(left))
  }

  false
}
