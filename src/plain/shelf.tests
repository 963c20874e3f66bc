// The plain choice of trays, which sorts every offer at every step.
import ../hospital { DraftTrayId }
import ../kit { Kit, Pieces, max_pieces }
import ../policy { Rates }
import ./kits { subtract }

// A search ends with the best that it has found once it has done its work, where looking at a tray
// counts as 1. That also bounds the recursion. A choice is made again in every round, and has
// enough to try every set of 8 trays. A cover is made once, and a poor one would overstate the
// savings.
const work_for_choice = 12_000
const work_for_cover = 500_000
const work_per_step = 32

pub data Shelf { trays: List<Kit> }

// The trays to open, and the cost of one case in cents. Whatever they lack is wrapped separately.
pub data Choice { trays: List<DraftTrayId>, cost: Int }

// Returns how many pieces each tray has in common with the kit.
pub fn Shelf.overlaps(self, kit: Kit) -> List<Pieces> {
  @trays.map(tray => shared_pieces(tray, kit))
}

pub fn shared_pieces(a: Kit, b: Kit) -> Pieces { a.pieces - subtract(a, b).pieces }

pub fn Shelf.missing(self, needs: Kit, opened: [DraftTrayId]) -> Kit {
  [first, ..] = opened else return needs
  var missing = subtract(needs, @trays[first])
  for tray in opened[1..] { missing = subtract(missing, @trays[tray]) }
  missing
}

pub fn Shelf.case_cost(self, needs: Kit, opened: [DraftTrayId], rates: Rates) -> Int {
  opened.sum(tray => rates.tray(@trays[tray].pieces))
    + rates.wrapped_piece * @missing(needs, opened).pieces
}

// Looks for the cheapest choice that costs less than the ceiling and opens none of the barred
// trays.
pub fn Shelf.cheaper(
  self,
  needs: Kit,
  ceiling: Int,
  barred: [DraftTrayId],
  rates: Rates,
) -> Choice? {
  @search(needs, barred, Search { rates, ceiling, work_left: work_for_choice })
}

fn Shelf.search(self, needs: Kit, barred: [DraftTrayId], take search: Search) -> Choice? {
  var overlaps = @overlaps(needs)
  for tray in barred { overlaps[tray] = 0 }
  var offers = List<Offer>()
  for tray, overlap in overlaps {
    if search.offer(self, tray, overlap, needs.pieces, 0) is some(offer) { offers.push(offer) }
  }

  search.branch(self, needs, 0, offers)
  @without_spare_trays(needs, try search.best, search.rates)
}

// Returns trays that supply all that the whole shelf could, as cheaply as it can find.
pub fn Shelf.cover(self, needs: Kit, rates: Rates) -> List<DraftTrayId> {
  // At this price, any tray is worth opening for a single instrument.
  unwrapped = Rates { ..rates, wrapped_piece: rates.tray(max_pieces) + 1 }
  var opened = List<DraftTrayId>(), missing = needs
  while @best_value(missing, opened, rates) is some(tray) {
    opened.push(tray)
    missing = subtract(missing, @trays[tray])
  }

  stocked = subtract(needs, missing)
  greedy = @without_spare_trays(stocked, opened, unwrapped)
  search = Search { rates: unwrapped, ceiling: greedy.cost, work_left: work_for_cover }
  (@search(stocked, [], search) else greedy).trays
}

// Returns the unopened tray that supplies missing pieces at the lowest cost each.
fn Shelf.best_value(self, missing: Kit, opened: [DraftTrayId], rates: Rates) -> DraftTrayId? {
  var overlaps = @overlaps(missing), best: Offer? = none
  for tray in opened { overlaps[tray] = 0 }
  for tray, overlap in overlaps {
    if overlap == 0 { continue }
    offer = Offer { tray, cost: rates.tray(@trays[tray].pieces), overlap }
    if best is some(leader) and not offer.is_better_value(leader) { continue }
    best = offer
  }

  best?.tray
}

// A tray that was chosen early may have been made unnecessary by later ones.
pub fn Shelf.without_spare_trays(self, needs: Kit, opened: [DraftTrayId], rates: Rates) -> Choice {
  var best = Choice { trays: opened.sorted(), cost: @case_cost(needs, opened, rates) }
  for spare in opened {
    trays = best.trays.filter(tray => tray != spare)
    cost = @case_cost(needs, trays, rates)
    if cost <= best.cost { best = Choice { trays, cost } }
  }

  best
}

// A tray, what it costs to open, and how many missing pieces it would supply.
type Offer { tray: DraftTrayId, cost: Int, overlap: Pieces }

fn Offer.is_better_value(self, other: Offer) -> Bool {
  @cost * other.overlap < other.cost * @overlap
}

type Search {
  rates: Rates,
  ceiling: Int,  // the cost to beat
  work_left: Int,
  best: List<DraftTrayId>? = none,
  opened: List<DraftTrayId> = [],
}

// Returns none if the tray can't be in a choice that's under the ceiling. Opening more trays only
// lowers its overlap, so it never needs another look further down.
inline fn Search.offer(
  self,
  shelf: Shelf,
  tray: DraftTrayId,
  overlap: Pieces,
  missing: Pieces,
  spent: Int,
) -> Offer? {
  if overlap == 0 { return none }
  cost = @rates.tray(shelf.trays[tray].pieces)
  beats_wrapping = cost < @rates.wrapped_piece * overlap
  least_total = spent + cost + @rates.clean * (missing - overlap)
  if beats_wrapping and least_total < @ceiling { Offer { tray, cost, overlap } } else { none }
}

// Tries each set of the offered trays on top of those that are opened, the best value first.
fn Search.branch(edit self, shelf: Shelf, missing: Kit, spent: Int, take offers: List<Offer>) {
  with_rest_wrapped = spent + @rates.wrapped_piece * missing.pieces
  if with_rest_wrapped < @ceiling {
    @ceiling = with_rest_wrapped
    @best = @opened
  }

  offers.sort_with((a, b) => a.is_better_value(b))
  for at, offer in offers {
    if @work_left <= 0 { return }
    if spent + least_cost(offers[at..], missing.pieces, @rates) >= @ceiling { return }

    later = offers[at + 1..]
    @work_left -= work_per_step + later.size
    rest = subtract(missing, shelf.trays[offer.tray])
    overlaps = if later.is_empty() { List<Pieces>() } else { shelf.overlaps(rest) }
    still_useful = later.filter_map(other => {
      @offer(shelf, other.tray, overlaps[other.tray], rest.pieces, spent + offer.cost)
    })

    @opened.push(offer.tray)
    @branch(shelf, rest, spent + offer.cost, still_useful)
    _ = @opened.pop()
  }
}

// A lower bound: the cost if no two offers supplied the same piece, and part of a tray could be
// opened. The offers are in order of value.
fn least_cost(offers: [Offer], missing: Pieces, rates: Rates) -> Int {
  var cost = 0, left = missing
  for offer in offers {
    if offer.overlap >= left { return cost + offer.cost * left / offer.overlap }
    cost += offer.cost
    left -= offer.overlap
  }

  cost + rates.wrapped_piece * left
}
