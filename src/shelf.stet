// All the trays, with what's needed to compare them all at once.
import ./grid { Grid }
import ./hospital { TrayId }
import ./kit { Kit, Pieces }
import ./policy { Rates }

// The last three lists have an item for each of the grid's columns.
pub type Shelf {
  pub readonly rates: Rates,
  pub readonly trays: List<Kit>,
  pub readonly grid: Grid,
  pub readonly pieces: List<Pieces>,
  // A tray is cheaper than wrapping only if it supplies more pieces than this.
  pub readonly break_even: List<Pieces>,
  // Roughly 1 / its cost, which only ever picks out trays for an exact test.
  pub readonly per_cent: List<F32>,
}

pub fn Shelf.of(instrument_count: Size, take trays: List<Kit>, rates: Rates) -> Shelf {
  grid = Grid.of(instrument_count, trays.size, tray => trays[tray])
  zeros = List.filled(grid.width(), Pieces(0))
  per_cent = List.filled(grid.width(), F32(0))
  var shelf = Shelf { rates, trays, grid, pieces: zeros, break_even: zeros, per_cent }
  for tray in 0..shelf.trays.size { shelf.price(tray) }
  shelf
}

pub fn Shelf.replace(edit self, tray: TrayId, take contents: Kit) {
  @grid.replace(tray, @trays[tray], contents)
  @trays[tray] = contents
  @price(tray)
}

fn Shelf.price(edit self, tray: TrayId) {
  @pieces[tray] = @trays[tray].pieces
  @break_even[tray] = @rates.break_even(@pieces[tray])
  @per_cent[tray] = 1.0 / F32(max(@cost(tray), 1))
}

// What it costs to open the tray once.
pub inline fn Shelf.cost(self, tray: TrayId) -> Int { @rates.tray(@pieces[tray]) }
