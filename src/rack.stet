// Trays as the columns of a grid, with the prices that it takes to sift them all at once.
import ./grid { Grid }
import ./kit { Line, Pieces }
import ./policy { Rates }

// The lists have an item for each of the grid's columns.
pub type Rack {
  pub readonly rates: Rates,
  pub grid: Grid,
  pub readonly pieces: List<Pieces>,
  // A tray is cheaper than wrapping only if it supplies more pieces than this.
  pub readonly break_even: List<Pieces>,
  // Roughly 1 / its cost, which only ever picks out trays for an exact test.
  pub readonly per_cent: List<F32>,
}

// Every column starts out priced as empty.
pub fn Rack.of(take grid: Grid, rates: Rates) -> Rack {
  zeros = List.filled(grid.width(), Pieces(0))
  Rack { rates, pieces: zeros, break_even: zeros, per_cent: List.filled(zeros.size, F32(0)), grid }
}

pub fn Rack.price(edit self, column: Size, pieces: Pieces) {
  @pieces[column] = pieces
  @break_even[column] = @rates.break_even(pieces)
  @per_cent[column] = 1.0 / F32(max(@cost(column), 1))
}

// What it costs to open the tray once.
pub inline fn Rack.cost(self, column: Size) -> Int { @rates.tray(@pieces[column]) }

// Returns just these columns, with the lines' instruments numbered from 0.
pub fn Rack.excerpt(self, lines: [Line], columns: [u32]) -> Rack {
  var excerpt = Rack.of(@grid.excerpt(lines, columns), @rates)
  for at, column in columns {
    excerpt.pieces[at] = @pieces[column]
    excerpt.break_even[at] = @break_even[column]
    excerpt.per_cent[at] = @per_cent[column]
  }

  excerpt
}
