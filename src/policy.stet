// The hospital's prices and its weight limit.
import cli
import ./hospital { Grams }
import ./kit { Pieces, max_pieces }

pub type Money = Decimal(2)

// With this range, and 65,535 pieces to a kit, the cost of a case with a million trays fits in an
// Int.
pub type Price = Money where 0 <= it <= 1_000_000

// A yearly amount of money, in cents.
pub type YearlyCents = i128

pub data Policy {
  max_grams: Grams = 10_000,  // the most that the instruments on a tray may weigh
  clean: Price = 0.50,        // the cost of cleaning one instrument
  open: Price = 6,            // the cost of each opened tray, besides its instruments
  wrap: Price = 2,            // the cost of each separate pack, besides its instrument
  upkeep: Price = 300,        // the yearly cost of keeping a kind of tray
}

pub Policy is cli.Cli

// What the parts of one case cost, in cents.
pub data Rates { open: Int, clean: Int, wrapped_piece: Int }

pub fn Policy.rates(self) -> Rates {
  Rates { open: @open.units, clean: @clean.units, wrapped_piece: @clean.units + @wrap.units }
}

// A tray that's gone isn't opened, so it's free.
pub fn Rates.tray(self, pieces: Pieces) -> Int {
  if pieces == 0 { 0 } else { @open + @clean * pieces }
}

// The most pieces that are no dearer to wrap than a tray of this size is to open.
pub fn Rates.break_even(self, pieces: Pieces) -> Pieces {
  if @wrapped_piece == 0 { return max_pieces }
  Pieces(min(@tray(pieces) / @wrapped_piece, max_pieces))
}
