// All the trays, with what's needed to compare them all at once.
import ./grid { Grid }
import ./hospital { DraftTrayId }
import ./kit { Kit }
import ./model { are_different, can_open, kept_of, lines_on, tray_cost }
import ./policy { Rates }
import ./rack { Rack }

// Each tray is the rack's column of the same number.
pub type Shelf { pub readonly rates: Rates, pub readonly trays: List<Kit>, pub readonly rack: Rack }
  claim @rack.rates == @rates and @rack.grid.holds(@trays)
  claim every tray, contents in @trays { @rack.pieces.get(tray) == contents.pieces }

pub fn Shelf.of(instrument_count: Size, take trays: List<Kit>, rates: Rates) -> Shelf {
  claim result.trays == old trays and result.rates == rates

  var rack = Rack.of(Grid.of(instrument_count, trays.size, tray => trays[tray]), rates)
  for tray, contents in trays { rack.price(tray, contents.pieces) }
  Shelf { rates, trays, rack }
}

pub fn Shelf.replace(edit self, tray: DraftTrayId, take contents: Kit) {
  claim tray < @trays.size and @trays == (old @trays).with_item_at(tray, old contents)

  @rack.grid.replace(tray, @trays[tray], contents)
  @rack.price(tray, contents.pieces)
  @trays[tray] = contents
}

pub inline fn Shelf.is_kept(self, tray: DraftTrayId) -> Bool { @rack.pieces[tray] > 0 }

pub fn Shelf.are_different(self, trays: [DraftTrayId]) -> Bool {
  claim result == are_different(trays, @trays.size)

  for at, tray in trays {
    if tray >= @trays.size or trays[..at].has(tray) { return false }
  }

  true
}

pub fn Shelf.kept_among(self, trays: [DraftTrayId]) -> List<DraftTrayId> {
  proved require are_different(trays, @trays.size)
  claim result == kept_of(@trays, trays) and can_open(@trays, result)

  trays.filter(tray => @is_kept(tray))
}

// What it costs to open the tray once.
pub inline fn Shelf.cost(self, tray: DraftTrayId) -> Int {
  claim result == tray_cost(@rates, lines_on(@trays, tray)) or tray >= @trays.size

  @rack.cost(tray)
}
