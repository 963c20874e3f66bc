// Counts all the makes of an instrument as one, so that nothing after this has to know of makes.
import parallel
import ./hospital { Hospital, Instrument, Tray }
import ./kit { InstrumentId }

// Each make's pieces move to the instrument that it names. Its row stays, with nothing using it.
pub fn combine(take listed: Hospital) -> Hospital {
  if listed.instruments.all(instrument => instrument.same_as is none) { return listed }

  counts_as = List.filled_by(listed.instruments.size, id => {
    listed.instruments[id].same_as else InstrumentId(id)
  })

  Hospital {
    ..listed,
    instruments: at_heaviest_makes(listed, counts_as),
    trays: parallel.map(listed.trays, tray => {
      Tray { name: tray.name, contents: tray.contents.renumbered(counts_as) }
    }),
    procedures: parallel.map(listed.procedures, procedure => procedure.renumbered(counts_as)),
  }
}

// A packing list doesn't say which make to pack, and staff take whichever comes to hand. So a tray
// has to be within the weight limit with the heaviest that's in use on the trays.
fn at_heaviest_makes(listed: Hospital, counts_as: [InstrumentId]) -> List<Instrument> {
  var instruments = listed.instruments
  for tray in listed.trays {
    for line in tray.contents.lines {
      edit named = instruments[counts_as[line.instrument]]
      named.grams = max(named.grams, listed.instruments[line.instrument].grams)
    }
  }

  instruments
}
