// Counts all the makes of an instrument as one, so that nothing after this has to know of makes.
import parallel
import ./hospital { Hospital, Instrument, Tray }
import ./kit { InstrumentId, Kit, count_in }

// The instrument that a row of instruments.csv counts as.
spec fn named_by(listed: Hospital, row: Int) -> Int {
  if listed.instruments.get(row)?.same_as is some(named) { named } else { row }
}

// The kit has, of each instrument, the pieces of all the listed makes of it.
spec fn adds_up(listed: Hospital, apart: Kit, together: Kit) -> Bool {
  every id: InstrumentId {
    count_in(together.lines, id) == apart.lines.sum(line => {
      if named_by(listed, line.instrument) == id { Int(line.quantity) } else { 0 }
    })
  }
}

spec fn grams_of(instruments: [Instrument], id: Int) -> Int { instruments.get(id)?.grams else 0 }

// Each make's pieces move to the instrument that it names. Its row stays, with nothing using it.
pub fn combine(take listed: Hospital) -> Hospital {
  claim result.cards == listed.cards and result.locked == listed.locked
  claim result.trays.size == listed.trays.size and every id, tray in listed.trays {
    result.trays[id].name == tray.name and adds_up(listed, tray.contents, result.trays[id].contents)
  }

  claim result.procedures.size == listed.procedures.size
    and every id, procedure in listed.procedures {
      result.procedures[id].name == procedure.name
        and result.procedures[id].per_year == procedure.per_year
        and adds_up(listed, procedure.needs, result.procedures[id].needs)
        and adds_up(listed, procedure.emergency, result.procedures[id].emergency)
    }

  // No piece on a tray today is heavier than the plan takes it to be.
  claim every tray in listed.trays {
    every line in tray.contents.lines {
      grams_of(listed.instruments, line.instrument)
        <= grams_of(result.instruments, named_by(listed, line.instrument))
    }
  }

  // An instrument's weight is its own row's, or else that of a make of it that's on a tray.
  claim result.instruments.size == listed.instruments.size
    and every id, instrument in result.instruments {
      instrument.name == listed.instruments[id].name
        and instrument.grams >= listed.instruments[id].grams
        and (instrument.grams == listed.instruments[id].grams or any tray in listed.trays {
          any line in tray.contents.lines {
            named_by(listed, line.instrument) == id
              and grams_of(listed.instruments, line.instrument) == instrument.grams
          }
        })
    }

  claim if listed.instruments.all(instrument => instrument.same_as is none) { result == listed }

  if listed.instruments.all(instrument => instrument.same_as is none) { return listed }

  counts_as = List.filled_by(listed.instruments.size, id => {
    listed.instruments[id].same_as else InstrumentId(id)
  })

  Hospital {
    ..listed,
    instruments: at_heaviest_makes(listed, counts_as),
    trays: parallel.map(listed.trays, tray => {
      Tray { name: tray.name, contents: tray.contents.renumbered(counts_as) }
    }),
    procedures: parallel.map(listed.procedures, procedure => procedure.renumbered(counts_as)),
  }
}

// A packing list doesn't say which make to pack, and staff take whichever comes to hand. So a tray
// has to be within the weight limit with the heaviest that's in use on the trays.
fn at_heaviest_makes(listed: Hospital, counts_as: [InstrumentId]) -> List<Instrument> {
  var instruments = listed.instruments
  for tray in listed.trays {
    for line in tray.contents.lines {
      edit named = instruments[counts_as[line.instrument]]
      named.grams = max(named.grams, listed.instruments[line.instrument].grams)
    }
  }

  instruments
}
