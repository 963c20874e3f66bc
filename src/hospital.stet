// What the supply coordinator provides.
import ./kit {
  InstrumentId, Kit, Line, Pieces, count_as, count_in, max_pieces, pieces_in, stays_part_of,
}

pub type Grams = u32

// Positions in the hospital's lists. A TrayId stands for one of today's trays, and so for a name.
// It has that name in the plan too.
pub type TrayId = Size
pub type ProcedureId = Size

// A tray during the search. It starts as today's tray of the same number, but after a merger the
// number says nothing about its name. naming.stet turns it into a TrayId.
pub type DraftTrayId = Size

// With a `same_as`, it's another make of that instrument, which has none of its own.
pub data Instrument { name: Text, grams: Grams, same_as: InstrumentId? = none }

pub data Tray { name: Text, contents: Kit }

// One row of a tray's or a procedure's list.
pub data Entry { instrument: InstrumentId, quantity: Pieces, is_emergency: Bool = false }

pub fn Entry.line(self) -> Line { Line { instrument: @instrument, quantity: @quantity } }

pub type Procedure {
  pub readonly name: Text,
  pub readonly per_year: u32,
  pub readonly needs: Kit,
  // The part of `needs` that's marked for emergencies. It's only shown, so that no choice can treat
  // those instruments as less required than the others.
  pub readonly emergency: Kit,
}
  claim every instrument: InstrumentId {
    count_in(@emergency.lines, instrument) <= count_in(@needs.lines, instrument)
  }

spec fn listed(entries: [Entry], instrument: InstrumentId, is_emergency: Bool) -> Int {
  entries.sum(entry => if entry.instrument == instrument and entry.is_emergency == is_emergency {
    Int(entry.quantity)
  } else {
    0
  })
}

// Returns none if the entries come to more than max_pieces.
pub fn Procedure.of(name: Str, per_year: u32, entries: [Entry]) -> Procedure? {
  claim (result is none) == (entries.sum(entry => Int(entry.quantity)) > max_pieces)
  claim if result is some(procedure) { procedure.name == name and procedure.per_year == per_year }

  // Emergency instruments are required on top of the routine ones.
  claim if result is some(procedure) {
    every instrument: InstrumentId {
      count_in(procedure.needs.lines, instrument)
          == listed(entries, instrument, false) + listed(entries, instrument, true)
        and count_in(procedure.emergency.lines, instrument) == listed(entries, instrument, true)
    }
  }

  proof entries_add_up(entries)
  needs = try Kit.of(entries.map(entry => entry.line()))
  emergency = try Kit.of(entries.filter(entry => entry.is_emergency).map(entry => entry.line()))
  Procedure { name, per_year, needs, emergency }
}

proof fn entries_add_up(entries: [Entry]) {
  spec all = entries.map(entry => entry.line())
  spec marked = entries.filter(entry => entry.is_emergency).map(entry => entry.line())
  claim pieces_in(marked) <= pieces_in(all) == entries.sum(entry => Int(entry.quantity))
  claim every instrument: InstrumentId {
    count_in(all, instrument)
        == listed(entries, instrument, false) + listed(entries, instrument, true)
      and count_in(marked, instrument) == listed(entries, instrument, true)
  }

  if entries.size > 0 { entries_add_up(entries[..entries.size - 1]) }
}

pub fn Procedure.renumbered(self, new_ids: [InstrumentId]) -> Procedure {
  claim result.name == @name and result.per_year == @per_year
  claim every id: InstrumentId {
    count_in(result.needs.lines, id) == count_as(@needs.lines, new_ids, id)
      and count_in(result.emergency.lines, id) == count_as(@emergency.lines, new_ids, id)
  }

  proof stays_part_of(@emergency.lines, @needs.lines, new_ids)
  (needs, emergency) = (@needs.renumbered(new_ids), @emergency.renumbered(new_ids))
  Procedure { name: @name, per_year: @per_year, needs, emergency }
}

// The trays that a procedure opens today, in any order.
pub type Card = List<TrayId>

// One row of the list of what's locked.
pub type Lock = tray(TrayId) | procedure(ProcedureId)

pub data Hospital {
  instruments: List<Instrument>,
  trays: List<Tray>,
  procedures: List<Procedure>,
  // These two are none if there's no such file.
  cards: List<Card>? = none,  // by procedure
  locked: List<Lock>? = none,
}

pub spec fn Hospital.contents(self) -> [Kit] { @trays.map(tray => tray.contents) }

pub spec fn Hospital.card(self, id: Int) -> [TrayId] {
  if @cards is some(cards) and cards.get(id) is some(card) { card } else { [] }
}

pub spec fn Hospital.grams_in(self, kit: Kit) -> Int {
  kit.lines.sum(line => line.quantity * (@instruments.get(line.instrument)?.grams else 0))
}

pub fn Hospital.weight(self, kit: Kit) -> Int {
  claim result == @grams_in(kit)

  kit.lines.sum(line => Int(line.quantity) * @instruments[line.instrument].grams)
}
