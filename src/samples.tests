// Small hospitals for the tests.
import ./hospital { Hospital, Instrument, Procedure, Tray }
import ./kit { Kit, Line }

// Makes a kit from the quantity of instrument 0, then that of instrument 1, and so on.
pub fn kit_of(quantities: [Int]) -> Kit {
  lines = List.filled_by(quantities.size, id => {
    Line { instrument: u32(id), quantity: u16(quantities[id]) }
  })

  Kit.of(lines) else panic("a sample has too many pieces")
}

// Each procedure is its yearly count and its needs. There are 8 instruments, of 100 g each.
pub fn hospital_of(trays: [List<Int>], procedures: [(u32, List<Int>)]) -> Hospital {
  Hospital {
    instruments: List.filled_by(8, id => Instrument { name: "I{id}", grams: 100 }),
    trays: List.filled_by(trays.size, id => Tray { name: "T{id}", contents: kit_of(trays[id]) }),
    procedures: List.filled_by(procedures.size, id => {
      (per_year, needs) = procedures[id]
      Procedure { name: "P{id}", per_year, needs: kit_of(needs), emergency: Kit.empty() }
    }),
  }
}
