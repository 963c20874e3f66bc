// Small hospitals for the tests.
import random
import ./hospital { Hospital, Instrument, Procedure, Tray }
import ./kit { Kit, Line }
import ./policy { Policy, Price }

// Makes a kit from the quantity of instrument 0, then that of instrument 1, and so on.
pub fn kit_of(quantities: [Int]) -> Kit {
  lines = List.filled_by(quantities.size, id => {
    Line { instrument: u32(id), quantity: u16(quantities[id]) }
  })

  Kit.of(lines) else panic("a sample has too many pieces")
}

// Each procedure is its yearly count and its needs. There are 8 instruments, of 100 g each.
pub fn hospital_of(trays: [List<Int>], procedures: [(u32, List<Int>)]) -> Hospital {
  Hospital {
    instruments: List.filled_by(8, id => Instrument { name: "I{id}", grams: 100 }),
    trays: List.filled_by(trays.size, id => Tray { name: "T{id}", contents: kit_of(trays[id]) }),
    procedures: List.filled_by(procedures.size, id => {
      (per_year, needs) = procedures[id]
      Procedure { name: "P{id}", per_year, needs: kit_of(needs), emergency: Kit.empty() }
    }),
  }
}

pub fn random_kit(edit rng: random.Rng) -> Kit { kit_of(random_quantities(edit rng)) }

// One quantity is above 0, since the files can't describe an empty kit.
fn random_quantities(edit rng: random.Rng) -> List<Int> {
  var quantities = List.filled_by(8, _ => if rng.chance(0.5) { 0 } else { rng.below(6) })
  quantities[rng.below(8)] += 1
  quantities
}

// Some instruments weigh nothing, some procedures are never done, and counts often tie.
pub fn random_hospital(edit rng: random.Rng) -> Hospital {
  trays = List.filled_by(rng.below(7), _ => random_quantities(edit rng))
  procedures =
    List.filled_by(rng.below(8), _ => { (u32(rng.below(6).pow(3)), random_quantities(edit rng)) })

  var hospital = hospital_of(trays, procedures)
  for edit instrument in hospital.instruments { instrument.grams = u32(50 * rng.below(5)) }
  hospital
}

// Any price may be 0, and the weight limit is often below some of a random hospital's trays.
pub fn random_policy(edit rng: random.Rng) -> Policy {
  Policy {
    max_grams: u32(50 * rng.below(70)),
    clean: cents(25 * rng.below(4)),
    open: cents(100 * rng.below(5)),
    wrap: cents(60 * rng.below(6)),
    upkeep: cents(2000 * rng.below(6)),
  }
}

fn cents(count: Int) -> Price { Price.units(count) }
