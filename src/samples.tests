// Small hospitals for the tests.
import random
import ./draft { Draft }
import ./hospital { Entry, Hospital, Instrument, Lock, Procedure, Tray, TrayId }
import ./kit { Kit, Line }
import ./policy { Policy, Price }
import ./wants { Wants }

// Makes a kit from the quantity of instrument 0, then that of instrument 1, and so on.
pub fn kit_of(quantities: [Int]) -> Kit {
  lines = List.filled_by(quantities.size, id => {
    Line { instrument: u32(id), quantity: u16(quantities[id]) }
  })

  Kit.of(lines) else panic("a sample has too many pieces")
}

// Each procedure is its yearly count and its needs. There are 8 instruments, of 100 g each.
pub fn hospital_of(trays: [List<Int>], procedures: [(u32, List<Int>)]) -> Hospital {
  Hospital {
    instruments: List.filled_by(8, id => Instrument { name: "I{id}", grams: 100 }),
    trays: List.filled_by(trays.size, id => Tray { name: "T{id}", contents: kit_of(trays[id]) }),
    procedures: List.filled_by(procedures.size, id => {
      (per_year, needs) = procedures[id]
      procedure_of(id, per_year, kit_of(needs).lines)
    }),
  }
}

fn procedure_of(id: Int, per_year: u32, lines: [Line]) -> Procedure {
  entries = lines.map(line => Entry { instrument: line.instrument, quantity: line.quantity })
  Procedure.of("P{id}", per_year, entries) else panic("a procedure is too large")
}

pub fn random_kit(edit rng: random.Rng) -> Kit { kit_of(random_quantities(edit rng)) }

// One quantity is above 0, since the files can't describe an empty kit.
fn random_quantities(edit rng: random.Rng) -> List<Int> {
  var quantities = List.filled_by(8, _ => if rng.chance(0.5) { 0 } else { rng.below(6) })
  quantities[rng.below(8)] += 1
  quantities
}

// Some instruments weigh nothing, some procedures have 0 cases, and counts often tie.
pub fn random_hospital(edit rng: random.Rng) -> Hospital {
  trays = List.filled_by(rng.below(7), _ => random_quantities(edit rng))
  procedures =
    List.filled_by(rng.below(8), _ => { (u32(rng.below(6).pow(3)), random_quantities(edit rng)) })

  var hospital = hospital_of(trays, procedures)
  for edit instrument in hospital.instruments { instrument.grams = u32(50 * rng.below(5)) }
  hospital
}

// Any price may be 0, and the weight limit is often below some of a random hospital's trays.
pub fn random_policy(edit rng: random.Rng) -> Policy {
  Policy {
    max_grams: u32(50 * rng.below(70)),
    clean: cents(25 * rng.below(4)),
    open: cents(100 * rng.below(5)),
    wrap: cents(60 * rng.below(6)),
    upkeep: cents(2000 * rng.below(6)),
  }
}

fn cents(count: Int) -> Price { Price.units(count) }

// A hospital in the shape of a real one: a few instruments are common, trays come in near copies,
// and a procedure uses part of up to three trays. Some have quantities that need more than a byte,
// or yearly counts so large that floats round their costs.
pub fn lifelike_hospital(
  edit rng: random.Rng,
  tray_count: Size,
  procedure_count: Size,
) -> Hospital {
  instrument_count = 10 + rng.below(10 * tray_count)
  (is_bulky, is_busy) = (rng.chance(0.2), rng.chance(0.2))
  most_lines = if rng.chance(0.2) { 40 } else { 10 }

  var trays = List<Tray>()
  for id in 0..tray_count {
    var lines = List<Line>()
    if trays.last() is some(last) and rng.chance(0.4) {
      lines = last.contents.lines.filter(_ => rng.chance(0.9))
    }

    for _ in 0..=rng.below(if lines.is_empty() { most_lines } else { 2 }) {
      instrument = u32(rng.below(if rng.chance(0.3) { 10 } else { instrument_count }))
      most = if is_bulky and rng.chance(0.3) { 400 } else { 5 }
      lines.push(Line { instrument, quantity: u16(1 + rng.below(most)) })
    }

    trays.push(Tray { name: "T{id}", contents: Kit.of(lines) else panic("a tray is too large") })
  }

  var procedures = List<Procedure>()
  for id in 0..procedure_count {
    var lines: List<Line> = [Line { instrument: u32(rng.below(instrument_count)), quantity: 1 }]
    for _ in 0..=rng.below(3) {
      for line in trays[rng.below(tray_count)].contents.lines {
        if rng.chance(0.7) {
          lines.push(Line { ..line, quantity: u16(1 + rng.below(line.quantity)) })
        }
      }
    }

    per_year = u32(if is_busy { rng.below(1 << 32) } else { rng.below(7).pow(3) })
    procedures.push(procedure_of(id, per_year, lines))
  }

  instruments =
    List.filled_by(instrument_count, id => Instrument { name: "I{id}", grams: u32(rng.below(40)) })
  Hospital { instruments, trays, procedures }
}

pub fn small_lifelike_hospital(edit rng: random.Rng) -> Hospital {
  lifelike_hospital(edit rng, 1 + rng.below(14), rng.below(40))
}

pub fn tiny_or_lifelike_hospital(edit rng: random.Rng) -> Hospital {
  if rng.chance(0.5) { random_hospital(edit rng) } else { small_lifelike_hospital(edit rng) }
}

// A card has up to four trays in any order. Most have something that's needed, and some don't.
pub fn with_random_cards(edit rng: random.Rng, hospital: Hospital) -> Hospital {
  cards = hospital.procedures.map(procedure => {
    var card = List.filled_by(hospital.trays.size, id => TrayId(id)).filter(tray => {
      contents = hospital.trays[tray].contents
      rng.chance(0.2)
        or procedure.needs.lines.any(line => contents.quantity_of(line.instrument) > 0)
    })

    rng.shuffle(edit card)
    card.truncate(rng.below(5))
    card
  })

  Hospital { ..hospital, cards }
}

// Locks some trays, and some procedures if there are cards. A few rows come twice.
pub fn with_random_locks(edit rng: random.Rng, hospital: Hospital) -> Hospital {
  var rows = List.filled_by(hospital.trays.size, id => Lock.tray(id))
  if hospital.cards is not none {
    rows += List.filled_by(hospital.procedures.size, id => Lock.procedure(id))
  }

  share = 0.2 * rng.float()
  var locked = (rows + rows).filter(_ => rng.chance(share))
  rng.shuffle(edit locked)
  Hospital { ..hospital, locked }
}

// With or without cards and locks.
pub fn any_hospital(edit rng: random.Rng) -> Hospital {
  var hospital = tiny_or_lifelike_hospital(edit rng)
  if rng.chance(0.6) { hospital = with_random_cards(edit rng, hospital) }
  if rng.chance(0.3) { with_random_locks(edit rng, hospital) } else { hospital }
}

// The trays are copies of two kinds, some with more of one instrument, and each procedure needs one
// kind. Its card has any tray or two.
pub fn hospital_with_twins(edit rng: random.Rng) -> Hospital {
  kinds = List.filled_by(2, _ => List.filled_by(3, _ => 1 + rng.below(6)))
  trays = List.filled_by(2 + rng.below(6), _ => kinds[rng.below(2)] + [rng.below(2)])
  procedures =
    List.filled_by(1 + rng.below(5), _ => { (u32(rng.below(6).pow(3)), copy kinds[rng.below(2)]) })

  var hospital = hospital_of(trays, procedures)
  if rng.chance(0.8) {
    hospital.cards = procedures.map(_ => {
      Set.of(List.filled_by(1 + rng.below(2), _ => TrayId(rng.below(trays.size)))).keys()
    })
  }

  if rng.chance(0.3) { with_random_locks(edit rng, hospital) } else { hospital }
}

// Each procedure needs nearly all of some trays, so there's little to spare and trays share it.
pub fn tight_hospital(edit rng: random.Rng) -> Hospital {
  trays = List.filled_by(2 + rng.below(2), _ => List.filled_by(3, _ => 1 + rng.below(7)))
  procedures = List.filled_by(1 + rng.below(2), _ => {
    used = trays.filter(_ => rng.chance(0.8))
    needs = List.filled_by(3, id => max(1, used.sum(tray => tray[id]) - rng.below(2)))
    (u32(rng.below(10).pow(3)), needs)
  })

  hospital_of(trays, procedures)
}

pub fn fresh_wants(draft: Draft) -> List<Wants> {
  var wants = List.filled(draft.shelf.trays.size, Wants.new())
  for tray, edit own in wants { own.refresh(draft, tray) }
  wants
}
