// What the supply coordinator provides.
import ./kit { Kit }

pub type Grams = u32

// Positions in the hospital's lists.
pub type TrayId = Size
pub type ProcedureId = Size

pub data Instrument { name: Text, grams: Grams }
pub data Tray { name: Text, contents: Kit }

pub data Procedure {
  name: Text,
  per_year: u32,
  needs: Kit,
  // The part of `needs` that's marked for emergencies. It's only shown, so that no choice can treat
  // those instruments as less required than the others.
  emergency: Kit,
}

pub data Hospital { instruments: List<Instrument>, trays: List<Tray>, procedures: List<Procedure> }

pub spec fn Hospital.contents(self) -> [Kit] { @trays.map(tray => tray.contents) }

pub spec fn Hospital.grams_in(self, kit: Kit) -> Int {
  kit.lines.sum(line => line.quantity * (@instruments.get(line.instrument)?.grams else 0))
}

pub fn Hospital.weight(self, kit: Kit) -> Int {
  claim result == @grams_in(kit)

  kit.lines.sum(line => Int(line.quantity) * @instruments[line.instrument].grams)
}
