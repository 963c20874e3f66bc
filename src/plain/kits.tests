// The plain subtraction of kits, which the vector code is compared with.
import ../kit { Kit, Line }

// Returns what's still missing from a kit once the other has supplied all that it can.
pub fn subtract(kit: Kit, other: Kit) -> Kit {
  var lines = List<Line>(), at: Size = 0
  lines.reserve(kit.lines.size)
  for line in kit.lines {
    while at < other.lines.size and other.lines[at].instrument < line.instrument { at += 1 }
    is_shared = at < other.lines.size and other.lines[at].instrument == line.instrument
    supplied = if is_shared { other.lines[at].quantity } else { 0 }
    if line.quantity > supplied {
      lines.push(Line { ..line, quantity: line.quantity - supplied })
    }
  }

  Kit.of(lines) else panic("it has no more pieces than before")
}
