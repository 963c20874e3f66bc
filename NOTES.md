# Notes

## Open questions about the spec
- **What if one of today's trays is over the weight limit, and making it lighter costs more?** "No
  tray exceeds the limit" and "only changes that lower the cost" can't both hold then. The command
  breaks neither: it names the trays, prints no plan and exits with 1.
- **Which trays does a procedure open today?** The spec's inputs don't say. Savings are measured
  against the cheapest set found of today's trays that supplies all that those trays can, with only
  the rest wrapped separately.
- **May an emergency instrument be wrapped separately?** Here it may. It's required on top of the
  routine number, is priced as opened and cleaned at every case, and never counts as surplus.
- **What makes up the yearly cost?** The spec gives no prices. Here it's cleaning, opening trays,
  wrapping and the upkeep of each kind of tray, and each price is an option.

## Rules that must always hold
1. Every procedure gets at least the required number of every instrument, emergency ones included.
2. No tray in the plan is over the weight limit.
3. Every surplus count is what I'd get by laying the instruments out and counting them.
4. A change is accepted only if it lowers the total yearly cost.
5. A revised tray holds only instruments from the trays that it was made from, and no more of each
   than they held.
6. A mistake in my files stops the run. No row is guessed at or left out.

## Other rules
- Names match whatever their case and the spaces around them, and are printed as first written. A
  name with a control character is refused.
- Rows for the same instrument on one tray, or for one procedure, are added up. An instrument or a
  procedure that's declared twice is refused, and so is one that's used and never declared.
- A quantity may be 0. A tray with only such rows doesn't exist.
- A procedure that requires nothing is refused, since its list has probably been left out.
- A procedure with 0 cases a year is still supplied. It adds no cost, so what only it needs is
  usually wrapped.
- A procedure opens at most one of each kind of tray. Whatever its trays lack is wrapped, one
  instrument to a pack.
- A piece that costs the same on its tray as wrapped stays on the tray.
- A merged tray keeps the name of the larger of its two, unless nobody opens that one.
- The count of accepted changes counts each one, and a tray can be trimmed more than once.
- Nothing is charged for making the changes, or for how many copies of a tray the hospital needs.
