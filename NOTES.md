# Notes

## Open questions about the spec
- **What if one of today's trays is over the weight limit, and making it lighter costs more?** "No
  tray exceeds the limit" and "only changes that lower the cost" can't both hold then. The command
  breaks neither: it names the trays, prints no plan and exits with 1.
- **Which trays does a procedure open today?** The spec's inputs don't say. Savings are measured
  against the cheapest set found of today's trays that supplies all that those trays can, with only
  the rest wrapped separately.
- **May an emergency instrument be wrapped separately?** Here it may. It's required on top of the
  routine number, is priced as opened and cleaned at every case, and never counts as surplus.
- **What makes up the yearly cost?** The spec gives no prices. Here it's cleaning, opening trays,
  wrapping and the upkeep of each kind of tray, and each price is an option.

## Rules that must always hold
1. Every procedure gets at least the required number of every instrument, emergency ones included.
2. No tray in the plan is over the weight limit.
3. Every surplus count is what I'd get by laying the instruments out and counting them.
4. A change is accepted only if it lowers the total yearly cost.
5. A revised tray holds only instruments from the trays that it was made from.
6. A mistake in my files stops the run. No row is guessed at or left out.
