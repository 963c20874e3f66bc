# Notes

## Open questions about the spec
- **What if one of today's trays is over the weight limit, and making it lighter costs more?** "No
  tray exceeds the limit" and "only changes that lower the cost" can't both hold then. The command
  breaks neither: it names the trays, prints no plan and exits with 1. So one such tray holds up the
  whole plan, even if mending it costs nothing, as with a tray that nobody opens and `--upkeep 0`.
  The alternative is to let the weight limit win, and show what the mending costs.
- **Which trays does a procedure open today?** The spec's inputs don't say. Savings are measured
  against the cheapest set found of today's trays that supplies all that those trays can, with only
  the rest wrapped separately. That overstates them if staff already wrap an odd instrument rather
  than open a large tray for it. The alternative is a fifth file that says what's opened today.
- **Should trays be declared, as instruments and procedures are?** They aren't, so a misspelled name
  in trays.csv makes a second tray, with no warning. A 16 kg tray can then pass as two of 8 kg.
- **May a cell have a line break?** Here it may, in a column that isn't read, as CSV allows. So in a
  file that's typed by hand, two stray quotes (such as ditto marks) turn the rows between them into
  one note, and what those rows require is left out with no warning. Refusing such cells would stop
  that, but would refuse a spreadsheet's notes of several lines too.
- **Should a procedure with 0 cases a year get a better choice of trays?** No change to it lowers
  the cost, so it may be left opening a tray that no longer has anything that it needs.
- **May an emergency instrument be wrapped separately?** Here it may. It's required on top of the
  routine number, is priced as opened and cleaned at every case, and never counts as surplus.
- **What makes up the yearly cost?** The spec gives no prices. Here it's cleaning, opening trays,
  wrapping and the upkeep of each kind of tray, and each price is an option.

## Rules that must always hold
1. Every procedure gets at least the required number of every instrument, emergency ones included.
2. No tray in the plan is over the weight limit.
3. Every surplus count is what I'd get by laying the instruments out and counting them.
4. A change is accepted only if it lowers the total yearly cost.
5. A revised tray holds only instruments from the trays that it was made from, and no more of each
   than they held.
6. A mistake in my files stops the run. No row is guessed at or left out.

## Other rules
- Names match whatever their case and the spaces around them, and are printed as first written. A
  name with a control character is refused.
- Headings match in the same way. A column that's read can't come twice. One that's misspelled is
  missing, so under "Emergency?" the rows are still required, but aren't marked.
- The four files have to be UTF-8, and none may be a link to somewhere outside the folder.
- Rows for the same instrument on one tray, or for one procedure, are added up. An instrument or a
  procedure that's declared twice is refused, and so is one that's used and never declared.
- A quantity may be 0. A tray with only such rows doesn't exist.
- A procedure that requires nothing is refused, since its list has probably been left out.
- A procedure with 0 cases a year is still supplied. It adds no cost, so what only it needs is
  usually wrapped.
- A procedure opens at most one of each kind of tray. Whatever its trays lack is wrapped, one
  instrument to a pack.
- A piece that costs the same on its tray as wrapped stays on the tray.
- The order of the rows can change the plan a little, since trays are tried in that order.
- A merged tray keeps the name of the larger of its two, unless nobody opens that one.
- The count of accepted changes counts each one, and a tray can be trimmed more than once.
- Nothing is charged for making the changes, or for how many copies of a tray the hospital needs.
