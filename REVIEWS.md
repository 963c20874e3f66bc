# Reviews

## 2027-01-09, after `same_as` (at 57704c4)
One small bug was found. No plan left an instrument out, passed the weight limit as README.md
defines it, miscounted or changed what was locked, and nothing crashed.

### What was tried
- About 36,000 random small hospitals with makes, cards, locks, zero prices and tight limits. Each
  plan went through test/audit.py. Each was also compared with every choice of trays, every estimate
  of today, every trim of one piece, every retirement and the plain mergers of each pair. None was
  cheaper.
- Groups of 2,000 trays: audited with makes, cards and locks, and the same bytes from either reader
  and on one core. Timed with extreme prices, copies of trays, empty cards, no cases and up to 200
  makes of an instrument. A plan for 500 trays, fed back in as today, changes nothing.
- Odd files: byte-order marks, quotes, accents, unseen spaces, other separators, encodings and line
  ends, chains and loops of `same_as`, files that are empty, cut short, doubled or linked, and odd
  options.

### Bug: the tray in use is retired, and every card is changed to its unused twin
| File | Rows, after the usual headings |
|-|-|
| instruments.csv | `Clamp,40` |
| trays.csv | `Major,Clamp,6` and then `Old major,Clamp,6` |
| procedures.csv | `Hip,200` |
| needs.csv | `Hip,Clamp,6` |
| cards.csv | `Hip,Major` |

**Right answer:** retire Old major, which is on no card, and change no card. That saves 300.00, and
is what's printed if the two rows of trays.csv are swapped. No written rule settles a tie, but
changing a card here saves nothing, and surgeons have to agree to each change.

**What it did:** it retired Major, kept Old major, and told Hip to `remove Major` and `add Old
major`, for the same 300.00. It does so too if the twins differ only in make. With 20 such pairs and
8,000 procedures, it changed all 8,000 cards, where none needed changing.

Many twins are slow, too. Without cards, 2,000 identical trays and 2,000 procedures that between
them need every piece took 37 s, and 8,000 of each was stopped after 70 s. With 20 kinds of 100
copies and 8,000 procedures it took 1.6 s, so few users would meet this.

### For the owner to decide
These follow README.md and NOTES.md, or fall outside them, but could hurt a user. All are at the
default prices and limit.

1. **A lock file with a capital letter is ignored.** Where file names are case-sensitive,
   `Locked.csv` locks nothing: the tray that it names is trimmed, with exit code 0 and no warning.
   `Cards.csv` is passed over likewise. Should a near miss stop the run?
2. **A ditto mark as a tray's name hides an overweight tray.** A spreadsheet saves one as `""""`.
   With `Major,Saw,8` and then `"""",Drill,8`, at 1,000 g each and all needed, the 16 kg tray passes
   as two of 8 kg, one of them named `"`. A zero-width space also makes a second tray, whose name
   looks just like the first's. Trays stay undeclared, as you decided, but should such names be
   refused?
3. **A heavier make that's only in needs.csv adds no weight.** Kelly is 40 g, and Pean, its other
   make, 45 g. Major has 240 Kellys, and Hip asks for 240 Peans. The plan lists Major at 9,600 g,
   but packed with the Peans that Hip is given today, it weighs 10,800 g.
4. **One heavier piece elsewhere can stop the whole plan.** Add a tray with a single Pean to that
   hospital, and Major is refused as 10,800 g, though it weighs 9,600 g. A locked tray is refused in
   the same way. This and 3 are the two sides of the open question in NOTES.md.
5. **A plan can be refused though one trim would mend the tray at a saving.** Major has a Drill
   (6,000 g), a Saw (3,000 g), a Hook (1,000 g) and 22 Pins (1 g). Hip and Knee, at 100 cases each,
   open it and need the Drill, the Saw and 20 Pins, and Hip needs the Hook too. The run exits with 1
   and says to split the tray. Taking off the Hook and 2 Pins gives 9,020 g, and lowers the cost
   from 4,000.00 to 3,950.00. README.md admits such misses. Three turned up in about 400 tries with
   a few heavy instruments.
6. **A misspelled `same_as` heading is ignored.** Under `same as` or `Same-As`, the makes are
   planned as different instruments, as before the ticket, with no warning.
7. **Rows that are lost or doubled in an export can't be seen.** If needs.csv is cut short after a
   procedure's first row, the rest of what it needs is trimmed off its tray. If the rows of
   trays.csv come twice, a tray of 4 clamps is taken to have 8, and is told to pack 6.
