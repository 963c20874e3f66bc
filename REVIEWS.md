# Reviews

## 2027-01-09, after `same_as` (at 57704c4)
One small bug was found. No plan left an instrument out, passed the weight limit as README.md
defines it, miscounted or changed what was locked, and nothing crashed.

### What was tried
- About 36,000 random small hospitals with makes, cards, locks, zero prices and tight limits. Each
  plan went through test/audit.py. Each was also compared with every choice of trays, every estimate
  of today, every trim of one piece, every retirement and the plain mergers of each pair. None was
  cheaper.
- Groups of 2,000 trays: audited with makes, cards and locks, and the same bytes from either reader
  and on one core. Timed with extreme prices, copies of trays, empty cards, no cases and up to 200
  makes of an instrument. A plan for 500 trays, fed back in as today, changes nothing.
- Odd files: byte-order marks, quotes, accents, unseen spaces, other separators, encodings and line
  ends, chains and loops of `same_as`, files that are empty, cut short, doubled or linked, and odd
  options.

### Bug: the tray in use is retired, and every card is changed to its unused twin
| File | Rows, after the usual headings |
|-|-|
| instruments.csv | `Clamp,40` |
| trays.csv | `Major,Clamp,6` and then `Old major,Clamp,6` |
| procedures.csv | `Hip,200` |
| needs.csv | `Hip,Clamp,6` |
| cards.csv | `Hip,Major` |

**Right answer:** retire Old major, which is on no card, and change no card. That saves 300.00, and
is what's printed if the two rows of trays.csv are swapped. No written rule settles a tie, but
changing a card here saves nothing, and surgeons have to agree to each change.

**What it did:** it retired Major, kept Old major, and told Hip to `remove Major` and `add Old
major`, for the same 300.00. It does so too if the twins differ only in make. With 20 such pairs and
8,000 procedures, it changed all 8,000 cards, where none needed changing.

Many twins are slow, too. Without cards, 2,000 identical trays and 2,000 procedures that between
them need every piece took 37 s, and 8,000 of each was stopped after 70 s. With 20 kinds of 100
copies and 8,000 procedures it took 1.6 s, so few users would meet this.

### For the owner to decide
These follow README.md and NOTES.md, or fall outside them, but could hurt a user. All are at the
default prices and limit.

1. **A lock file with a capital letter is ignored.** Where file names are case-sensitive,
   `Locked.csv` locks nothing: the tray that it names is trimmed, with exit code 0 and no warning.
   `Cards.csv` is passed over likewise. Should a near miss stop the run?
2. **A ditto mark as a tray's name hides an overweight tray.** A spreadsheet saves one as `""""`.
   With `Major,Saw,8` and then `"""",Drill,8`, at 1,000 g each and all needed, the 16 kg tray passes
   as two of 8 kg, one of them named `"`. A zero-width space also makes a second tray, whose name
   looks just like the first's. Trays stay undeclared, as you decided, but should such names be
   refused?
3. **A heavier make that's only in needs.csv adds no weight.** Kelly is 40 g, and Pean, its other
   make, 45 g. Major has 240 Kellys, and Hip asks for 240 Peans. The plan lists Major at 9,600 g,
   but packed with the Peans that Hip is given today, it weighs 10,800 g.
4. **One heavier piece elsewhere can stop the whole plan.** Add a tray with a single Pean to that
   hospital, and Major is refused as 10,800 g, though it weighs 9,600 g. A locked tray is refused in
   the same way. This and 3 are the two sides of the open question in NOTES.md.
5. **A plan can be refused though one trim would mend the tray at a saving.** Major has a Drill
   (6,000 g), a Saw (3,000 g), a Hook (1,000 g) and 22 Pins (1 g). Hip and Knee, at 100 cases each,
   open it and need the Drill, the Saw and 20 Pins, and Hip needs the Hook too. The run exits with 1
   and says to split the tray. Taking off the Hook and 2 Pins gives 9,020 g, and lowers the cost
   from 4,000.00 to 3,950.00. README.md admits such misses. Three turned up in about 400 tries with
   a few heavy instruments.
6. **A misspelled `same_as` heading is ignored.** Under `same as` or `Same-As`, the makes are
   planned as different instruments, as before the ticket, with no warning.
7. **Rows that are lost or doubled in an export can't be seen.** If needs.csv is cut short after a
   procedure's first row, the rest of what it needs is trimmed off its tray. If the rows of
   trays.csv come twice, a tray of 4 clamps is taken to have 8, and is told to pack 6.

## 2027-01-09, a second look (at 3d261ee)
Two bugs were found, both to do with rare procedures. The code is as it was for the review above,
whose findings aren't repeated. No audited plan left an instrument out, passed the weight limit or
miscounted, and nothing crashed.

### What was tried
- Hospitals in which many trays are seldom or never used, up to 8,000 trays, looking at what each
  merged tray is called and what it holds.
- 5,000 small hospitals, each planned again with 20 more procedures that have 0 cases a year, and
  again with 8 trays that nobody needs, to see if the plan got dearer.
- Seven other shapes of hospital, with shuffled rows, with and without cards: up to 15 large trays
  or 40 tiny ones on a card, 20 trays for 30,000 procedures, 10,000 trays for 50, and so on. Each
  took about 2 s or less, and 13 of the 14 plans were put through test/audit.py. So were the largest
  counts and weights allowed, at all 81 mixes of the prices 0, 0.01 and 1,000,000.
- Each of the six files replaced during a run, 1,140 runs in all: by a rename, by moving it aside
  and back, and by writing over it. A rename never changed the plan. For the others, see 3 below.
- Names such as `#3 handle`, `None.` and `no tray`, files with only headings, and odd paths to the
  folder, including a link.

Prices and the limit are the defaults, except where they're given.

### Bug 1: a busy tray is renamed after an unrelated tray that's been done away with
| File | Rows, after the usual headings |
|-|-|
| instruments.csv | `Clamp,60` and `Hook,10` |
| trays.csv | `Chest,Clamp,20` and `Eye,Hook,10` |
| procedures.csv | `Thoracotomy,1` and `Cataract,900` |
| needs.csv | `Thoracotomy,Clamp,20` and `Cataract,Hook,10` |
| cards.csv | `Thoracotomy,Chest` and `Cataract,Eye` |

**Right answer:** retire Chest, wrap its clamps, and leave Eye and Cataract's card alone. That saves
266.00. Nothing of Chest is left, so nothing has been merged.

**What it did:** for the same 266.00, it listed `Chest`, `merged with Eye`, with Eye's 10 hooks and
no clamp. It told Cataract to `remove Eye` and `add Chest`, and RETIRED TRAYS said `None.` So a card
is changed for no saving, and someone who fetches the Chest tray in an emergency gets eye
instruments. It does the same with 0 or 5 thoracotomies a year, and gives the same name without
cards.

This follows the letter of NOTES.md, where a merged tray keeps the larger one's name "unless nobody
opens that one", but no owner would want it. It's common, too. In 100 made-up hospitals, each with
100 unrelated trays and a median of 7 cases a year for a procedure, 73 plans had a tray that held
none of the instruments that its name stands for today. In all, 669 trays were listed as `merged
with` though none of their instruments was kept. test/group.py's hospital didn't show the renaming.

Whoever mends that rule should also say when "larger" is measured. If Major has 10 Clamps and 90
Pins, Extras has 12 Hooks, and one procedure with 500 cases opens both for the Clamps and Hooks, the
merged tray is called Extras, though Major is much the larger today.

### Bug 2: procedures with 0 cases a year can make the plan dearer
| File | Rows, after the usual headings |
|-|-|
| instruments.csv | `Clamp,40` and `Hook,40` |
| trays.csv | `Major,Clamp,4`, `Minor,Clamp,4` and `Hooks,Hook,5` |
| procedures.csv | `Z0,0` to `Z15,0`, and then `Hip,500` and `Knee,10` |
| needs.csv | `Hip,Clamp,2`, `Hip,Hook,2`, `Knee,Clamp,10`, `Knee,Hook,2`, and Hip's two for each Z |
| cards.csv | `Hip,Minor`, `Knee,Major`, `Knee,Hooks`, and a blank tray for each Z |

**Right answer:** a revised yearly cost of 4,580.00, which is what's printed with no Z, or with 15.
NOTES.md says that such a procedure "adds no cost", and these open no tray today.

**What it did:** it printed 5,300.00, so 720.00 of the saving was lost. This is a small bug. The
plan is still safe and its sums are right, and README.md doesn't promise the cheapest. It happened
in 4 of the 5,000 small hospitals, and adding 40,000 such procedures to the large group lost
nothing.

### For the owner to decide
1. **A standby tray is broken up unless it's locked.** In bug 1 with 0 thoracotomies a year, the
   chest set becomes 20 separate packs to save 300.00, and would still do so once that bug is
   mended. Nothing is charged for opening many packs in a hurry. Should the plan point out each
   procedure that goes from a tray to none?
2. **Two like trays aren't given a job each, which can miss most of the saving.** Major and Spare
   each have 40 Clamps and 40 Hooks. Hip needs the Clamps and Knee the Hooks, at 500 cases each.
   Without cards, or with both on one tray, the plan retires a tray and saves 300.00. Trimming one
   tray for each saves 20,000.00, and is found if their cards name different trays.
3. **A file that's being saved can be read as it is at that moment.** While locked.csv was moved
   aside or written over, 6 of 120 runs printed a different plan, with exit code 0. So did 2 of 60
   while trays.csv was written over in a folder without cards. All the other runs gave the right
   plan or stopped with 2. The first matters most, since a tray whose row is missed isn't locked.
4. **The estimate of today can overstate the saving.** With 1,000 trays drawn from just 100
   instruments, it came to 14.57 million, though the real cards cost 14.21 million with nothing
   wrapped. The saving was given as 4.07 million, against 3.74 million with the cards. With fewer
   trays or more kinds of instrument, it was no dearer than the cards.
5. **With `--upkeep 0`, trays that nobody needs stay in the plan, and can crowd out mergers.**
   Retiring them saves nothing, so they get packing lists. Adding 8 of them made 248 of the 5,000
   small plans dearer, one by 200.00 of a saving of 1,300.00, where adding 7 made no difference.
