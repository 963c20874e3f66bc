# trays

Every instrument on an opened surgical tray is cleaned again, used or not. This command compares
every tray with every procedure's needs, and proposes trims and mergers that lower the yearly cost
without leaving anything out. It prints the work saved, revised packing lists, the instruments that
are better wrapped separately, and what each procedure should open.

    stet build -o tmp/trays
    tmp/trays demo
    tmp/trays demo --max-grams 3000 --wrap 3.50

The first run's plan begins:

                                    Today    Revised      Saved
    Kinds of tray                       6          3          3
    Trays opened a year             1,306        912        394
    Instruments cleaned a year     47,308     24,036     23,272
      surplus                      26,060      2,788     23,272
      wrapped separately                0         36        -36
    Yearly cost                 33,290.00  18,462.00  14,828.00

Here "Today" is an estimate, since demo/ has no cards to say which trays a procedure opens now. It's
the cheapest set found of today's trays that supplies all that they can. With cards, it's a plain
tally of them.

A merged tray is named after the one of its trays that holds most of its list today, and one that
adds nothing to it is retired. A tray isn't retired in favor of an unlocked twin that fewer of the
cases open today. An unlocked procedure with 0 cases a year gets a list, but changes no tray and no
yearly figure, so lock any tray that has to stand by for one.

## A pilot in one specialty
Give every procedure's card in cards.csv, and lock the other specialties' procedures in locked.csv.
demo/pilot/ has both files for a pilot in abdominal surgery, which locks the rest:

    kind,name
    procedure,Hernia repair
    procedure,Lumpectomy
    procedure,Lipoma excision

Put them with the other four files:

    mkdir -p tmp/pilot
    cp demo/*.csv demo/pilot/*.csv tmp/pilot
    tmp/trays tmp/pilot

Those three keep their cards, and their two trays stay as they are. The pilot saves 9,458.00 a year.
SAVINGS now ends with

    Today is from the cards. Locked trays: 2. Locked procedures: 3.

and the plan ends with what to alter on each card, as for this one:

    Open cholecystectomy
      remove     Abdominal retractors
      remove     Gallbladder extras
      wrapped    2 x Right-angle clamp (was 0)
      wrapped    1 x Randall stone forceps (was 0)

A tray that the pilot shares with a locked procedure is locked too. One that's on no card isn't, and
may be merged or retired, so lock a vendor's set or a standby tray with a row such as
`tray,Vendor knee`.

## Input
The folder has the first four of these CSV files, as demo/ does, and may have either or both of the
last two. Other columns are ignored. A file whose name differs from cards.csv or locked.csv only in
capitals stops the run, even if the right one is there too.

| File | Columns |
|-|-|
| instruments.csv | `instrument`, `grams`, and optionally `same_as` |
| trays.csv | `tray`, `instrument`, `quantity` |
| procedures.csv | `procedure`, `per_year` |
| needs.csv | `procedure`, `instrument`, `quantity`, and optionally `emergency` (yes, no or blank) |
| cards.csv | `procedure`, `tray` |
| locked.csv | `kind` (tray or procedure), `name` |

If your catalog lists an instrument once for each maker, give each other make a `same_as`:

    instrument,grams,same_as
    Kelly clamp,40,
    Pean clamp,40,Kelly clamp

Wherever trays.csv or needs.csv has the Pean clamp, it then counts as a Kelly clamp, so a tray with
3 of each is listed with 6 Kelly clamps. Emergency marks are kept. The plan uses the named row's
spelling and its place in the order. Several makes may name one instrument, whose row may come
before or after theirs, and a row with a blank `same_as` is an instrument in its own right. It's a
mistake to name one that isn't in the file, or that has a `same_as` too, even if nothing uses the
row.

Makes may differ in weight. A packing list doesn't say which to pack, so the instrument is weighed
as the heaviest of its own row and its makes that are on any tray today. If the Pean clamp were
45 g, those 6 would count as 270 g, as would 6 Kelly clamps on another tray. A tray may thus weigh
less on a scale than in the plan.

cards.csv has a row for each tray that a procedure opens today, useful or not, and what those trays
lack is wrapped. Every procedure has to be there. One that opens no tray has a single row, with the
tray blank. With cards, the plan ends with ON NO CARD TODAY, which names the trays that no card has,
and CARD CHANGES. A card only changes if its trays' names or its separate packs do, so see PACKING
LISTS for what each tray will hold.

A locked tray is never trimmed, retired or merged. It stays, and costs its upkeep, even if nobody
opens it, and unlocked procedures may start or stop opening it. A locked procedure opens exactly the
trays on its card, which are all locked too, so it can't be locked without cards.csv. Both are
marked `locked` in the plan. Repeated rows are harmless.

A note can't have several lines. A line break in any cell stops the run, since two stray quotes,
such as ditto marks, look just the same and would hide the rows between them.

Write out the tray's name on every row of trays.csv, and check its spelling. A name with no letter
or digit in any alphabet, such as a ditto mark, is a mistake. But trays aren't declared, so the word
"ditto", like a misspelling, still makes a second tray, whose weight is checked separately: a 16 kg
tray could pass as two of 8 kg. With cards, that second tray shows up under ON NO CARD TODAY.

Numbers are whole. A tray or a procedure can have up to 65,535 instruments. The yearly cost is the
sum of the four prices below, which are in any one currency. Their defaults are only placeholders.

| Option | Default | Meaning |
|-|-|-|
| `--clean` | 0.50 | Cleaning one instrument, whether it was on a tray or wrapped |
| `--open` | 6.00 | Each opened tray, besides its instruments |
| `--wrap` | 2.00 | Each separately wrapped instrument, besides its cleaning |
| `--upkeep` | 300.00 | Keeping one kind of tray for a year |
| `--max-grams` | 10000 | The most that a tray's instruments may weigh. Subtract the container
yourself |

The exit code is 0 for a plan, 1 if a tray is overweight and it's locked or no way was found to mend
it at a saving, 2 for a mistake in the files or options, and 3 if the plan couldn't be written. A
closed pipe, as with `| head`, gives 141.

## How it works
src/grid.stet compares one quantity vector with all trays, or with all procedures, up to 64 at a
time by SIMD. With that, src/search.stet proposes new choices of trays, trims, mergers and
retirements until src/draft.stet accepts no more. Every pair of trays is scored, and each tray's 8
best mergers are packed and compared with every procedure. This is a local search, so a cheaper plan
may exist. If it leaves some trays overweight, it's run once more, with those lightened first. The
search passes over what src/locks.stet marks as locked, so a tray's 8 best mergers are all with
unlocked trays. Before any of this, src/makes.stet adds each instrument's makes together.

Once the lists are final, src/naming.stet decides which of today's trays each is made from and named
after. The unlocked procedures with 0 cases a year take no part until then, when src/dormant.stet gives
each the cheapest choice that it finds for a single case. Neither step is counted as a change.
src/tally.stet then counts the answer again, with none of the search's code.

After the first round, the search skips whatever no change could have affected. It still takes
exactly the steps of the plain search in src/plain/, which only the tests use, so change both
together. Likewise src/bulk/ reads the first four files on all cores, and leaves the other two, and
any mistake or very long line, to the plain reader in src/input/.

These are the times on four cores, for the made-up hospital group that test/group.py writes. They
grow faster than its size does.

| Trays | Procedures | Default prices | `--wrap 8 --max-grams 4000` |
|-|-|-|-|
| 2,000 | 8,000 | 0.2 s, 40 MB | 0.2 s, 45 MB |
| 8,000 | 32,000 | 1.8 s, 155 MB | 4.1 s, 160 MB |

With cards, the larger takes about as long, or up to three times as long if many cards fit their
procedures badly. A pilot in one of its specialties takes 0.2 s.

It's far slower if opening a tray or cleaning costs little, since many more sets of trays come
close. The two groups take 5 s and 90 s with `--open 0`, 1 s and 15 s with `--clean 0`, and 11 s and
135 s with both. The larger takes 47 s with `--open 1`.

## What's proved, and what isn't
The proofs compare the code with src/model.stet, which lays the instruments out and counts them.
Three limits apply to all of them:
- They start at the rows that were read and end at the plan before it's printed. Reading the files
  and options, and printing, are only tested, except where the quick reader is named below.
- They cover runs that finish. That the program never crashes, and always ends, is only tested.
- They don't say that the plan is the cheapest, or that an estimate of today is. Without cards, the
  saving is exact only against that estimate.

**Proved:**
- A tray or a procedure has the sum of its rows for each instrument. A procedure's emergency rows
  are required on top of its routine ones.
- The makes of an instrument are added together on each tray, in each procedure's needs and in its
  emergency counts. With no `same_as`, this alters nothing. Every count below is such a sum.
- An instrument is weighed as the heaviest of its own row and its makes that are on a tray today.
  Every weight below is reckoned that way, so a scale may show less. It could show more if staff
  pack a heavier make that's on no tray today.
- Today and in the plan, every procedure receives at least the required number of every instrument.
  It opens no tray twice, and none that's gone. Only what its trays lack is wrapped, so one make is
  never wrapped while another lies unused on them.
- A procedure's surplus is what's left over of each instrument, added up. The yearly totals add up
  every case, and the yearly cost is those totals at the four prices.
- Choosing trays at the end for the procedures with 0 cases a year alters no tray, no other
  procedure's choice and no yearly cost. That they don't sway the search is only tested.
- No tray that's listed as "merged with" holds more of the merged tray's list today than the one
  that it's named after, and each has a piece of the list that those before it lack. Naming the
  trays alters no yearly cost.
- The "Today" figures use your trays as they are. With cards, they have each procedure open just the
  trays on its card.
- What's locked is exactly what locked.csv names, plus the trays on a locked procedure's card. In
  the plan, a locked tray holds what it does today and is part of no merger, and a locked procedure
  opens exactly the trays on its card.
- A card change removes and adds exactly the trays that differ between today's list and the plan's.
  It gives the old and new number of packs for exactly the instruments whose number differs. Which
  procedures are listed under CARD CHANGES is only tested.
- Each accepted change lowers the yearly cost, by exactly the saving that's recorded for it. A
  change that the search proposes is accepted if it lowers the cost and passes the first check in
  the next list. Otherwise it alters nothing.
- If no tray is overweight today, there's a plan, and a refusal names only trays that are. That an
  overweight tray gets mended is only tested, and a way to mend it can be missed.
- The SIMD comparison of trays with needs gives the same counts as a plain tally, for up to 65,535
  pieces, and its copy of the trays is never out of date. The SIMD sums that price a change are
  exact too.
- The quick reader's SIMD code finds exactly the commas and line feeds. Each row that the reader
  keeps is added to exactly one tray or procedure.

**Checked on every run,** before anything is printed:
- A proposed change is refused if it packs a tray over the weight limit, packs more of an instrument
  than the trays that it's made from hold today, names a tray twice, changes a locked tray or
  changes what a locked procedure opens. From that it's proved that what's locked stays, and that no
  revised tray holds more of anything than the trays that it's made from.
- When the trays are named, none of today's is used twice. From that it's proved that each either
  goes into one revised tray or is retired.
- No tray in the plan is over the weight limit. It's proved that the weight is added up correctly,
  and that no plan gets past this check.
- No tray comes twice in a procedure's list for today, or in the final list of a procedure with 0
  cases a year.
- A tray is left off the list of an unlocked procedure with 0 cases a year if it has nothing that
  the procedure needs. From that it's proved that no plan has such a procedure open one.
- The accepted savings add up to the fall in yearly cost, to the cent. It's proved that this check
  never fails.
- The pieces of a file that the quick reader reads join up to the whole file. If they don't, the
  plain reader takes over.

**Only tested:**
- The rest of reading the files: cells, numbers, names, which list a row belongs to, and that a
  mistake stops the run, as a line break in a cell does. Both readers are compared with the rows
  that a test wrote, with stray quotes among them too, and with each other on damaged files. Reading
  cards.csv and locked.csv is tried on examples, including files that are there but can't be read.
  That a file such as Locked.csv stops the run is tried with capitals anywhere in either name, and
  that a tray's name needs a letter or digit is tried with many marks and alphabets.
- Which row a `same_as` names, that a wrong one is refused with its line, and that the makes are
  added together before the plan is made. The rules above about makes rely on all three. Giving a
  tenth of a large group's instruments a second make of the same weight is checked to leave its plan
  byte for byte the same.
- The order of a merged tray's other trays, how ties are settled, and which mergers count as
  retirements.
- That no tray is retired if it holds the whole list of an unlocked tray in the plan, and more of
  that tray's cases open it today than open the one that it's named after. Every such pair is
  compared, in drawn hospitals and in every audited plan.
- That an unlocked procedure with 0 cases a year changes no tray, yearly figure or refusal. Drawn
  hospitals are planned with and without those, and so is a group of 500 trays.
- That a refusal names just the locked overweight trays, if there are any.
- That what's locked doesn't crowd out or spoil a merger. Adding locked procedures, with trays that
  are no use to the rest, is checked to change none of the search's steps.
- How good the proposals are, and that the estimate of today supplies all that today's trays can.
  The choice of trays is compared with trying every set, as is the final list of a procedure with 0
  cases a year. The search's other SIMD code, including the grid's excerpts, only proposes, so a
  slip there could cost savings or skew the estimate for today, but can't break a rule above.
- That a single overweight tray is mended if trimming or emptying it would save money. This is
  compared with trying every trim, but only for instruments of equal weight. With unequal weights,
  or several overweight trays, a way to mend them is sometimes missed, and the plan is refused.
- That the second search can mend several trays at once, and that a refusal names the shorter of the
  two searches' lists. These are tried on a few examples.
- The search takes the same steps as the plain one, and five large plans stay the same byte for
  byte.
- Printing the plan, with its lists of yearly packs and of today's counts. test/audit.py checks it
  against the files by a tally of its own, for large hospitals and 900 tiny ones. Where there are
  cards, it makes the printed card changes, and checks that they give the printed lists.
