# trays

Every instrument on an opened surgical tray has to be cleaned again, even if nobody touched it. This
command is for supply coordinators who want to cut that work. You tell it what's on each tray and
what each procedure needs, and it proposes trims and mergers of trays that lower the yearly cost.

In every plan, each procedure gets all that it requires, and no tray is over the weight limit.
[What's proved, and what's only tested](#whats-proved-and-whats-only-tested) says how far you can
rely on that and on the figures.

## Try it
From the top of this project, build the program and run it on the small hospital in demo/:

    stet build -o tmp/trays
    tmp/trays demo

The plan begins with the savings:

    SAVINGS

                                    Today    Revised      Saved
    Kinds of tray                       6          3          3
    Trays opened a year             1,306        912        394
    Instruments cleaned a year     47,308     24,036     23,272
      surplus                      26,060      2,788     23,272
      wrapped separately                0         36        -36
    Yearly cost                 33,290.00  18,462.00  14,828.00

Surplus instruments are those that are opened but not required. The plan goes on to give the changes
that were accepted, a packing list for each tray, the trays to retire, the instruments that are
better wrapped separately, and what each procedure should open.

Here "Today" is an estimate, since demo/ doesn't say which trays each procedure opens now. The
program takes the cheapest set that it can find of today's trays that supplies all that they can. To
get an exact figure, give it your [cards](#cards-and-locks).

## The files that you provide
Put these CSV files in one folder, and give that folder in place of `demo`. The first four are
required. Numbers have to be whole, and any other columns are ignored.

| File | What it gives | Columns |
|-|-|-|
| instruments.csv | each instrument's weight | `instrument`, `grams`, and optionally `same_as` |
| trays.csv | what's on each tray | `tray`, `instrument`, `quantity` |
| procedures.csv | how often each procedure is done | `procedure`, `per_year` |
| needs.csv | what each procedure requires | `procedure`, `instrument`, `quantity`, and optionally `emergency` (yes, no or blank) |
| cards.csv | the trays that each procedure opens today | `procedure`, `tray` |
| locked.csv | what the plan must leave alone | `kind` (tray or procedure), `name` |

A tray or a procedure can have up to 65,535 instruments. A mistake in a file stops the run, with a
message that says what's wrong. Take care over these in particular:

- **Write out the tray's name on every row of trays.csv, and check its spelling.** A name with no
  letter or digit in any alphabet, such as a ditto mark, is refused. But every other name there is a
  tray, so a misspelling or the word "ditto" makes a second one, which is weighed separately. A
  16 kg tray could then pass as two of 8 kg. With cards, the second shows up under ON NO CARD TODAY.
- **Keep each note on one line.** A line break in any cell stops the run, since two stray quotes,
  such as ditto marks, look just the same and would hide the rows between them.
- **Name the files in small letters.** A file whose name differs from cards.csv or locked.csv only
  in capitals stops the run, even if the right one is there too.

## Prices and the weight limit
The yearly cost is the sum of four prices, in any one currency. Their defaults are only
placeholders, so set your own with options:

    tmp/trays demo --max-grams 3000 --wrap 3.50

| Option | Default | Meaning |
|-|-|-|
| `--clean` | 0.50 | Cleaning one instrument, whether it was on a tray or wrapped |
| `--open` | 6.00 | Each opened tray, besides its instruments |
| `--wrap` | 2.00 | Each separately wrapped instrument, besides its cleaning |
| `--upkeep` | 300.00 | Keeping one kind of tray for a year |
| `--max-grams` | 10000 | The most that a tray's instruments may weigh. Subtract the container yourself |

The exit code is 0 if there's a plan. It's 1 if a tray is overweight, and either it's locked or no
way was found to mend it at a saving. It's 2 for a mistake in the files or options, and 3 if the
plan couldn't be written. A closed pipe, as with `| head`, gives 141.

## Cards and locks
A procedure's card lists the trays that it opens today, useful or not, and whatever those lack is
counted as wrapped. cards.csv has a row for each such tray, and has to have every procedure. One
that opens no tray has a single row, with the tray blank.

With cards, the plan ends with two more sections. ON NO CARD TODAY names the trays that no card has,
and CARD CHANGES says what to alter on each card. A card only changes if its trays' names or its
separate packs do, so see PACKING LISTS for what each tray will hold.

A locked tray is never trimmed, retired or merged. It stays, and costs its upkeep, even if nobody
opens it, and unlocked procedures may start or stop opening it. A locked procedure opens exactly the
trays on its card, which are all locked too, so it can't be locked without cards.csv. Both are
marked `locked` in the plan, and it's harmless to lock something twice.

**Lock a vendor's set or a standby tray by name,** with a row such as `tray,Vendor knee`. A tray
that's on no locked procedure's card may otherwise be merged or retired.

### A pilot in one specialty
To try changes in just one specialty, give every procedure's card, and lock the other specialties'
procedures. demo/pilot/ has both files for a pilot in abdominal surgery. This is its locked.csv:

    kind,name
    procedure,Hernia repair
    procedure,Lumpectomy
    procedure,Lipoma excision

Put them with the other four files, and run the program again:

    mkdir -p tmp/pilot
    cp demo/*.csv demo/pilot/*.csv tmp/pilot
    tmp/trays tmp/pilot

Those three procedures keep their cards, and their two trays stay as they are, as would any tray
that they shared with the pilot. The pilot saves 9,458.00 a year. SAVINGS now ends with this line:

    Today is from the cards. Locked trays: 2. Locked procedures: 3.

The plan ends with what to alter on each card, as for this one:

    Open cholecystectomy
      remove     Abdominal retractors
      remove     Gallbladder extras
      wrapped    2 x Right-angle clamp (was 0)
      wrapped    1 x Randall stone forceps (was 0)

## Several makes of one instrument
If your catalog lists an instrument once for each maker, give each other make a `same_as`:

    instrument,grams,same_as
    Kelly clamp,40,
    Pean clamp,40,Kelly clamp

Wherever trays.csv or needs.csv has the Pean clamp, it then counts as a Kelly clamp, so a tray with
3 of each is listed with 6 Kelly clamps. Emergency marks are kept. The plan uses the named row's
spelling and its place in the order. Several makes may name one instrument, whose row may come
before or after theirs, and a row with a blank `same_as` is an instrument in its own right. It's a
mistake to name one that isn't in the file, or that has a `same_as` too, even if nothing uses the
row.

Makes may differ in weight, and a packing list doesn't say which to pack. So on every tray, even a
locked one, the instrument is weighed as the heaviest of its own row and its makes that are on any
tray today. If the Pean clamp were 45 g, those 6 would count as 270 g, as would 6 Kelly clamps on
another tray. A tray may thus weigh less on a scale than in the plan. **It could weigh more** if
staff pack a heavier make that's on no tray today.

## Which trays stay, and what they're called
A merged tray is named after the one of its trays that holds most of its list today, and a tray that
adds nothing to it is retired. A tray isn't retired in favor of an unlocked twin that fewer of the
cases open today.

An unlocked procedure with 0 cases a year is called *dormant*. It gets a list of what to open, but
it changes no tray and no yearly figure. **Lock any tray that has to stand by for one.**

## What's proved, and what's only tested
A rule that's *proved* has been shown by the compiler to hold for every hospital. One that's
*checked* is tested by the program on every run, before it prints anything. One that's *only tested*
has been tried on examples and on many made-up hospitals.

### The rules that you rely on
- **Nothing is left out.** It's proved that every procedure gets at least the required number of
  every instrument, with its emergency ones on top of its routine ones. Only what its trays lack is
  wrapped, and it opens no tray that's gone. It's checked that it opens none twice.
- **No tray is over the weight limit.** This is checked, and it's proved that the weights are added
  up correctly and that no plan gets past the check. If no tray is overweight today, it's proved
  that there's a plan, and a refusal names only trays that are.
- **The figures are exact.** It's proved that each surplus is what you'd get by laying the
  instruments out and counting them, and that the yearly totals and costs add up every case at your
  prices. "Today" uses your trays as they are, and your cards if you gave them.
- **Every change saves money.** It's proved that each accepted change lowers the yearly cost, and
  that those savings add up to the total, to the cent.
- **What you lock stays as it is.** Every proposed change is checked against the locks. From that
  it's proved that a locked tray holds what it does today and is in no merger, and that a locked
  procedure opens exactly the trays on its card. It's also proved that what's locked is just what
  locked.csv names, and the trays on those procedures' cards.
- **No tray needs instruments from elsewhere.** It's checked that a revised tray holds no more of
  anything than the trays that it's made from, and that none of those is used twice. From that it's
  proved that each of today's trays either goes into one revised tray or is retired.
- **The card changes lead to the plan.** It's proved that a card's changes are exactly the trays and
  packs that differ between today and the plan. Which cards are listed is only tested.

### The limits of those proofs
- **Reading your files and options, and printing the plan, are only tested.** The proofs start from
  the rows that were read, and end just before the plan is printed. So it's only tested that a
  mistake in a file stops the run. The tests also recount the printed plans of large hospitals and
  900 tiny ones from their files.
- **The plan may not be the cheapest.** How good the proposals are is only tested. So is the
  estimate of today, which may not be the cheapest either. Without cards, the saving is exact only
  against that estimate.
- **A way to mend an overweight tray can be missed,** and the plan is then refused. It's tested that
  a single one is mended if trimming or emptying it would save money, but only with instruments of
  equal weight. With unequal weights, or several overweight trays, a way is sometimes missed.
- **The proofs cover runs that finish.** That the program never crashes, and always ends, is only
  tested.

### Makes, names and dormant procedures
It's proved that the step that combines makes adds them up and weighs them as described above, and
that it alters nothing if there's no `same_as`. The rules above then count all the makes as one. But
it's only tested that each `same_as` is matched to the right row, and that this step comes before
the plan is made.

It's proved that no "merged with" tray holds more of the list today than the tray that gives the
name, that each adds something to those before it, and that naming alters no cost. The order of
those lines, how ties are settled, which of two twins stays, and which mergers count as
retirements are only tested.

It's proved that choosing the dormant procedures' lists alters no tray, no other list and no yearly
cost, and it's checked that each tray on such a list has something that's needed. That these
procedures don't sway the rest of the plan is only tested.

It's also only tested that what's locked doesn't spoil a merger of other trays, and that a refusal
names just the locked overweight trays if there are any, or else those that were left by the better
of the program's two tries.

## How long it takes
These are the times on four cores, for the made-up hospital group that test/group.py writes. They
grow faster than its size does.

| Trays | Procedures | Default prices | `--wrap 8 --max-grams 4000` |
|-|-|-|-|
| 2,000 | 8,000 | 0.2 s, 40 MB | 0.2 s, 45 MB |
| 8,000 | 32,000 | 1.8 s, 155 MB | 4.1 s, 160 MB |

With cards, the larger takes about as long, or up to three times as long if many cards fit their
procedures badly. A pilot in one of its specialties takes 0.2 s.

It's far slower if opening a tray or cleaning costs little, since many more sets of trays come
close. The two groups take 5 s and 90 s with `--open 0`, 1 s and 15 s with `--clean 0`, and 11 s and
135 s with both. The larger takes 47 s with `--open 1`.

## For programmers
NOTES.md has the rules in full. A run goes through these stages:

1. src/folder.stet reads the files. The quick reader in src/bulk/ reads the first four on all cores,
   and leaves the other two, and any mistake or very long line, to the plain reader in src/input/.
   src/makes.stet then adds each instrument's makes together.
2. src/search.stet proposes new choices of trays, trims, mergers and retirements, until
   src/draft.stet accepts no more. It uses src/grid.stet to compare one list with up to 64 trays or
   procedures at a time, by SIMD. Every pair of unlocked trays is scored, and each tray's 8 best
   mergers are packed and compared with every procedure. If that leaves a tray overweight,
   src/weight_limit.stet runs the search once more, with such trays lightened first.
3. src/plan.stet turns the draft into the plan. src/naming.stet names the trays, src/dormant.stet
   chooses lists for the dormant procedures, and src/tally.stet counts everything again, with none
   of the search's code.
4. src/report.stet prints it.

The proofs compare the code with src/model.stet, which lays the instruments out and counts them. The
SIMD code that compares trays with needs and that prices a change is proved to be exact, for lists
of up to 65,535 pieces. The search's other SIMD code is only tested, but it only proposes, so a slip
there could cost savings or skew the estimate of today without breaking a rule. It's proved that the
quick reader finds every comma and line feed, and adds each row that it keeps to just one list. It
checks that the pieces it reads join up to the whole file, and otherwise leaves the file to the
plain reader.

Run `stet prove --thorough` and `stet test --thorough --scripts` after a change. Most tests are
beside the module that they try, and these are elsewhere:

- src/command/ runs the whole command on small hospitals, with a file for each subject.
- src/plain/ is a slow, plain search. The real one skips whatever no change could have affected, but
  has to take exactly the same steps, so change both together.
- The scripts in test/ run the built program. test/audit.py checks its plans by a tally of its own,
  and test/same_plans.py checks that large plans stay the same, byte for byte.
- slow/large.py audits still larger plans, and has to be run by hand.
