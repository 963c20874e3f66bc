# Notes

## Rules that must always hold
1. Every procedure gets at least the required number of every instrument, emergency ones included.
2. No tray in the plan is over the weight limit. If there's no such plan, the run stops with 1.
   - Locked overweight trays stop it before any search. The message names just those, with their
     weights, and says that they're locked.
   - Any other has to be mended at a saving. It isn't enough that mending it would cost nothing.
   - Several get a plan if the second search can mend them all. If it can't, the refusal names the
     shorter of the two searches' lists of trays, or the first's if they're as long.
3. Every surplus count is what I'd get by laying the instruments out and counting them.
4. A change is accepted only if it lowers the total yearly cost.
5. A revised tray holds only instruments from the trays that it was made from, and no more of each
   than they held.
6. A mistake in my files stops the run. No row is guessed at or left out, or lost inside another
   row's cell.
7. Whatever I lock is in the plan exactly as it is today, or there's no plan.
8. Today's figures are a plain tally of my cards, and making the listed card changes gives exactly
   the plan's lists.
9. No procedure has an instrument wrapped while another make of it lies unused on the trays that it
   opens. In every rule here, the makes of an instrument count as one.
10. An unlocked procedure with 0 cases a year is *dormant*. It gets all that it requires, but
    changes no tray and no yearly figure: SAVINGS, ACCEPTED CHANGES, PACKING LISTS, RETIRED TRAYS
    and any refusal for weight are as without it.
    - It gets the cheapest choice found for a single case among the final trays, which may be no
      tray. On a tie it keeps today's trays, or those that they went into.
    - It opens no tray that it's no dearer without. So it opens none that has nothing it needs, even
      when opening and cleaning are free.
    - Its choice isn't an accepted change, but is in CARD CHANGES. What only such procedures have
      wrapped is listed under WRAPPED SEPARATELY, with 0 packs a year.
11. A merged tray is named after the one of its trays that holds most of its list, and each "merged
    with" tray adds something to those before it. That's all that it need do, so it stays in even if
    a later one has the same pieces.
    - The list is filled from today's trays that went into it. They're ranked once, by how many of
      the listed pieces each holds today, counting no instrument beyond its listed number. A tie
      goes to the one that more of the merged tray's yearly cases open today, and then to the
      earlier in trays.csv. The "merged with" lines follow in that order.
    - One that adds nothing to those before it is retired, and isn't in the Today column.
12. No plan retires a tray that today holds the whole list of an unlocked tray in the plan, if more
    of that tray's yearly cases open the retired one today than open the one that it's named after.
    - It's kept in the other's place, with that list, and all that the other was made from is
      retired. If there's a choice, the pair with the most such cases goes first, and then the
      retired tray that's earlier in trays.csv.
    - This saves nothing, so ACCEPTED CHANGES doesn't count it, and still has the trims and mergers
      of the tray that was replaced.

## Other rules

### Reading the files
- Names match whatever their case and the spaces around them, and are printed as first written. A
  name with a control character is refused.
- Headings match in the same way. A column that's read can't come twice. One that's misspelled is
  missing, so under "Emergency?" the rows are still required, but aren't marked.
- A tray's name needs a letter or digit even on a row with a quantity of 0. Numerals such as Ⅳ and ②
  count as digits. Unicode's modifier letters, some of which look like ditto marks, and its
  invisible ones don't count as letters.
- A line break is a line feed or a carriage return, and is a mistake even in a heading, a column
  that isn't read or a row that's otherwise blank. The message gives the file and the line on which
  the row begins, and says to look for a stray quote. So does that for a quote that's never closed.
- All the files have to be UTF-8, and none may be a link to somewhere outside the folder.
- A cards.csv or locked.csv that's there but can't be read, such as a broken link, stops the run
  with 2. One with only its headings counts as there. A folder that can't be listed stops it too,
  since a file such as Locked.csv couldn't be seen.
- These are mistakes, given by file and line: an unknown procedure, tray or kind, the same row twice
  on a card, a blank tray on a card with other rows, and a locked procedure without cards.csv. Of
  two rows that clash, the later is blamed. A procedure with no row in cards.csv is refused by name.
- Rows for the same instrument on one tray, or for one procedure, are added up. An instrument or a
  procedure that's declared twice is refused, and so is one that's used and never declared.
- A quantity may be 0. A tray with only such rows doesn't exist, so it can't be on a card or locked.
  A make with only such rows is on no tray, so it adds no weight.
- A procedure that requires nothing is refused, since its list has probably been left out.
- A `same_as` is checked once the rest of instruments.csv has been read, so any other mistake in
  that file is given first.

### Making the plan
- A procedure opens at most one of each kind of tray. Whatever its trays lack is wrapped, one
  instrument to a pack.
- An emergency instrument may be wrapped separately. It's priced as opened and cleaned at every
  case, and never counts as surplus.
- A piece that costs the same on its tray as wrapped stays on the tray.
- What's locked takes none of the places among a tray's best partners, or among the procedures that
  a merged tray is offered to, so it can't crowd out or spoil a merger of other trays.
- The order of the rows can change the plan a little, since trays are tried in that order.
- Without cards.csv, the estimate of today opens a whole tray for one instrument even if staff
  really wrap it.
- Nothing is charged for making the changes, or for how many copies of a tray the hospital needs.

### Printing the plan
- A card's trays, RETIRED TRAYS, ON NO CARD TODAY, and a card's removals and then its additions are
  in the order of trays.csv, by each tray's first row above 0. CARD CHANGES is in the order of
  procedures.csv, and its packs in that of instruments.csv.
- In ACCEPTED CHANGES, a merger counts as a retirement if one of its two trays, with any already
  merged into that one, holds today the whole list that the merger packed.
- The count of accepted changes counts each one, and a tray can be trimmed more than once.
