// Plans in which `same_as` counts several makes as one instrument. weight.tests has their weights.
import server/scenarios
import ./ward { Ward, printed, stopped, two_makes }

with scenarios

test "one make on the tray supplies another on the list" {
  expect Ward { ..two_makes(), cards: "Hernia,Minor\n" }.run() == printed(plan_with_another_make)
}

const plan_with_another_make = """
  SAVINGS

                                 Today   Revised  Saved
  Kinds of tray                      1         1      0
  Trays opened a year              100       100      0
  Instruments cleaned a year       600       600      0
    surplus                          0         0      0
    wrapped separately               0         0      0
  Yearly cost                 1,200.00  1,200.00   0.00

  Prices: 0.50 to clean an instrument, 2.00 to wrap one, 6.00 to open a tray,
  and 300.00 a year for each kind of tray. Weight limit: 10,000 g.
  Today is from the cards. Locked trays: 0. Locked procedures: 0.

  ACCEPTED CHANGES

  None.

  PACKING LISTS

  Minor: 6 instruments, 220 g
    Pack  Today  Instrument
       4      4  Kelly clamp
       2      2  Hook

  RETIRED TRAYS

  None.

  WRAPPED SEPARATELY

  None.

  WHAT EACH PROCEDURE OPENS

  Hernia: 100 a year
    open       Minor
    surplus    0 a case
    today      0 surplus, from Minor

  ON NO CARD TODAY

  None.

  CARD CHANGES

  None.
  """

test "three makes are listed in the named row's place, with their emergency marks" {
  instruments = "instrument,grams, Same_As\nPean clamp,40, KELLY CLAMP \nHook,30,  \n"
    + "Crile clamp,40,kelly clamp\nKelly clamp,40,\n"
  ward = Ward {
    trays: "Minor,Pean clamp,3\nMinor,Kelly clamp,2\nMinor,Hook,2\nMinor,crile clamp,4\n",
    needs: "Hernia,Kelly clamp,2,no\nHernia,Pean clamp,3,no\nHernia,Crile clamp,1,yes\n"
      + "Hernia,Hook,2,no\n",
    has_emergency: true,
    files: [("instruments.csv", instruments)],
  }

  expect ward.run() == printed(plan_with_three_makes)
}

const plan_with_three_makes = """
  SAVINGS

                                 Today   Revised   Saved
  Kinds of tray                      1         1       0
  Trays opened a year              100       100       0
  Instruments cleaned a year     1,100       800     300
    surplus                        300         0     300
    wrapped separately               0         0       0
  Yearly cost                 1,450.00  1,300.00  150.00

  Prices: 0.50 to clean an instrument, 2.00 to wrap one, 6.00 to open a tray,
  and 300.00 a year for each kind of tray. Weight limit: 10,000 g.

  ACCEPTED CHANGES

         Count  Saved a year
  Trims      1        150.00

  PACKING LISTS

  Minor: 8 instruments, 300 g
    Pack  Today  Instrument
       2      2  Hook
       6      9  Kelly clamp

  RETIRED TRAYS

  None.

  WRAPPED SEPARATELY

  None.

  WHAT EACH PROCEDURE OPENS

  Hernia: 100 a year
    open       Minor
    emergency  1 x Kelly clamp (included)
    surplus    0 a case
    today      3 surplus, from Minor
  """

test "makes are trimmed together, and wrapped as the named instrument" {
  ward = Ward {
    ..two_makes(),
    trays: "Minor,Kelly clamp,3\nMinor,Pean clamp,3\nMinor,Hook,2\n",
    procedures: "Hernia,100\nHip,10\n",
    needs: "Hernia,Kelly clamp,4\nHernia,Hook,2\nHip,Pean clamp,6\nHip,Hook,2\n",
    cards: "Hernia,Minor\nHip,Minor\n",
  }

  expect ward.run() == printed(plan_with_makes_trimmed)
}

const plan_with_makes_trimmed = """
  SAVINGS

                                 Today   Revised  Saved
  Kinds of tray                      1         1      0
  Trays opened a year              110       110      0
  Instruments cleaned a year       880       680    200
    surplus                        200         0    200
    wrapped separately               0        20    -20
  Yearly cost                 1,400.00  1,340.00  60.00

  Prices: 0.50 to clean an instrument, 2.00 to wrap one, 6.00 to open a tray,
  and 300.00 a year for each kind of tray. Weight limit: 10,000 g.
  Today is from the cards. Locked trays: 0. Locked procedures: 0.

  ACCEPTED CHANGES

         Count  Saved a year
  Trims      1         60.00

  PACKING LISTS

  Minor: 6 instruments, 220 g
    Pack  Today  Instrument
       4      6  Kelly clamp
       2      2  Hook

  RETIRED TRAYS

  None.

  WRAPPED SEPARATELY

  Packs a year  Today  Instrument
            20      0  Kelly clamp

  WHAT EACH PROCEDURE OPENS

  Hernia: 100 a year
    open       Minor
    surplus    0 a case
    today      2 surplus, from Minor

  Hip: 10 a year
    open       Minor
    wrapped    2 x Kelly clamp
    surplus    0 a case
    today      0 surplus, from Minor

  ON NO CARD TODAY

  None.

  CARD CHANGES

  Hip
    wrapped    2 x Kelly clamp (was 0)
  """

test "a tray is retired for one with another make" {
  ward = Ward {
    ..two_makes(),
    trays: "Major,Kelly clamp,8\nMajor,Hook,3\nMinor,Pean clamp,8\nMinor,Hook,2\n",
    procedures: "Hip,100\nHernia,100\n",
    needs: "Hip,Kelly clamp,8\nHip,Hook,3\nHernia,Pean clamp,8\nHernia,Hook,2\n",
    cards: "Hip,Major\nHernia,Minor\n",
  }

  expect ward.run() == printed(plan_with_other_make_retired)
}

const plan_with_other_make_retired = """
  SAVINGS

                                 Today   Revised   Saved
  Kinds of tray                      2         1       1
  Trays opened a year              200       200       0
  Instruments cleaned a year     2,100     2,200    -100
    surplus                          0       100    -100
    wrapped separately               0         0       0
  Yearly cost                 2,850.00  2,600.00  250.00

  Prices: 0.50 to clean an instrument, 2.00 to wrap one, 6.00 to open a tray,
  and 300.00 a year for each kind of tray. Weight limit: 10,000 g.
  Today is from the cards. Locked trays: 0. Locked procedures: 0.

  ACCEPTED CHANGES

               Count  Saved a year
  Retirements      1        250.00

  PACKING LISTS

  Major: 11 instruments, 410 g
    Pack  Today  Instrument
       8      8  Kelly clamp
       3      3  Hook

  RETIRED TRAYS

  Minor

  WRAPPED SEPARATELY

  None.

  WHAT EACH PROCEDURE OPENS

  Hip: 100 a year
    open       Major
    surplus    0 a case
    today      0 surplus, from Major

  Hernia: 100 a year
    open       Major
    surplus    1 a case
    today      0 surplus, from Minor

  ON NO CARD TODAY

  None.

  CARD CHANGES

  Hernia
    remove     Minor
    add        Major
  """

test "a row with a blank same_as is an instrument in its own right" {
  ward = Ward {
    ..two_makes(pean: "40,"),
    trays: "Minor,Pean clamp,4\nMinor,Hook,6\n",
    needs: "Hernia,Kelly clamp,4\nHernia,Hook,6\n",
    cards: "Hernia,Minor\n",
  }

  expect ward.run() == printed(plan_with_blank_same_as)
}

const plan_with_blank_same_as = """
  SAVINGS

                                 Today   Revised   Saved
  Kinds of tray                      1         1       0
  Trays opened a year              100       100       0
  Instruments cleaned a year     1,400     1,000     400
    surplus                        400         0     400
    wrapped separately             400       400       0
  Yearly cost                 2,400.00  2,200.00  200.00

  Prices: 0.50 to clean an instrument, 2.00 to wrap one, 6.00 to open a tray,
  and 300.00 a year for each kind of tray. Weight limit: 10,000 g.
  Today is from the cards. Locked trays: 0. Locked procedures: 0.

  ACCEPTED CHANGES

         Count  Saved a year
  Trims      1        200.00

  PACKING LISTS

  Minor: 6 instruments, 180 g
    Pack  Today  Instrument
       6      6  Hook
       0      4  Pean clamp

  RETIRED TRAYS

  None.

  WRAPPED SEPARATELY

  Packs a year  Today  Instrument
           400    400  Kelly clamp

  WHAT EACH PROCEDURE OPENS

  Hernia: 100 a year
    open       Minor
    wrapped    4 x Kelly clamp
    surplus    0 a case
    today      4 surplus, from Minor

  ON NO CARD TODAY

  None.

  CARD CHANGES

  None.
  """

test "a wrong same_as stops the run, with the first such line" {
  (rows, message) = each(
    (
      "Pean clamp,40,Kelly clamp\nHook,30,\nCrile clamp,40,Kely clamp\n",
      `line 5: "Kely clamp" isn't in instruments.csv`,
    ),
    (
      "Crile clamp,40,Pean clamp\nPean clamp,40,Kelly clamp\nHook,30,Retractor\n",
      `line 3: same_as names "Pean clamp", which has a same_as too`,
    ),
    (
      "Pean clamp,40,Kelly clamp\nHook,30,hook\n",
      `line 4: same_as names "hook", which has a same_as too`,
    ),
  )

  ward = Ward { ..two_makes(), instruments: "Kelly clamp,40,\n" + rows, cards: "Hernia,Minor\n" }
  expect ward.run() == stopped(2, ["instruments.csv: {message}"])
}
