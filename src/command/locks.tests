// Plans that leave alone what locked.csv names.
import server/scenarios
import ./ward { Ward, clinic, printed, stopped }

with scenarios

test "locked trays stay as they are, and without cards today is an estimate" {
  ward = Ward {
    ..clinic(),
    trays: "Major,Clamp,12\nVendor knee,Saw,8\nVendor knee,Probe,10\nTrauma,Hook,5\n",
    procedures: "Knee,100\nBiopsy,20\n",
    needs: "Knee,Clamp,10\nKnee,Saw,8\nBiopsy,Clamp,10\nBiopsy,Probe,1\n",
    locked: "tray,vendor knee\nTray,Trauma\n",
  }

  expect ward.run() == printed(plan_with_locked_trays)
}

const plan_with_locked_trays = """
  SAVINGS

                                 Today   Revised   Saved
  Kinds of tray                      3         3       0
  Trays opened a year              240       220      20
  Instruments cleaned a year     3,600     3,020     580
    surplus                      1,580     1,000     580
    wrapped separately               0        20     -20
  Yearly cost                 4,140.00  3,770.00  370.00

  Prices: 0.50 to clean an instrument, 2.00 to wrap one, 6.00 to open a tray,
  and 300.00 a year for each kind of tray. Weight limit: 10,000 g.
  Today is an estimate. Locked trays: 2. Locked procedures: 0.

  ACCEPTED CHANGES

                        Count  Saved a year
  Trims                     1        120.00
  New choices of trays      1        250.00

  PACKING LISTS

  Major: 10 instruments, 500 g
    Pack  Today  Instrument
      10     12  Clamp

  Vendor knee: 18 instruments, 3,400 g
    locked
    Pack  Today  Instrument
       8      8  Saw
      10     10  Probe

  Trauma: 5 instruments, 500 g
    locked
    Pack  Today  Instrument
       5      5  Hook

  RETIRED TRAYS

  None.

  WRAPPED SEPARATELY

  Packs a year  Today  Instrument
            20      0  Probe

  WHAT EACH PROCEDURE OPENS

  Knee: 100 a year
    open       Major
    open       Vendor knee
    surplus    10 a case
    today      12 surplus, from Major + Vendor knee

  Biopsy: 20 a year
    open       Major
    wrapped    1 x Probe
    surplus    0 a case
    today      19 surplus, from Major + Vendor knee
  """

test "locked procedures keep their cards and trays, while other trays merge" {
  ward = Ward {
    ..clinic(),
    trays: "Basic,Clamp,10\nBasic,Probe,30\nGeneral,Clamp,10\nExtras,Hook,6\n",
    procedures: "Hip,100\nHernia,200\nAmputation,0\n",
    needs: "Hip,Clamp,10\nHip,Hook,6\nHernia,Clamp,10\nHernia,Hook,6\nAmputation,Saw,1\n",
    cards: "Hip,Basic\nHernia,General\nHernia,Extras\nAmputation,Basic\n",
    locked: "procedure,Hip\nprocedure,Amputation\nPROCEDURE,hip\n",
  }

  expect ward.run() == printed(plan_with_locked_procedures)
}

const plan_with_locked_procedures = """
  SAVINGS

                                 Today   Revised     Saved
  Kinds of tray                      3         2         1
  Trays opened a year              500       300       200
  Instruments cleaned a year     7,800     7,800         0
    surplus                      3,000     3,000         0
    wrapped separately             600       600         0
  Yearly cost                 9,000.00  7,500.00  1,500.00

  Prices: 0.50 to clean an instrument, 2.00 to wrap one, 6.00 to open a tray,
  and 300.00 a year for each kind of tray. Weight limit: 10,000 g.
  Today is from the cards. Locked trays: 1. Locked procedures: 2.

  ACCEPTED CHANGES

           Count  Saved a year
  Mergers      1      1,500.00

  PACKING LISTS

  Basic: 40 instruments, 1,100 g
    locked
    Pack  Today  Instrument
      10     10  Clamp
      30     30  Probe

  General: 16 instruments, 1,100 g
    merged with Extras
    Pack  Today  Instrument
      10     10  Clamp
       6      6  Hook

  RETIRED TRAYS

  None.

  WRAPPED SEPARATELY

  Packs a year  Today  Instrument
           600    600  Hook
             0      0  Saw

  WHAT EACH PROCEDURE OPENS

  Hip: 100 a year
    locked
    open       Basic
    wrapped    6 x Hook
    surplus    30 a case
    today      30 surplus, from Basic

  Hernia: 200 a year
    open       General
    surplus    0 a case
    today      0 surplus, from General + Extras

  Amputation: 0 a year
    locked
    open       Basic
    wrapped    1 x Saw
    surplus    40 a case
    today      40 surplus, from Basic

  ON NO CARD TODAY

  None.

  CARD CHANGES

  Hernia
    remove     Extras
  """

test "a locked.csv with only its headings adds just a line to the savings" {
  line = "Today is an estimate. Locked trays: 0. Locked procedures: 0.\n"
  expect Ward { ..clinic(), locked: "" }.run().stdout
    == clinic().run().stdout.replace("10,000 g.\n", "10,000 g.\n" + line)
}

test "a mistake in locked.csv stops the run" {
  expect Ward { ..clinic(), locked: "procedure,Hip\n" }.run()
    == stopped(2, ["locked.csv: line 2: a procedure can't be locked without cards.csv"])

  misspelled = Ward {
    ..clinic(),
    cards: "Biopsy,\nHip, minor \nHernia,Minor\nHIP,Major\n",
    locked: "tray,Major\ntray,Minr\n",
  }

  expect misspelled.run() == stopped(2, [`locked.csv: line 3: "Minr" isn't in trays.csv`])
}
