// Plans that start from cards.csv, and end with the changes to it.
import server/scenarios
import ./ward { Ward, clinic, printed, stopped }

with scenarios

test "today is what the cards say, and the plan lists the changes to them" {
  ward = Ward { ..clinic(), cards: "Biopsy,\nHip, minor \nHernia,Minor\nHIP,Major\n" }
  expect ward.run() == printed(plan_from_cards)
}

const plan_from_cards = """
  SAVINGS

                                 Today   Revised     Saved
  Kinds of tray                      2         2         0
  Trays opened a year              400       350        50
  Instruments cleaned a year     3,800     3,000       800
    surplus                        800         0       800
    wrapped separately             400         0       400
  Yearly cost                 5,700.00  4,200.00  1,500.00

  Prices: 0.50 to clean an instrument, 2.00 to wrap one, 6.00 to open a tray,
  and 300.00 a year for each kind of tray. Weight limit: 10,000 g.
  Today is from the cards. Locked trays: 0. Locked procedures: 0.

  ACCEPTED CHANGES

                        Count  Saved a year
  New choices of trays      2      1,500.00

  PACKING LISTS

  Major: 10 instruments, 500 g
    Pack  Today  Instrument
      10     10  Clamp

  Minor: 8 instruments, 800 g
    Pack  Today  Instrument
       8      8  Hook

  RETIRED TRAYS

  None.

  WRAPPED SEPARATELY

  None.

  WHAT EACH PROCEDURE OPENS

  Hip: 100 a year
    open       Major
    surplus    0 a case
    today      8 surplus, from Major + Minor

  Hernia: 200 a year
    open       Minor
    surplus    0 a case
    today      0 surplus, from Minor

  Biopsy: 50 a year
    open       Minor
    surplus    0 a case
    today      0 surplus, from no tray

  ON NO CARD TODAY

  None.

  CARD CHANGES

  Hip
    remove     Minor

  Biopsy
    add        Minor
    wrapped    0 x Hook (was 8)
  """

test "a misspelled tray is on no card, and a card changes if only its packs do" {
  ward = Ward {
    ..clinic(),
    trays: "Major,Clamp,10\nMajr,Hook,1\nMajor,Saw,1\n",
    procedures: "Hip,200\nAmputation,0\n",
    needs: "Hip,Clamp,10\nHip,Hook,1\nAmputation,Saw,1\n",
    cards: "Hip,Major\nAmputation,Major\n",
  }

  expect ward.run() == printed(plan_with_misspelling)
}

const plan_with_misspelling = """
  SAVINGS

                                 Today   Revised   Saved
  Kinds of tray                      2         1       1
  Trays opened a year              200       200       0
  Instruments cleaned a year     2,400     2,200     200
    surplus                        200         0     200
    wrapped separately             200         0     200
  Yearly cost                 3,400.00  2,600.00  800.00

  Prices: 0.50 to clean an instrument, 2.00 to wrap one, 6.00 to open a tray,
  and 300.00 a year for each kind of tray. Weight limit: 10,000 g.
  Today is from the cards. Locked trays: 0. Locked procedures: 0.

  ACCEPTED CHANGES

           Count  Saved a year
  Trims        1        100.00
  Mergers      1        700.00

  PACKING LISTS

  Major: 11 instruments, 600 g
    merged with Majr
    Pack  Today  Instrument
      10     10  Clamp
       1      1  Hook
       0      1  Saw

  RETIRED TRAYS

  None.

  WRAPPED SEPARATELY

  Packs a year  Today  Instrument
             0      0  Saw

  WHAT EACH PROCEDURE OPENS

  Hip: 200 a year
    open       Major
    surplus    0 a case
    today      1 surplus, from Major

  Amputation: 0 a year
    wrapped    1 x Saw
    surplus    0 a case
    today      10 surplus, from Major

  ON NO CARD TODAY

  Majr

  CARD CHANGES

  Hip
    wrapped    0 x Hook (was 1)

  Amputation
    remove     Major
    wrapped    1 x Saw (was 0)
  """

test "a procedure that's left out of the cards stops the run" {
  message = `cards.csv: "Hernia" has no row; if it opens no tray, give it one with the tray blank`
  expect Ward { ..clinic(), cards: "Hip,Major\nBiopsy,Minor\n" }.run() == stopped(2, [message])
}
