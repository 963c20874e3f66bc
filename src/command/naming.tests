// What a merged tray is called, and which of two twins is kept.
import server/scenarios
import ./ward { Ward, printed }

with scenarios

test "a tray that adds nothing to a merger is retired, and doesn't lend its name" {
  ward = Ward {
    instruments: "Clamp,60\nHook,10\n",
    trays: "Chest,Clamp,20\nEye,Hook,10\n",
    procedures: "Thoracotomy,1\nCataract,900\n",
    needs: "Thoracotomy,Clamp,20\nCataract,Hook,10\n",
    cards: "Thoracotomy,Chest\nCataract,Eye\n",
  }

  expect ward.run() == printed(plan_with_chest_retired)
}

const plan_with_chest_retired = """
  SAVINGS

                                  Today    Revised   Saved
  Kinds of tray                       2          1       1
  Trays opened a year               901        900       1
  Instruments cleaned a year      9,020      9,020       0
    surplus                           0          0       0
    wrapped separately                0         20     -20
  Yearly cost                 10,516.00  10,250.00  266.00

  Prices: 0.50 to clean an instrument, 2.00 to wrap one, 6.00 to open a tray,
  and 300.00 a year for each kind of tray. Weight limit: 10,000 g.
  Today is from the cards. Locked trays: 0. Locked procedures: 0.

  ACCEPTED CHANGES

               Count  Saved a year
  Retirements      1        266.00

  PACKING LISTS

  Eye: 10 instruments, 100 g
    Pack  Today  Instrument
      10     10  Hook

  RETIRED TRAYS

  Chest

  WRAPPED SEPARATELY

  Packs a year  Today  Instrument
            20      0  Clamp

  WHAT EACH PROCEDURE OPENS

  Thoracotomy: 1 a year
    wrapped    20 x Clamp
    surplus    0 a case
    today      0 surplus, from Chest

  Cataract: 900 a year
    open       Eye
    surplus    0 a case
    today      0 surplus, from Eye

  ON NO CARD TODAY

  None.

  CARD CHANGES

  Thoracotomy
    remove     Chest
    wrapped    20 x Clamp (was 0)
  """

test "a merged tray is named after the tray that holds most of its list" {
  ward = Ward {
    instruments: "Clamp,60\nHook,10\nScissors,30\n",
    trays: "Chest,Clamp,20\nChest,Scissors,2\nEye,Hook,10\n",
    procedures: "Thoracotomy,1\nCataract,900\n",
    needs: "Thoracotomy,Clamp,20\nThoracotomy,Scissors,2\nCataract,Hook,10\nCataract,Scissors,2\n",
    cards: "Thoracotomy,Chest\nCataract,Eye\n",
  }

  expect ward.run() == printed(plan_with_chest_merged)
}

const plan_with_chest_merged = """
  SAVINGS

                                  Today    Revised     Saved
  Kinds of tray                       2          1         1
  Trays opened a year               901        900         1
  Instruments cleaned a year     10,822     10,822         0
    surplus                           0          0         0
    wrapped separately            1,800         22     1,778
  Yearly cost                 15,017.00  11,155.00  3,862.00

  Prices: 0.50 to clean an instrument, 2.00 to wrap one, 6.00 to open a tray,
  and 300.00 a year for each kind of tray. Weight limit: 10,000 g.
  Today is from the cards. Locked trays: 0. Locked procedures: 0.

  ACCEPTED CHANGES

           Count  Saved a year
  Mergers      1      3,862.00

  PACKING LISTS

  Eye: 12 instruments, 160 g
    merged with Chest
    Pack  Today  Instrument
      10     10  Hook
       2      2  Scissors
       0     20  Clamp

  RETIRED TRAYS

  None.

  WRAPPED SEPARATELY

  Packs a year  Today  Instrument
            20      0  Clamp
             2  1,800  Scissors

  WHAT EACH PROCEDURE OPENS

  Thoracotomy: 1 a year
    wrapped    20 x Clamp
    wrapped    2 x Scissors
    surplus    0 a case
    today      0 surplus, from Chest

  Cataract: 900 a year
    open       Eye
    surplus    0 a case
    today      0 surplus, from Eye

  ON NO CARD TODAY

  None.

  CARD CHANGES

  Thoracotomy
    remove     Chest
    wrapped    20 x Clamp (was 0)
    wrapped    2 x Scissors (was 0)

  Cataract
    wrapped    0 x Scissors (was 2)
  """

test "of two trays that hold as much of the list, the one that more cases open gives the name" {
  ward = Ward {
    instruments: "Clamp,40\nHook,20\n",
    trays: "Clamps,Clamp,6\nHooks,Hook,6\n",
    procedures: "Hip,200\nKnee,10\n",
    needs: "Hip,Clamp,6\nHip,Hook,6\nKnee,Hook,6\n",
    cards: "Hip,Clamps\nHip,Hooks\nKnee,Hooks\n",
  }

  expect ward.run() == printed(plan_named_by_cases)
}

const plan_named_by_cases = """
  SAVINGS

                                 Today   Revised     Saved
  Kinds of tray                      2         1         1
  Trays opened a year              410       210       200
  Instruments cleaned a year     2,460     2,520       -60
    surplus                          0        60       -60
    wrapped separately               0         0         0
  Yearly cost                 4,290.00  2,820.00  1,470.00

  Prices: 0.50 to clean an instrument, 2.00 to wrap one, 6.00 to open a tray,
  and 300.00 a year for each kind of tray. Weight limit: 10,000 g.
  Today is from the cards. Locked trays: 0. Locked procedures: 0.

  ACCEPTED CHANGES

           Count  Saved a year
  Mergers      1      1,470.00

  PACKING LISTS

  Hooks: 12 instruments, 360 g
    merged with Clamps
    Pack  Today  Instrument
       6      6  Clamp
       6      6  Hook

  RETIRED TRAYS

  None.

  WRAPPED SEPARATELY

  None.

  WHAT EACH PROCEDURE OPENS

  Hip: 200 a year
    open       Hooks
    surplus    0 a case
    today      0 surplus, from Clamps + Hooks

  Knee: 10 a year
    open       Hooks
    surplus    6 a case
    today      0 surplus, from Hooks

  ON NO CARD TODAY

  None.

  CARD CHANGES

  Hip
    remove     Clamps
  """

test "the tray in use is kept, and its unused twin is retired" {
  ward = Ward {
    instruments: "Clamp,40\n",
    trays: "Major,Clamp,6\nOld major,Clamp,6\n",
    procedures: "Hip,200\n",
    needs: "Hip,Clamp,6\n",
    cards: "Hip,Major\n",
  }

  expect ward.run() == printed(plan_with_twin_retired)
}

const plan_with_twin_retired = """
  SAVINGS

                                 Today   Revised   Saved
  Kinds of tray                      2         1       1
  Trays opened a year              200       200       0
  Instruments cleaned a year     1,200     1,200       0
    surplus                          0         0       0
    wrapped separately               0         0       0
  Yearly cost                 2,400.00  2,100.00  300.00

  Prices: 0.50 to clean an instrument, 2.00 to wrap one, 6.00 to open a tray,
  and 300.00 a year for each kind of tray. Weight limit: 10,000 g.
  Today is from the cards. Locked trays: 0. Locked procedures: 0.

  ACCEPTED CHANGES

               Count  Saved a year
  Retirements      1        300.00

  PACKING LISTS

  Major: 6 instruments, 240 g
    Pack  Today  Instrument
       6      6  Clamp

  RETIRED TRAYS

  Old major

  WRAPPED SEPARATELY

  None.

  WHAT EACH PROCEDURE OPENS

  Hip: 200 a year
    open       Major
    surplus    0 a case
    today      0 surplus, from Major

  ON NO CARD TODAY

  Old major

  CARD CHANGES

  None.
  """

test "a tray in use is trimmed in place of its twin, but never replaces a locked one" {
  ward = Ward {
    instruments: "Clamp,40\nHook,20\nSaw,300\n",
    trays: "Major,Clamp,6\nMajor,Hook,2\nBone,Saw,5\nOld major,Clamp,6\nVendor,Saw,5\n",
    procedures: "Hip,200\nKnee,150\n",
    needs: "Hip,Clamp,6\nKnee,Saw,5\n",
    cards: "Hip,Major\nKnee,Bone\n",
    locked: "tray,Vendor\n",
  }

  expect ward.run() == printed(plan_with_two_twins)
}

const plan_with_two_twins = """
  SAVINGS

                                 Today   Revised   Saved
  Kinds of tray                      4         2       2
  Trays opened a year              350       350       0
  Instruments cleaned a year     2,350     1,950     400
    surplus                        400         0     400
    wrapped separately               0         0       0
  Yearly cost                 4,475.00  3,675.00  800.00

  Prices: 0.50 to clean an instrument, 2.00 to wrap one, 6.00 to open a tray,
  and 300.00 a year for each kind of tray. Weight limit: 10,000 g.
  Today is from the cards. Locked trays: 1. Locked procedures: 0.

  ACCEPTED CHANGES

               Count  Saved a year
  Trims            1        200.00
  Retirements      2        600.00

  PACKING LISTS

  Major: 6 instruments, 240 g
    Pack  Today  Instrument
       6      6  Clamp
       0      2  Hook

  Vendor: 5 instruments, 1,500 g
    locked
    Pack  Today  Instrument
       5      5  Saw

  RETIRED TRAYS

  Bone
  Old major

  WRAPPED SEPARATELY

  None.

  WHAT EACH PROCEDURE OPENS

  Hip: 200 a year
    open       Major
    surplus    0 a case
    today      2 surplus, from Major

  Knee: 150 a year
    open       Vendor
    surplus    0 a case
    today      0 surplus, from Bone

  ON NO CARD TODAY

  Old major
  Vendor

  CARD CHANGES

  Knee
    remove     Bone
    add        Vendor
  """
