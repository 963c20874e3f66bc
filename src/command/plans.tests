// What a plan says when the folder has just the four required files.
import server/scenarios
import ./ward { Ward, printed }

with scenarios

fn ward_with_saw() -> Ward {
  Ward {
    procedures: "Hernia,100\nSternotomy,2\n",
    needs: "Hernia,Clamp,6,\nSternotomy,Clamp,6,no\nSternotomy,Saw,1,yes\n",
    has_emergency: true,
  }
}

test "the plan has the savings, the packing list and what's wrapped" {
  expect ward_with_saw().run() == printed(ward_plan)
}

test "quoted notes on one line, doubled quotes and CRLF change nothing" {
  needs = "procedure,instrument,quantity,emergency,note\r\nHernia,Clamp,6,no,\"curved, 7\"\"\"\r\n"
    + "Sternotomy,Clamp,6,no,\"\"\"\"\r\nSternotomy,Saw,1,yes,\"\"\"\"\r\n"
  expect Ward { ..ward_with_saw(), files: [("needs.csv", needs)] }.run() == printed(ward_plan)
}

// The figures here were worked out by hand.
const ward_plan = """
  SAVINGS

                                 Today   Revised   Saved
  Kinds of tray                      1         1       0
  Trays opened a year              102       102       0
  Instruments cleaned a year       918       614     304
    surplus                        304         0     304
    wrapped separately               0         2      -2
  Yearly cost                 1,371.00  1,223.00  148.00

  Prices: 0.50 to clean an instrument, 2.00 to wrap one, 6.00 to open a tray,
  and 300.00 a year for each kind of tray. Weight limit: 10,000 g.

  ACCEPTED CHANGES

         Count  Saved a year
  Trims      2        148.00

  PACKING LISTS

  Major: 6 instruments, 240 g
    Pack  Today  Instrument
       6      8  Clamp
       0      1  Saw

  RETIRED TRAYS

  None.

  WRAPPED SEPARATELY

  Packs a year  Today  Instrument
             2      0  Saw

  WHAT EACH PROCEDURE OPENS

  Hernia: 100 a year
    open       Major
    surplus    0 a case
    today      3 surplus, from Major

  Sternotomy: 2 a year
    open       Major
    wrapped    1 x Saw
    emergency  1 x Saw (included)
    surplus    0 a case
    today      2 surplus, from Major
  """

test "each of the four prices can be set" {
  ward = Ward {
    ..ward_with_saw(),
    needs: "Hernia,Clamp,6,no\nSternotomy,Clamp,6,no\nSternotomy,Saw,1,yes\n",
  }

  expect ward.run("--clean 0.75 --open 4 --wrap 3.50 --upkeep 120") == printed(plan_at_other_prices)
}

const plan_at_other_prices = """
  SAVINGS

                                 Today  Revised   Saved
  Kinds of tray                      1        1       0
  Trays opened a year              102      102       0
  Instruments cleaned a year       918      614     304
    surplus                        304        0     304
    wrapped separately               0        2      -2
  Yearly cost                 1,216.50   995.50  221.00

  Prices: 0.75 to clean an instrument, 3.50 to wrap one, 4.00 to open a tray,
  and 120.00 a year for each kind of tray. Weight limit: 10,000 g.

  ACCEPTED CHANGES

         Count  Saved a year
  Trims      2        221.00

  PACKING LISTS

  Major: 6 instruments, 240 g
    Pack  Today  Instrument
       6      8  Clamp
       0      1  Saw

  RETIRED TRAYS

  None.

  WRAPPED SEPARATELY

  Packs a year  Today  Instrument
             2      0  Saw

  WHAT EACH PROCEDURE OPENS

  Hernia: 100 a year
    open       Major
    surplus    0 a case
    today      3 surplus, from Major

  Sternotomy: 2 a year
    open       Major
    wrapped    1 x Saw
    emergency  1 x Saw (included)
    surplus    0 a case
    today      2 surplus, from Major
  """

test "a piece that costs the same on its tray as wrapped stays on the tray" {
  ward = Ward {
    instruments: "Clamp,40\nHook,20\n",
    trays: "Major,Clamp,6\nMajor,Hook,1\n",
    procedures: "Hip,80\nKnee,20\n",
    needs: "Hip,Clamp,6\nKnee,Clamp,6\nKnee,Hook,1\n",
  }

  expect ward.run() == printed(plan_with_hook_kept)
}

const plan_with_hook_kept = """
  SAVINGS

                                 Today   Revised  Saved
  Kinds of tray                      1         1      0
  Trays opened a year              100       100      0
  Instruments cleaned a year       700       700      0
    surplus                         80        80      0
    wrapped separately               0         0      0
  Yearly cost                 1,250.00  1,250.00   0.00

  Prices: 0.50 to clean an instrument, 2.00 to wrap one, 6.00 to open a tray,
  and 300.00 a year for each kind of tray. Weight limit: 10,000 g.

  ACCEPTED CHANGES

  None.

  PACKING LISTS

  Major: 7 instruments, 260 g
    Pack  Today  Instrument
       6      6  Clamp
       1      1  Hook

  RETIRED TRAYS

  None.

  WRAPPED SEPARATELY

  None.

  WHAT EACH PROCEDURE OPENS

  Hip: 80 a year
    open       Major
    surplus    1 a case
    today      1 surplus, from Major

  Knee: 20 a year
    open       Major
    surplus    0 a case
    today      0 surplus, from Major
  """

test "the plan names mergers, retirements and what no tray has" {
  ward = Ward {
    instruments: "Clamp,40\nSaw,900\nHook,9\nRod,5\n",
    trays: "A,Clamp,9\nB,Saw,2\nC,Saw,30\n",
    procedures: "Hip,100\nWart,7\n",
    needs: "Hip,Clamp,9\nHip,Saw,2\nWart,Hook,1\nWart,Rod,2\n",
  }

  expect ward.run().stdout.contains(
    each(
      "New choices of trays      1        200.00\nMergers                   1        700.00\n"
        + "Retirements               1        300.00\n",
      "A: 11 instruments, 2,160 g\n  merged with B\n",
      "RETIRED TRAYS\n\nC\n\n",
      "          14     14  Rod\n           7      7  Hook\n",
      "  today      0 surplus, from A + B\n",
      "  today      0 surplus, from no tray\n",
    )
  )
}

test "files with only their headings give an empty plan" {
  expect Ward { trays: "", procedures: "", needs: "" }.run().stdout.count("None.") == 5
  expect Ward { instruments: "", trays: "", procedures: "", needs: "" }.run() == printed(empty_plan)
}

const empty_plan = """
  SAVINGS

                              Today  Revised  Saved
  Kinds of tray                   0        0      0
  Trays opened a year             0        0      0
  Instruments cleaned a year      0        0      0
    surplus                       0        0      0
    wrapped separately            0        0      0
  Yearly cost                  0.00     0.00   0.00

  Prices: 0.50 to clean an instrument, 2.00 to wrap one, 6.00 to open a tray,
  and 300.00 a year for each kind of tray. Weight limit: 10,000 g.

  ACCEPTED CHANGES

  None.

  PACKING LISTS

  None.

  RETIRED TRAYS

  None.

  WRAPPED SEPARATELY

  None.

  WHAT EACH PROCEDURE OPENS

  None.
  """

test "a price that's negative or finer than a cent is refused" {
  expect Ward {}.run("--wrap {each("-1", "0.001", "1000001")}").exit_code == 2
}
