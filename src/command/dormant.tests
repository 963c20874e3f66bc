// Plans with dormant procedures, which are unlocked and have 0 cases a year.
import server/scenarios
import ./ward { Ward, pick_list, printed }

with scenarios

test "a dormant procedure doesn't open a tray that has lost its saw" {
  ward = Ward {
    procedures: "Hernia,100\nAmputation,0\n",
    needs: "Hernia,Clamp,6\nAmputation,Saw,1\n",
  }

  plan = ward.run().stdout
  expect pick_list(plan, "Amputation")
    == "Amputation: 0 a year\n  wrapped    1 x Saw\n"
      + "  surplus    0 a case\n  today      8 surplus, from Major\n"
  expect plan.contains("Saved a year\nTrims      1        150.00\n\n")
}

test "a dormant procedure moves to the tray that now suits it" {
  ward = Ward {
    instruments: "Clamp,40\nSaw,300\nHook,20\n",
    trays: "Major,Clamp,8\nMajor,Saw,6\nBone,Saw,6\nBone,Hook,4\n",
    procedures: "Hip,200\nKnee,200\nRevision,0\n",
    needs: "Hip,Clamp,6\nKnee,Saw,6\nKnee,Hook,4\nRevision,Saw,6\nRevision,Clamp,1\n",
  }

  plan = ward.run().stdout
  expect pick_list(plan, "Revision")
    == "Revision: 0 a year\n  open       Bone\n  wrapped    1 x Clamp\n"
      + "  surplus    4 a case\n  today      7 surplus, from Major\n"
  expect plan.contains("Packs a year  Today  Instrument\n           0      0  Clamp\n\n")
  expect plan.contains("Saved a year\nTrims      1        800.00\n\n")
  expect plan.contains("Yearly cost                 5,400.00  4,600.00  800.00\n")
}

test "a tray that only a dormant procedure opens is retired" {
  ward = Ward {
    instruments: "Clamp,40\nHook,20\n",
    trays: "Major,Clamp,6\nENT,Hook,5\n",
    procedures: "Hip,200\nTracheotomy,0\n",
    needs: "Hip,Clamp,6\nTracheotomy,Hook,5\n",
    cards: "Hip,Major\nTracheotomy,ENT\n",
  }

  expect ward.run() == printed(plan_with_standby_retired)
}

const plan_with_standby_retired = """
  SAVINGS

                                 Today   Revised   Saved
  Kinds of tray                      2         1       1
  Trays opened a year              200       200       0
  Instruments cleaned a year     1,200     1,200       0
    surplus                          0         0       0
    wrapped separately               0         0       0
  Yearly cost                 2,400.00  2,100.00  300.00

  Prices: 0.50 to clean an instrument, 2.00 to wrap one, 6.00 to open a tray,
  and 300.00 a year for each kind of tray. Weight limit: 10,000 g.
  Today is from the cards. Locked trays: 0. Locked procedures: 0.

  ACCEPTED CHANGES

               Count  Saved a year
  Retirements      1        300.00

  PACKING LISTS

  Major: 6 instruments, 240 g
    Pack  Today  Instrument
       6      6  Clamp

  RETIRED TRAYS

  ENT

  WRAPPED SEPARATELY

  Packs a year  Today  Instrument
             0      0  Hook

  WHAT EACH PROCEDURE OPENS

  Hip: 200 a year
    open       Major
    surplus    0 a case
    today      0 surplus, from Major

  Tracheotomy: 0 a year
    wrapped    5 x Hook
    surplus    0 a case
    today      0 surplus, from ENT

  ON NO CARD TODAY

  None.

  CARD CHANGES

  Tracheotomy
    remove     ENT
    wrapped    5 x Hook (was 0)
  """

test "sixteen dormant procedures cost no savings" {
  dormant = List.filled_by(16, id => "Z{id}")
  ward = Ward {
    instruments: "Clamp,40\nHook,40\n",
    trays: "Major,Clamp,4\nMinor,Clamp,4\nHooks,Hook,5\n",
    procedures: dormant.map(name => "{name},0\n").join("") + "Hip,500\nKnee,10\n",
    needs: "Hip,Clamp,2\nHip,Hook,2\nKnee,Clamp,10\nKnee,Hook,2\n"
      + dormant.map(name => "{name},Clamp,2\n{name},Hook,2\n").join(""),
    cards: "Hip,Minor\nKnee,Major\nKnee,Hooks\n" + dormant.map(name => "{name},\n").join(""),
  }

  plan = ward.run().stdout
  expect plan.cut_text("\n\nWHAT EACH").0 == plan_with_dormant_procedures
  for name in dormant {
    expect pick_list(plan, "{name}:")
      == "{name}: 0 a year\n  open       Minor\n"
        + "  surplus    0 a case\n  today      0 surplus, from no tray"
  }
}

const plan_with_dormant_procedures = """
  SAVINGS

                                 Today   Revised     Saved
  Kinds of tray                      3         1         2
  Trays opened a year              520       510        10
  Instruments cleaned a year     3,150     2,120     1,030
    surplus                      1,030         0     1,030
    wrapped separately           1,060        80       980
  Yearly cost                 7,715.00  4,580.00  3,135.00

  Prices: 0.50 to clean an instrument, 2.00 to wrap one, 6.00 to open a tray,
  and 300.00 a year for each kind of tray. Weight limit: 10,000 g.
  Today is from the cards. Locked trays: 0. Locked procedures: 0.

  ACCEPTED CHANGES

                        Count  Saved a year
  Trims                     2        515.00
  New choices of trays      2      1,020.00
  Mergers                   1        840.00
  Retirements               1        760.00

  PACKING LISTS

  Minor: 4 instruments, 160 g
    merged with Hooks
    Pack  Today  Instrument
       2      4  Clamp
       2      5  Hook

  RETIRED TRAYS

  Major

  WRAPPED SEPARATELY

  Packs a year  Today  Instrument
            80     60  Clamp
  """
