// These tests run the real main on a simulated machine.
import server/scenarios { CommandResult, run_command, write_file }

fn with_ward(scene: fn()) {
  scenarios.run(
    main,
    autostart: false,
    files: [
      ("ward/instruments.csv", "instrument,grams\nClamp,40\nSaw,900\n"),
      ("ward/trays.csv", "tray,instrument,quantity\nMajor,Clamp,8\nMajor,Saw,1\n"),
      ("ward/procedures.csv", "procedure,per_year\nHernia,100\n"),
      ("ward/needs.csv", "procedure,instrument,quantity\nHernia,Clamp,6\n"),
    ],
    scene,
  )
}

fn pick_list(plan: Str, procedure: Str) -> Str {
  plan.split_text("\n\n").first_where(part => part.starts_with(procedure)) else panic("it's listed")
}

test "a procedure that's never done doesn't open a tray that has lost its saw" with scenarios {
  with_ward(() => {
    write_file("ward/procedures.csv", "procedure,per_year\nHernia,100\nAmputation,0\n")
    write_file(
      "ward/needs.csv",
      "procedure,instrument,quantity\nHernia,Clamp,6\nAmputation,Saw,1\n",
    )
    plan = run_command("ward").stdout
    expect pick_list(plan, "Amputation")
      == "Amputation: 0 a year\n  wrapped    1 x Saw\n"
        + "  surplus    0 a case\n  today      8 surplus, from Major\n"
    expect plan.contains("Saved a year\nTrims      1        150.00\n\n")
  })
}

test "a procedure that's never done moves to the tray that now suits it" with scenarios {
  with_ward(() => {
    write_file("ward/instruments.csv", "instrument,grams\nClamp,40\nSaw,300\nHook,20\n")
    write_file(
      "ward/trays.csv",
      "tray,instrument,quantity\nMajor,Clamp,8\nMajor,Saw,6\nBone,Saw,6\nBone,Hook,4\n",
    )

    write_file("ward/procedures.csv", "procedure,per_year\nHip,200\nKnee,200\nRevision,0\n")
    write_file(
      "ward/needs.csv",
      "procedure,instrument,quantity\nHip,Clamp,6\nKnee,Saw,6\nKnee,Hook,4\n"
        + "Revision,Saw,6\nRevision,Clamp,1\n",
    )

    plan = run_command("ward").stdout
    expect pick_list(plan, "Revision")
      == "Revision: 0 a year\n  open       Bone\n  wrapped    1 x Clamp\n"
        + "  surplus    4 a case\n  today      7 surplus, from Major\n"
    expect plan.contains("Packs a year  Today  Instrument\n           0      0  Clamp\n\n")
    expect plan.contains("Saved a year\nTrims      1        800.00\n\n")
    expect plan.contains("Yearly cost                 5,400.00  4,600.00  800.00\n")
  })
}

// `makes` has the rows of instruments.csv that come between the Kelly clamp and the hook.
fn write_makes(makes: Str) {
  write_file("ward/instruments.csv", "instrument,grams,same_as\nKelly clamp,40,\n{makes}Hook,30,\n")
}

// The tray has the Pean clamp, and the list asks for the Kelly clamp.
fn with_two_makes(scene: fn()) {
  with_ward(() => {
    write_makes("Pean clamp,40,Kelly clamp\n")
    write_file("ward/trays.csv", "tray,instrument,quantity\nMinor,Pean clamp,4\nMinor,Hook,2\n")
    write_file(
      "ward/needs.csv",
      "procedure,instrument,quantity\nHernia,Kelly clamp,4\nHernia,Hook,2\n",
    )
    scene()
  })
}

test "one make on the tray supplies another on the list" with scenarios {
  with_two_makes(() => {
    write_file("ward/cards.csv", "procedure,tray\nHernia,Minor\n")
    expect run_command("ward") == CommandResult { stdout: plan_with_another_make + "\n" }
  })
}

const plan_with_another_make = """
  SAVINGS

                                 Today   Revised  Saved
  Kinds of tray                      1         1      0
  Trays opened a year              100       100      0
  Instruments cleaned a year       600       600      0
    surplus                          0         0      0
    wrapped separately               0         0      0
  Yearly cost                 1,200.00  1,200.00   0.00

  Prices: 0.50 to clean an instrument, 2.00 to wrap one, 6.00 to open a tray,
  and 300.00 a year for each kind of tray. Weight limit: 10,000 g.
  Today is from the cards. Locked trays: 0. Locked procedures: 0.

  ACCEPTED CHANGES

  None.

  PACKING LISTS

  Minor: 6 instruments, 220 g
    Pack  Today  Instrument
       4      4  Kelly clamp
       2      2  Hook

  RETIRED TRAYS

  None.

  WRAPPED SEPARATELY

  None.

  WHAT EACH PROCEDURE OPENS

  Hernia: 100 a year
    open       Minor
    surplus    0 a case
    today      0 surplus, from Minor

  ON NO CARD TODAY

  None.

  CARD CHANGES

  None.
  """

test "three makes are listed in the named row's place, with their emergency marks" with scenarios {
  with_ward(() => {
    write_file(
      "ward/instruments.csv",
      "instrument,grams, Same_As\nPean clamp,40, KELLY CLAMP \nHook,30,  \n"
        + "Crile clamp,40,kelly clamp\nKelly clamp,40,\n",
    )
    write_file(
      "ward/trays.csv",
      "tray,instrument,quantity\nMinor,Pean clamp,3\nMinor,Kelly clamp,2\n"
        + "Minor,Hook,2\nMinor,crile clamp,4\n",
    )
    write_file(
      "ward/needs.csv",
      "procedure,instrument,quantity,emergency\nHernia,Kelly clamp,2,no\n"
        + "Hernia,Pean clamp,3,no\nHernia,Crile clamp,1,yes\nHernia,Hook,2,no\n",
    )
    expect run_command("ward") == CommandResult { stdout: plan_with_three_makes + "\n" }
  })
}

const plan_with_three_makes = """
  SAVINGS

                                 Today   Revised   Saved
  Kinds of tray                      1         1       0
  Trays opened a year              100       100       0
  Instruments cleaned a year     1,100       800     300
    surplus                        300         0     300
    wrapped separately               0         0       0
  Yearly cost                 1,450.00  1,300.00  150.00

  Prices: 0.50 to clean an instrument, 2.00 to wrap one, 6.00 to open a tray,
  and 300.00 a year for each kind of tray. Weight limit: 10,000 g.

  ACCEPTED CHANGES

         Count  Saved a year
  Trims      1        150.00

  PACKING LISTS

  Minor: 8 instruments, 300 g
    Pack  Today  Instrument
       2      2  Hook
       6      9  Kelly clamp

  RETIRED TRAYS

  None.

  WRAPPED SEPARATELY

  None.

  WHAT EACH PROCEDURE OPENS

  Hernia: 100 a year
    open       Minor
    emergency  1 x Kelly clamp (included)
    surplus    0 a case
    today      3 surplus, from Minor
  """

test "makes are trimmed together, and wrapped as the named instrument" with scenarios {
  with_two_makes(() => {
    write_file(
      "ward/trays.csv",
      "tray,instrument,quantity\nMinor,Kelly clamp,3\nMinor,Pean clamp,3\nMinor,Hook,2\n",
    )
    write_file("ward/procedures.csv", "procedure,per_year\nHernia,100\nHip,10\n")
    write_file(
      "ward/needs.csv",
      "procedure,instrument,quantity\nHernia,Kelly clamp,4\nHernia,Hook,2\n"
        + "Hip,Pean clamp,6\nHip,Hook,2\n",
    )
    write_file("ward/cards.csv", "procedure,tray\nHernia,Minor\nHip,Minor\n")
    expect run_command("ward") == CommandResult { stdout: plan_with_makes_trimmed + "\n" }
  })
}

const plan_with_makes_trimmed = """
  SAVINGS

                                 Today   Revised  Saved
  Kinds of tray                      1         1      0
  Trays opened a year              110       110      0
  Instruments cleaned a year       880       680    200
    surplus                        200         0    200
    wrapped separately               0        20    -20
  Yearly cost                 1,400.00  1,340.00  60.00

  Prices: 0.50 to clean an instrument, 2.00 to wrap one, 6.00 to open a tray,
  and 300.00 a year for each kind of tray. Weight limit: 10,000 g.
  Today is from the cards. Locked trays: 0. Locked procedures: 0.

  ACCEPTED CHANGES

         Count  Saved a year
  Trims      1         60.00

  PACKING LISTS

  Minor: 6 instruments, 220 g
    Pack  Today  Instrument
       4      6  Kelly clamp
       2      2  Hook

  RETIRED TRAYS

  None.

  WRAPPED SEPARATELY

  Packs a year  Today  Instrument
            20      0  Kelly clamp

  WHAT EACH PROCEDURE OPENS

  Hernia: 100 a year
    open       Minor
    surplus    0 a case
    today      2 surplus, from Minor

  Hip: 10 a year
    open       Minor
    wrapped    2 x Kelly clamp
    surplus    0 a case
    today      0 surplus, from Minor

  ON NO CARD TODAY

  None.

  CARD CHANGES

  Hip
    wrapped    2 x Kelly clamp (was 0)
  """

test "a tray is retired for one with another make" with scenarios {
  with_two_makes(() => {
    write_file(
      "ward/trays.csv",
      "tray,instrument,quantity\nMajor,Kelly clamp,8\nMajor,Hook,3\n"
        + "Minor,Pean clamp,8\nMinor,Hook,2\n",
    )
    write_file("ward/procedures.csv", "procedure,per_year\nHip,100\nHernia,100\n")
    write_file(
      "ward/needs.csv",
      "procedure,instrument,quantity\nHip,Kelly clamp,8\nHip,Hook,3\n"
        + "Hernia,Pean clamp,8\nHernia,Hook,2\n",
    )
    write_file("ward/cards.csv", "procedure,tray\nHip,Major\nHernia,Minor\n")
    expect run_command("ward") == CommandResult { stdout: plan_with_other_make_retired + "\n" }
  })
}

const plan_with_other_make_retired = """
  SAVINGS

                                 Today   Revised   Saved
  Kinds of tray                      2         1       1
  Trays opened a year              200       200       0
  Instruments cleaned a year     2,100     2,200    -100
    surplus                          0       100    -100
    wrapped separately               0         0       0
  Yearly cost                 2,850.00  2,600.00  250.00

  Prices: 0.50 to clean an instrument, 2.00 to wrap one, 6.00 to open a tray,
  and 300.00 a year for each kind of tray. Weight limit: 10,000 g.
  Today is from the cards. Locked trays: 0. Locked procedures: 0.

  ACCEPTED CHANGES

               Count  Saved a year
  Retirements      1        250.00

  PACKING LISTS

  Major: 11 instruments, 410 g
    Pack  Today  Instrument
       8      8  Kelly clamp
       3      3  Hook

  RETIRED TRAYS

  Minor

  WRAPPED SEPARATELY

  None.

  WHAT EACH PROCEDURE OPENS

  Hip: 100 a year
    open       Major
    surplus    0 a case
    today      0 surplus, from Major

  Hernia: 100 a year
    open       Major
    surplus    1 a case
    today      0 surplus, from Minor

  ON NO CARD TODAY

  None.

  CARD CHANGES

  Hernia
    remove     Minor
    add        Major
  """

test "a row with a blank same_as is an instrument in its own right" with scenarios {
  with_two_makes(() => {
    write_makes("Pean clamp,40,\n")
    write_file("ward/trays.csv", "tray,instrument,quantity\nMinor,Pean clamp,4\nMinor,Hook,6\n")
    write_file(
      "ward/needs.csv",
      "procedure,instrument,quantity\nHernia,Kelly clamp,4\nHernia,Hook,6\n",
    )
    write_file("ward/cards.csv", "procedure,tray\nHernia,Minor\n")
    expect run_command("ward") == CommandResult { stdout: plan_with_blank_same_as + "\n" }
  })
}

const plan_with_blank_same_as = """
  SAVINGS

                                 Today   Revised   Saved
  Kinds of tray                      1         1       0
  Trays opened a year              100       100       0
  Instruments cleaned a year     1,400     1,000     400
    surplus                        400         0     400
    wrapped separately             400       400       0
  Yearly cost                 2,400.00  2,200.00  200.00

  Prices: 0.50 to clean an instrument, 2.00 to wrap one, 6.00 to open a tray,
  and 300.00 a year for each kind of tray. Weight limit: 10,000 g.
  Today is from the cards. Locked trays: 0. Locked procedures: 0.

  ACCEPTED CHANGES

         Count  Saved a year
  Trims      1        200.00

  PACKING LISTS

  Minor: 6 instruments, 180 g
    Pack  Today  Instrument
       6      6  Hook
       0      4  Pean clamp

  RETIRED TRAYS

  None.

  WRAPPED SEPARATELY

  Packs a year  Today  Instrument
           400    400  Kelly clamp

  WHAT EACH PROCEDURE OPENS

  Hernia: 100 a year
    open       Minor
    wrapped    4 x Kelly clamp
    surplus    0 a case
    today      4 surplus, from Minor

  ON NO CARD TODAY

  None.

  CARD CHANGES

  None.
  """

test "a wrong same_as stops the run, with the first such line" with scenarios {
  (rows, message) = each(
    (
      "Pean clamp,40,Kelly clamp\nHook,30,\nCrile clamp,40,Kely clamp\n",
      `line 5: "Kely clamp" isn't in instruments.csv`,
    ),
    (
      "Crile clamp,40,Pean clamp\nPean clamp,40,Kelly clamp\nHook,30,Retractor\n",
      `line 3: same_as names "Pean clamp", which has a same_as too`,
    ),
    (
      "Pean clamp,40,Kelly clamp\nHook,30,hook\n",
      `line 4: same_as names "hook", which has a same_as too`,
    ),
  )

  with_two_makes(() => {
    write_file("ward/instruments.csv", "instrument,grams,same_as\nKelly clamp,40,\n" + rows)
    write_file("ward/cards.csv", "procedure,tray\nHernia,Minor\n")
    expect run_command("ward")
      == CommandResult { exit_code: 2, stderr: "trays: instruments.csv: {message}\n" }
  })
}

test "a tray that adds nothing to a merger is retired, and doesn't lend its name" with scenarios {
  with_ward(() => {
    write_file("ward/instruments.csv", "instrument,grams\nClamp,60\nHook,10\n")
    write_file("ward/trays.csv", "tray,instrument,quantity\nChest,Clamp,20\nEye,Hook,10\n")
    write_file("ward/procedures.csv", "procedure,per_year\nThoracotomy,1\nCataract,900\n")
    write_file(
      "ward/needs.csv",
      "procedure,instrument,quantity\nThoracotomy,Clamp,20\nCataract,Hook,10\n",
    )
    write_file("ward/cards.csv", "procedure,tray\nThoracotomy,Chest\nCataract,Eye\n")
    expect run_command("ward") == CommandResult { stdout: plan_with_chest_retired + "\n" }
  })
}

const plan_with_chest_retired = """
  SAVINGS

                                  Today    Revised   Saved
  Kinds of tray                       2          1       1
  Trays opened a year               901        900       1
  Instruments cleaned a year      9,020      9,020       0
    surplus                           0          0       0
    wrapped separately                0         20     -20
  Yearly cost                 10,516.00  10,250.00  266.00

  Prices: 0.50 to clean an instrument, 2.00 to wrap one, 6.00 to open a tray,
  and 300.00 a year for each kind of tray. Weight limit: 10,000 g.
  Today is from the cards. Locked trays: 0. Locked procedures: 0.

  ACCEPTED CHANGES

               Count  Saved a year
  Retirements      1        266.00

  PACKING LISTS

  Eye: 10 instruments, 100 g
    Pack  Today  Instrument
      10     10  Hook

  RETIRED TRAYS

  Chest

  WRAPPED SEPARATELY

  Packs a year  Today  Instrument
            20      0  Clamp

  WHAT EACH PROCEDURE OPENS

  Thoracotomy: 1 a year
    wrapped    20 x Clamp
    surplus    0 a case
    today      0 surplus, from Chest

  Cataract: 900 a year
    open       Eye
    surplus    0 a case
    today      0 surplus, from Eye

  ON NO CARD TODAY

  None.

  CARD CHANGES

  Thoracotomy
    remove     Chest
    wrapped    20 x Clamp (was 0)
  """

test "a merged tray is named after the tray that holds most of its list" with scenarios {
  with_ward(() => {
    write_file("ward/instruments.csv", "instrument,grams\nClamp,60\nHook,10\nScissors,30\n")
    write_file(
      "ward/trays.csv",
      "tray,instrument,quantity\nChest,Clamp,20\nChest,Scissors,2\nEye,Hook,10\n",
    )
    write_file("ward/procedures.csv", "procedure,per_year\nThoracotomy,1\nCataract,900\n")
    write_file(
      "ward/needs.csv",
      "procedure,instrument,quantity\nThoracotomy,Clamp,20\nThoracotomy,Scissors,2\nCataract,Hook,10\nCataract,Scissors,2\n",
    )
    write_file("ward/cards.csv", "procedure,tray\nThoracotomy,Chest\nCataract,Eye\n")
    expect run_command("ward") == CommandResult { stdout: plan_with_chest_merged + "\n" }
  })
}

const plan_with_chest_merged = """
  SAVINGS

                                  Today    Revised     Saved
  Kinds of tray                       2          1         1
  Trays opened a year               901        900         1
  Instruments cleaned a year     10,822     10,822         0
    surplus                           0          0         0
    wrapped separately            1,800         22     1,778
  Yearly cost                 15,017.00  11,155.00  3,862.00

  Prices: 0.50 to clean an instrument, 2.00 to wrap one, 6.00 to open a tray,
  and 300.00 a year for each kind of tray. Weight limit: 10,000 g.
  Today is from the cards. Locked trays: 0. Locked procedures: 0.

  ACCEPTED CHANGES

           Count  Saved a year
  Mergers      1      3,862.00

  PACKING LISTS

  Eye: 12 instruments, 160 g
    merged with Chest
    Pack  Today  Instrument
      10     10  Hook
       2      2  Scissors
       0     20  Clamp

  RETIRED TRAYS

  None.

  WRAPPED SEPARATELY

  Packs a year  Today  Instrument
            20      0  Clamp
             2  1,800  Scissors

  WHAT EACH PROCEDURE OPENS

  Thoracotomy: 1 a year
    wrapped    20 x Clamp
    wrapped    2 x Scissors
    surplus    0 a case
    today      0 surplus, from Chest

  Cataract: 900 a year
    open       Eye
    surplus    0 a case
    today      0 surplus, from Eye

  ON NO CARD TODAY

  None.

  CARD CHANGES

  Thoracotomy
    remove     Chest
    wrapped    20 x Clamp (was 0)
    wrapped    2 x Scissors (was 0)

  Cataract
    wrapped    0 x Scissors (was 2)
  """

test "the tray in use is kept, and its unused twin is retired" with scenarios {
  with_ward(() => {
    write_file("ward/instruments.csv", "instrument,grams\nClamp,40\n")
    write_file("ward/trays.csv", "tray,instrument,quantity\nMajor,Clamp,6\nOld major,Clamp,6\n")
    write_file("ward/procedures.csv", "procedure,per_year\nHip,200\n")
    write_file("ward/needs.csv", "procedure,instrument,quantity\nHip,Clamp,6\n")
    write_file("ward/cards.csv", "procedure,tray\nHip,Major\n")
    expect run_command("ward") == CommandResult { stdout: plan_with_twin_retired + "\n" }
  })
}

const plan_with_twin_retired = """
  SAVINGS

                                 Today   Revised   Saved
  Kinds of tray                      2         1       1
  Trays opened a year              200       200       0
  Instruments cleaned a year     1,200     1,200       0
    surplus                          0         0       0
    wrapped separately               0         0       0
  Yearly cost                 2,400.00  2,100.00  300.00

  Prices: 0.50 to clean an instrument, 2.00 to wrap one, 6.00 to open a tray,
  and 300.00 a year for each kind of tray. Weight limit: 10,000 g.
  Today is from the cards. Locked trays: 0. Locked procedures: 0.

  ACCEPTED CHANGES

               Count  Saved a year
  Retirements      1        300.00

  PACKING LISTS

  Major: 6 instruments, 240 g
    Pack  Today  Instrument
       6      6  Clamp

  RETIRED TRAYS

  Old major

  WRAPPED SEPARATELY

  None.

  WHAT EACH PROCEDURE OPENS

  Hip: 200 a year
    open       Major
    surplus    0 a case
    today      0 surplus, from Major

  ON NO CARD TODAY

  Old major

  CARD CHANGES

  None.
  """

test "a tray in use is trimmed in place of its twin, but never replaces a locked one"
    with scenarios {
  with_ward(() => {
    write_file("ward/instruments.csv", "instrument,grams\nClamp,40\nHook,20\nSaw,300\n")
    write_file(
      "ward/trays.csv",
      "tray,instrument,quantity\nMajor,Clamp,6\nMajor,Hook,2\nBone,Saw,5\nOld major,Clamp,6\nVendor,Saw,5\n",
    )
    write_file("ward/procedures.csv", "procedure,per_year\nHip,200\nKnee,150\n")
    write_file("ward/needs.csv", "procedure,instrument,quantity\nHip,Clamp,6\nKnee,Saw,5\n")
    write_file("ward/cards.csv", "procedure,tray\nHip,Major\nKnee,Bone\n")
    write_file("ward/locked.csv", "kind,name\ntray,Vendor\n")
    expect run_command("ward") == CommandResult { stdout: plan_with_two_twins + "\n" }
  })
}

const plan_with_two_twins = """
  SAVINGS

                                 Today   Revised   Saved
  Kinds of tray                      4         2       2
  Trays opened a year              350       350       0
  Instruments cleaned a year     2,350     1,950     400
    surplus                        400         0     400
    wrapped separately               0         0       0
  Yearly cost                 4,475.00  3,675.00  800.00

  Prices: 0.50 to clean an instrument, 2.00 to wrap one, 6.00 to open a tray,
  and 300.00 a year for each kind of tray. Weight limit: 10,000 g.
  Today is from the cards. Locked trays: 1. Locked procedures: 0.

  ACCEPTED CHANGES

               Count  Saved a year
  Trims            1        200.00
  Retirements      2        600.00

  PACKING LISTS

  Major: 6 instruments, 240 g
    Pack  Today  Instrument
       6      6  Clamp
       0      2  Hook

  Vendor: 5 instruments, 1,500 g
    locked
    Pack  Today  Instrument
       5      5  Saw

  RETIRED TRAYS

  Bone
  Old major

  WRAPPED SEPARATELY

  None.

  WHAT EACH PROCEDURE OPENS

  Hip: 200 a year
    open       Major
    surplus    0 a case
    today      2 surplus, from Major

  Knee: 150 a year
    open       Vendor
    surplus    0 a case
    today      0 surplus, from Bone

  ON NO CARD TODAY

  Old major
  Vendor

  CARD CHANGES

  Knee
    remove     Bone
    add        Vendor
  """

test "sixteen procedures that are never done cost no savings" with scenarios {
  with_ward(() => {
    rare = List.filled_by(16, id => "Z{id}")
    write_file("ward/instruments.csv", "instrument,grams\nClamp,40\nHook,40\n")
    write_file(
      "ward/trays.csv",
      "tray,instrument,quantity\nMajor,Clamp,4\nMinor,Clamp,4\nHooks,Hook,5\n",
    )
    write_file(
      "ward/procedures.csv",
      "procedure,per_year\n" + rare.map(name => "{name},0\n").join("") + "Hip,500\nKnee,10\n",
    )
    write_file(
      "ward/needs.csv",
      "procedure,instrument,quantity\nHip,Clamp,2\nHip,Hook,2\nKnee,Clamp,10\nKnee,Hook,2\n"
        + rare.map(name => "{name},Clamp,2\n{name},Hook,2\n").join(""),
    )
    write_file(
      "ward/cards.csv",
      "procedure,tray\nHip,Minor\nKnee,Major\nKnee,Hooks\n"
        + rare.map(name => "{name},\n").join(""),
    )

    plan = run_command("ward").stdout
    expect plan.cut_text("\n\nWHAT EACH").0 == plan_with_rare_procedures
    for name in rare {
      expect pick_list(plan, "{name}:")
        == "{name}: 0 a year\n  open       Minor\n  surplus    0 a case\n  today      0 surplus, from no tray"
    }
  })
}

const plan_with_rare_procedures = """
  SAVINGS

                                 Today   Revised     Saved
  Kinds of tray                      3         1         2
  Trays opened a year              520       510        10
  Instruments cleaned a year     3,150     2,120     1,030
    surplus                      1,030         0     1,030
    wrapped separately           1,060        80       980
  Yearly cost                 7,715.00  4,580.00  3,135.00

  Prices: 0.50 to clean an instrument, 2.00 to wrap one, 6.00 to open a tray,
  and 300.00 a year for each kind of tray. Weight limit: 10,000 g.
  Today is from the cards. Locked trays: 0. Locked procedures: 0.

  ACCEPTED CHANGES

                        Count  Saved a year
  Trims                     2        515.00
  New choices of trays      2      1,020.00
  Mergers                   1        840.00
  Retirements               1        760.00

  PACKING LISTS

  Minor: 4 instruments, 160 g
    merged with Hooks
    Pack  Today  Instrument
       2      4  Clamp
       2      5  Hook

  RETIRED TRAYS

  Major

  WRAPPED SEPARATELY

  Packs a year  Today  Instrument
            80     60  Clamp
  """
