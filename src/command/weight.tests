// The weight limit, and what the run says when it can't be kept.
import server/scenarios
import ./ward { Ward, clinic, printed, stopped, two_makes }

with scenarios

test "an overweight tray that can't be mended at a saving stops the plan" {
  ward = Ward { trays: "Major,Clamp,6\n" }
  expect ward.run("--max-grams 240").exit_code == 0
  expect ward.run("--max-grams 239") == stopped(1, [
    `"Major" weighs 240 g`,
    "no way was found to get under 239 g at a saving; split each tray above",
  ])
}

test "a locked tray over the weight limit stops the run, and no other is named" {
  ward = Ward {
    ..clinic(),
    trays: "Major,Saw,26\n" + each("", "Big,Saw,30\n"),
    procedures: "Hip,100\n",
    needs: "Hip,Saw,10\n",
    cards: "Hip,Major\n",
    locked: each("procedure,Hip\n", "tray,Major\n"),
  }

  expect ward.run() == stopped(1, [
    `"Major" weighs 10400 g`,
    "each tray above is locked, by name or by a procedure's card, and is over 10000 g",
  ])
}

test "a heavier make can't take a tray over the weight limit" {
  // At the Kelly clamp's weight, all four would seem to fit.
  ward = Ward { ..two_makes(pean: "70,Kelly clamp"), trays: "Minor,Pean clamp,4\nMinor,Hook,9\n" }
  expect ward.run("--max-grams 300") == printed(plan_with_heavier_make)
}

const plan_with_heavier_make = """
  SAVINGS

                                 Today   Revised   Saved
  Kinds of tray                      1         1       0
  Trays opened a year              100       100       0
  Instruments cleaned a year     1,300       600     700
    surplus                        700         0     700
    wrapped separately               0       100    -100
  Yearly cost                 1,550.00  1,400.00  150.00

  Prices: 0.50 to clean an instrument, 2.00 to wrap one, 6.00 to open a tray,
  and 300.00 a year for each kind of tray. Weight limit: 300 g.

  ACCEPTED CHANGES

         Count  Saved a year
  Trims      1        150.00

  PACKING LISTS

  Minor: 5 instruments, 270 g
    Pack  Today  Instrument
       3      4  Kelly clamp
       2      9  Hook

  RETIRED TRAYS

  None.

  WRAPPED SEPARATELY

  Packs a year  Today  Instrument
           100      0  Kelly clamp

  WHAT EACH PROCEDURE OPENS

  Hernia: 100 a year
    open       Minor
    wrapped    1 x Kelly clamp
    surplus    0 a case
    today      7 surplus, from Minor
  """

test "trays don't merge if the heavier make would take the new one over the limit" {
  ward = Ward {
    ..two_makes(pean: "50,Kelly clamp"),
    trays: "Major,Hook,3\nMinor,Pean clamp,8\n",
    procedures: "Hip,100\n",
    needs: "Hip,Kelly clamp,8\nHip,Hook,3\n",
    cards: "Hip,Major\nHip,Minor\n",
  }

  expect ward.run("--wrap 50 --max-grams 490").stdout.contains(": 11 instruments, 490 g\n")
  expect ward.run("--wrap 50 --max-grams 489").stdout.contains("CHANGES\n\nNone.\n\nPACKING")
}

test "a heavier make on another tray takes a locked tray over the limit" {
  ward = Ward {
    instruments: "Kelly clamp,40,\nPean clamp,70,Kelly clamp\n",
    trays: "Major,Kelly clamp,5\nMinor,Pean clamp,4\n",
    needs: "Hernia,Kelly clamp,4\n",
    locked: "tray,Major\n",
    has_same_as: true,
  }

  expect ward.run("--max-grams 300") == stopped(1, [
    `"Major" weighs 350 g, going by the heaviest makes`,
    "each tray above is locked, by name or by a procedure's card, and is over 300 g",
  ])
}

test "a refusal says which trays were weighed by their heaviest makes" {
  ward = Ward {
    ..two_makes(pean: "70,Kelly clamp"),
    trays: "Minor,Pean clamp,4\nMajor,Kelly clamp,5\nHooks,Hook,9\n",
    locked: "tray,Minor\ntray,Major\ntray,Hooks\n",
  }

  expect ward.run("--max-grams 250") == stopped(1, [
    `"Minor" weighs 280 g, going by the heaviest makes`,
    `"Major" weighs 350 g, going by the heaviest makes`,
    `"Hooks" weighs 270 g`,
    "each tray above is locked, by name or by a procedure's card, and is over 250 g",
  ])
}
