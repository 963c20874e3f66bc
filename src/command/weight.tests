// The weight limit, and what the run says when it can't be kept.
import server/scenarios
import ./ward { Ward, clinic, pick_list, stopped, two_makes }

with scenarios

test "an overweight tray that can't be mended at a saving stops the plan" {
  ward = Ward { trays: "Major,Clamp,6\n" }
  expect ward.run("--max-grams 240").exit_code == 0
  expect ward.run("--max-grams 239") == stopped(1, [
    `"Major" weighs 240 g`,
    "no way was found to get under 239 g at a saving; split each tray above",
  ])
}

test "a locked tray over the weight limit stops the run, and no other is named" {
  ward = Ward {
    ..clinic(),
    trays: "Major,Saw,26\n" + each("", "Big,Saw,30\n"),
    procedures: "Hip,100\n",
    needs: "Hip,Saw,10\n",
    cards: "Hip,Major\n",
    locked: each("procedure,Hip\n", "tray,Major\n"),
  }

  expect ward.run() == stopped(1, [
    `"Major" weighs 10400 g`,
    "each tray above is locked, by name or by a procedure's card, and is over 10000 g",
  ])
}

test "a heavier make can't take a tray over the weight limit" {
  // At the Kelly clamp's weight, all four would seem to fit.
  ward = Ward { ..two_makes(pean: "70,Kelly clamp"), trays: "Minor,Pean clamp,4\nMinor,Hook,9\n" }
  plan = ward.run("--max-grams 300").stdout
  expect plan.contains("Minor: 5 instruments, 270 g\n")
  expect pick_list(plan, "Hernia").contains("wrapped    1 x Kelly clamp\n")
}

test "trays don't merge if the heavier make would take the new one over the limit" {
  ward = Ward {
    ..two_makes(pean: "50,Kelly clamp"),
    trays: "Major,Hook,3\nMinor,Pean clamp,8\n",
    procedures: "Hip,100\n",
    needs: "Hip,Kelly clamp,8\nHip,Hook,3\n",
    cards: "Hip,Major\nHip,Minor\n",
  }

  expect ward.run("--wrap 50 --max-grams 490").stdout.contains(": 11 instruments, 490 g\n")
  expect ward.run("--wrap 50 --max-grams 489").stdout.contains("CHANGES\n\nNone.\n\nPACKING")
}

test "a refusal says which trays were weighed by their heaviest makes" {
  ward = Ward {
    ..two_makes(pean: "70,Kelly clamp"),
    trays: "Minor,Pean clamp,4\nMajor,Kelly clamp,5\nHooks,Hook,9\n",
    locked: "tray,Minor\ntray,Major\ntray,Hooks\n",
  }

  expect ward.run("--max-grams 250") == stopped(1, [
    `"Minor" weighs 280 g, going by the heaviest makes`,
    `"Major" weighs 350 g, going by the heaviest makes`,
    `"Hooks" weighs 270 g`,
    "each tray above is locked, by name or by a procedure's card, and is over 250 g",
  ])
}
