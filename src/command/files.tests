// Which files are read, and what the run says about a mistake in one.
import random
import server/scenarios
import ./ward { Ward, stopped }

with scenarios

test "a file that's missing or has a mistake is named" {
  expect Ward {}.run_with("x") == stopped(2, [`"x/instruments.csv": no such file or folder`])
  expect Ward { needs: "Hernia,Clmap,6\n" }.run()
    == stopped(2, [`needs.csv: line 2: "Clmap" isn't in instruments.csv`])
}

test "a procedure whose only row has a quantity of 0 is refused" {
  ward = Ward {
    instruments: "Clamp,40\n",
    trays: "Major,Clamp,6\n",
    procedures: "Hip,200\nKnee,20\n",
    needs: "Hip,Clamp,6\nKnee,Clamp,0\n",
  }

  expect ward.run() == stopped(2, [`needs.csv: "Knee" requires nothing`])
}

test "emergency marks are read if their heading ends in a no-break space" {
  needs = "procedure,instrument,quantity,Emergency\u{a0}\nHernia,Clamp,6,\nHernia,Saw,1,yes\n"
  plan = Ward { files: [("needs.csv", needs)] }.run().stdout
  expect plan.contains("  emergency  1 x Saw (included)\n")
}

test "two ditto marks are refused, and don't hide the row between them" {
  needs = "procedure,instrument,quantity,emergency,note\n"
    + "Hip,Clamp,6,no,Dr Lee\nHip,Hook,4,no,\"\nHip,Saw,1,yes,\"\n"
  ward = Ward {
    instruments: "Clamp,40\nSaw,300\nHook,20\n",
    procedures: "Hip,200\n",
    files: [("needs.csv", needs)],
  }

  expect ward.run()
    == stopped(2, ["needs.csv: line 3: a cell has a line break; look for a stray quote"])
}

test "a note of two lines is refused" {
  trays =
    "tray,instrument,quantity,note\r\nMajor,Clamp,8,\"check the\r\nhinges\"\r\nMajor,Saw,1,\r\n"
  expect Ward { files: [("trays.csv", trays)] }.run()
    == stopped(2, ["trays.csv: line 2: a cell has a line break; look for a stray quote"])
}

test "a ditto mark for a tray's name is refused, and doesn't hide an overweight tray" {
  ward = Ward {
    instruments: "Saw,1000\nDrill,1000\n",
    trays: "Major,Saw,8\n\"\"\"\",Drill,8\n",
    procedures: "Hip,200\n",
    needs: "Hip,Saw,8\nHip,Drill,8\n",
  }

  expect ward.run()
    == stopped(2, ["trays.csv: line 3: the tray's name has no letter or digit; write it out"])
}

test "a tray's name may have just a digit, or be in another alphabet" {
  ward = Ward {
    instruments: "Clamp,40\nHook,20\n",
    trays: "#3,Clamp,6\nΟφθαλμός,Hook,10\n",
    procedures: "Hip,500\nCataract,900\n",
    needs: "Hip,Clamp,6\nCataract,Hook,10\n",
    cards: "Hip,#3\nCataract,Οφθαλμός\n",
  }

  plan = ward.run().stdout
  expect plan.contains("\n#3: 6 instruments, 240 g\n")
  expect plan.contains("\nΟφθαλμός: 10 instruments, 200 g\n")
}

test "a lock file with a capital letter stops the run" {
  expect Ward { cards: "Hernia,Major\n", files: [("Locked.csv", "kind,name\ntray,Major\n")] }.run()
    == stopped(2, ["Locked.csv: only locked.csv is read, so rename this file or remove it"])
}

test "no optional file is passed over, whichever of its letters are capitals" (seed: Int) {
  var rng = random.new(seed), ward = Ward {}, wrong = List<Text>()
  optional: List<(Text, Text)> = [
    ("cards.csv", "procedure,tray\nHernia,Major\n"),
    ("locked.csv", "kind,name\nprocedure,Hernia\n"),
  ]

  for (name, text) in optional {
    typed = name.char_list()
      .map(char => if rng.chance(0.1) { "{char}".upper_ascii() } else { "{char}" })
      .join("")
    ward.files.push((typed, text))
    if typed != name { wrong.push(typed) }
    if rng.chance(0.3) { ward.files.push((name, text)) }
  }

  // These differ in more than capitals.
  for other in ["Old Locked.csv", "Cards.csv.bak", "Locked.xlsx"] { ward.files.push((other, "")) }

  result = ward.run()
  if wrong.is_empty() {
    expect result.exit_code == 0
      and result.stdout.contains("Locked trays: 1. Locked procedures: 1.")
  } else {
    expect result.exit_code == 2 and result.stdout.is_empty()
    expect wrong.all(name => result.stderr.contains(name))
  }
}
