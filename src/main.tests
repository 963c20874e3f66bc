// These tests run the real main on a simulated machine.
import server/scenarios { CommandResult, run_command, write_file }

fn with_ward(scene: fn()) {
  scenarios.run(
    main,
    autostart: false,
    files: [
      ("ward/instruments.csv", "instrument,grams\nClamp,40\nSaw,900\n"),
      ("ward/trays.csv", "tray,instrument,quantity\nMajor,Clamp,8\nMajor,Saw,1\n"),
      ("ward/procedures.csv", "procedure,per_year\nHernia,100\n"),
      ("ward/needs.csv", "procedure,instrument,quantity\nHernia,Clamp,6\n"),
    ],
    scene,
  )
}

test "a file that's missing or has a mistake is named" with scenarios {
  with_ward(() => {
    expect run_command("ward").exit_code == 0
    expect run_command("x") == CommandResult {
      exit_code: 2,
      stderr: "trays: \"x/instruments.csv\": no such file or folder\n",
    }

    write_file("ward/needs.csv", "procedure,instrument,quantity\nHernia,Clmap,6\n")
    expect run_command("ward") == CommandResult {
      exit_code: 2,
      stderr: "trays: needs.csv: line 2: \"Clmap\" isn't in instruments.csv\n",
    }
  })
}
