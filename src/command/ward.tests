// A small hospital's folder, for the tests here, which run the real main on a simulated machine.
import server/scenarios { CommandResult, run_command, write_file }
import ../main

// Each file's rows, without its heading.
pub data Ward {
  instruments: Text = "Clamp,40\nSaw,900\n",
  trays: Text = "Major,Clamp,8\nMajor,Saw,1\n",
  procedures: Text = "Hernia,100\n",
  needs: Text = "Hernia,Clamp,6\n",
  cards: Text? = none,
  locked: Text? = none,
  has_same_as: Bool = false,
  has_emergency: Bool = false,
  // Whole files by name, for unusual names and headings. They replace any of those above.
  files: List<(Text, Text)> = [],
}

// Each of its three procedures needs just what one of its two trays holds.
pub fn clinic() -> Ward {
  Ward {
    instruments: "Clamp,50\nHook,100\nSaw,400\nProbe,20\n",
    trays: "Major,Clamp,10\nMinor,Hook,8\n",
    procedures: "Hip,100\nHernia,200\nBiopsy,50\n",
    needs: "Hip,Clamp,10\nHernia,Hook,8\nBiopsy,Hook,8\n",
  }
}

// The tray has the Pean clamp, and the list asks for the Kelly clamp. `pean` is the rest of the
// former's row in instruments.csv.
pub fn two_makes(pean: Str = "40,Kelly clamp") -> Ward {
  Ward {
    instruments: "Kelly clamp,40,\nPean clamp,{pean}\nHook,30,\n",
    trays: "Minor,Pean clamp,4\nMinor,Hook,2\n",
    needs: "Hernia,Kelly clamp,4\nHernia,Hook,2\n",
    has_same_as: true,
  }
}

pub fn Ward.run(self, options: Str = "") -> CommandResult { @run_with("ward {options}") }

// The files are in ward/, whichever folder the arguments name.
pub fn Ward.run_with(self, arguments: Str) -> CommandResult {
  var result = CommandResult {}
  scenarios.run(main.main, autostart: false, () => {
    for name, text in @whole_files() { write_file("ward/{name}", text) }
    result = run_command(arguments)
  })

  result
}

fn Ward.whole_files(self) -> Map<Text, Text> {
  same_as = if @has_same_as { ",same_as" } else { "" }
  emergency = if @has_emergency { ",emergency" } else { "" }
  var files = Map<Text, Text>()
  files["instruments.csv"] = "instrument,grams{same_as}\n{@instruments}"
  files["trays.csv"] = "tray,instrument,quantity\n{@trays}"
  files["procedures.csv"] = "procedure,per_year\n{@procedures}"
  files["needs.csv"] = "procedure,instrument,quantity{emergency}\n{@needs}"
  if @cards is some(rows) { files["cards.csv"] = "procedure,tray\n{rows}" }
  if @locked is some(rows) { files["locked.csv"] = "kind,name\n{rows}" }
  for (name, text) in @files { files[name] = text }
  files
}

// A run that prints just this plan.
pub fn printed(plan: Str) -> CommandResult { CommandResult { stdout: "{plan}\n" } }

// A run that prints no plan, and gives just these lines as the reason.
pub fn stopped(exit_code: Int, lines: [Str]) -> CommandResult {
  CommandResult { exit_code, stderr: lines.map(line => "trays: {line}\n").join("") }
}

// The first of the plan's paragraphs that starts with the procedure's name.
pub fn pick_list(plan: Str, procedure: Str) -> Str {
  plan.split_text("\n\n").first_where(part => part.starts_with(procedure)) else panic("it's listed")
}
