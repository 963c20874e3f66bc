import random
import system { FakeDisk }
import ../sheet { Mistake }
import ./readings { plain_reading, quick_reading }

with Fs, Disk, FileInfo, FileControl = FakeDisk.new()

fn sample() -> List<Text> {
  [
    "\u{feff}Grams, instrument\r\n40,Clamp\r\n900, Saw\r\n,\r\n4294967295,\u{c9}carteur\r\n",
    "tray,instrument,quantity,emergency\nMinor,Saw,0,x\nMajor,Saw,1,\n\nMajor,clamp,65530,\n"
      + "MINOR,\"Clamp\", 2,\nmajor,\u{e9}carteur,1,\n\"Hip, \"\"left\"\"\",Saw,3,\n",
    "procedure,per_year\nHernia,120\nHip,0",
    "procedure,instrument,quantity,emergency\nHernia,Saw,2,\nHip,Saw,1,no\nHernia,Clamp,1, YES\n"
      + "Hernia,Clamp,0,yes\nhip,Saw,1,yes\n",
  ]
}

fn with_makes(more_rows: Str) -> List<Text> {
  var files = sample()
  files[0] = " Same_As,grams,instrument\n\u{e9}carteur ,7,Farabeuf\n,40,Clamp\n\u{a0},900,Saw\n,,\n"
    + "\"CLAMP\",45,Pean\n ,1,\u{c9}carteur\nClamp,35,Crile\n"
    + more_rows
  files
}

test "the files are read as the plain reader reads them, wherever they're cut" {
  expect quick_reading(sample(), each(1, 2, 7, 16, 17, 40, 4096)) == plain_reading(sample())
}

test "makes are read as the plain reader reads them, wherever they're cut" {
  hospital = quick_reading(with_makes(""), each(1, 7, 40, 4096)) else panic("it gave up")
  expect hospital.instruments.map(instrument => instrument.same_as) == [4, none, none, 1, none, 1]
  expect plain_reading(with_makes("")) == hospital
}

test "a same_as column for procedures is ignored, as an emergency column for trays is" {
  var files = sample()
  files[2] = "procedure,per_year,same_as\nHernia,120,Hip\nHip,0,Knee\n"
  expect quick_reading(files, 4096) == plain_reading(sample())
}

test "a wrong same_as is left to the plain reader" {
  files = with_makes(each("Sow,1,Rod\n", "rod,1,Rod\n", "Pean,1,Rod\n", "Pin,1,Rod\nSaw,1,Pin\n"))
  expect plain_reading(files) fails Mistake { .. }
  expect quick_reading(files, each(1, 4096)) is none
}

test "damaged files are read as the plain reader reads them, or given up" (seed: Int) {
  var rng = random.new(seed), files = if each(false, true) { with_makes("") } else { sample() }
  scraps: List<Text> = [
    "",
    ",",
    "\n",
    "\r",
    "\"",
    " ",
    "\t",
    "9",
    "a",
    "\u{feff}",
    "Hip,1\n",
    "\"\n\"",
  ]
  for _ in 0..=rng.below(2) {
    edit file = files[rng.below(4)]
    var bytes = file.into_bytes()
    at = rng.below(bytes.size)
    bytes.replace_range(at, at + rng.below(2), copy scraps[rng.below(scraps.size)].bytes)
    file = bytes.utf8_lossy()
  }

  if quick_reading(files, 1 + rng.below(200)) is some(hospital) {
    expect plain_reading(files) == hospital
  }
}

test "each kind of mistake is left to the plain reader" {
  mistakes: List<(Int, Text)> = [
    (0, "1,saw\n"),
    (0, "4294967296,Rod\n"),
    (1, "Major,Sow,1,\n"),
    (1, "Major,Saw,4,\n"),
    (1, "Big,Saw,65536,\n"),
    (1, " ,Saw,0,\n"),
    (1, "Major,Saw\n"),
    (2, "\nKnee,1\n"),
    (3, "Knee,Saw,0,\n"),
    (3, "Hip,Saw,0,maybe\n"),
    (3, "Hip,Clamp,65534,yes\n"),
  ]

  (sheet, row) = mistakes[each(0..11)]
  var files = sample()
  files[sheet] += row
  expect plain_reading(files) fails Mistake { .. }
  expect quick_reading(files, 50) is none
}

test "a line break inside a cell is refused, whether or not a piece ends there" {
  var files = sample()
  files[1] += "Major,Saw,1,\"see\nMajor,Saw,1,note\"\n"
  expect plain_reading(files) fails Mistake { .. }
  expect quick_reading(files, each(1, 4096)) is none
}

test "a line that runs past its piece's overhang is left to the plain reader, not cut short" {
  var files = sample()
  files[1] += "Major,Saw,1,{"x".repeat(5000)}\nMinor,Saw,1,\n"
  expect quick_reading(files, 500) is none
  expect quick_reading(files, 8000) == plain_reading(files)
}

test "a file that isn't UTF-8 is given up, in its heading or in a row" {
  _ = quick_reading(sample(), 50)
  at = each(30, 50)
  Fs.files["ward/trays.csv"][at] = 0xe9
  expect read_hospital("ward", 50) is none
}
