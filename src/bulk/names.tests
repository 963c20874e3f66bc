test "names are found whatever their case, spaces or accents' form, and keep their first spelling" {
  var names = Names.new()
  expect names.add("Mayo scissors") == 0 and names.add("\u{c9}carteur") == 1 and names.add("k") == 2
  expect names.add("MAYO SCISSORS") == 0 and names.find(" mayo Scissors\u{a0}") == 0
  expect names.find("e\u{301}carteur") == 1 and names.find("\u{212a}") == 2
  expect names.find(each("", "Mayo  scissors", "Ecarteur", "k\u{0}")) is none
  expect names.list == ["Mayo scissors", "\u{c9}carteur", "k"]
}

test "names that differ only in the bit that the hash ignores are told apart" {
  var names = Names.new()
  expect names.add("a[1]") == 0 and names.add("a\{1}") == 1 and names.find("A\{1}") == 1
}

test "every name is still found as the table grows" {
  var names = Names.new()
  for n in 0..300 { expect names.add("Clamp {n}") == u32(n) }
  for n in 0..300 { expect names.find("Clamp {n}") == u32(n) }
}

expect name_in(" Saw\t") == "Saw"
expect name_in(" ") is none and name_in("a\tb") is none and name_in("a\u{202e}b") is none
