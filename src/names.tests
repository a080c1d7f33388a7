import sim
import ./roster { mistake_in, whole_day }

test "a name is the same person however it's spaced or typed" {
  name = each(
    "Zoé  B",
    "Zoé\tB",
    "Zoé\u{a0}B",
    "Zoé\u{3000}B\u{a0}",
    "Zoé \u{200b} B",
    "\u{feff}Zo\u{ad}é B",
    "ZOE\u{301} b",
  )

  expect mistake_in("Zoé B,9:00-17:00\n{name},9:00-17:00")
    == "3: {unicode.trim(name)} already works 09:00–17:00"
  expect mistake_in("{name},9:00-17:00\nZoé B,9:00-17:00") == "3: Zoé B already works 09:00–17:00"
}

test "names that look different are different people" {
  name = each("Zoe B", "ZoéB", "Zoé B.", "Zoé C", "B Zoé", "Zoé")
  expect roster.read("name,shift\nZoé B,9:00-17:00\n{name},9:00-17:00\n", whole_day).size == 2
}

test "in any script, a name is the same person in capitals, in lower case and with loose accents" {
  for code in 0..0x20000 {
    char = Char.of(u32(code)) else continue
    name = "a{char}b"
    for other in [unicode.upper(name), unicode.lower(name), unicode.nfd(name)] {
      if other != name { expect person_named(other) == person_named(name) }
    }
  }
}

// Each row has the ways to type one letter, and no two rows are the same letter.
const letters: List<List<Text>> = [
  ["i", "I", "ı", "İ", "I\u{307}", "i\u{307}"],
  ["í", "Í", "ı\u{301}", "İ\u{301}"],
  ["ị", "Ị", "İ\u{323}"],
  ["ï", "Ï"],
  ["e", "E"],
  ["é", "É", "e\u{301}", "e\u{1}\u{301}"],
  ["ė", "Ė"],
  ["и", "И"],
  ["й", "Й"],
  ["ι", "Ι", "ί", "Ί", "ϊ", "Ϊ", "ΐ", "ἶ", "ι\u{301}", "ι\u{1}\u{301}"],
  ["ρ", "Ρ", "ῥ", "Ῥ"],
  ["σ", "ς", "Σ"],
]

type Letter = Int where 0 <= it < 12

fn typed(letter: Letter) -> Text {
  sim.one_of(letters[letter]) + sim.one_of(["", "", "\u{1a}", "\u{200b}"])
}

test "two names are one person just if they have the same letters" (first: Letter, last: Letter) {
  for one in 0..letters.size {
    for other in 0..letters.size {
      (a, b) = (typed(first) + typed(one) + typed(last), typed(first) + typed(other) + typed(last))
      expect mistake_in("{a},9:00-17:00\n{b},9:00-17:00")
        == if one == other { "3: {b} already works 09:00–17:00" } else { "none" }
    }
  }
}

test "a control character in a name is a space, or else nothing" {
  for code in 0..0xa0 {
    if 0x20 <= code < 0x7f { continue }

    char = Char(u8(code))
    expect person_named("Ana{char}B{char}") == if code is 9..=13 | 0x85 { "ana b" } else { "anab" }
    expect mistake_in("\"{char}\",9:00-17:00") == "2: the name is missing"
  }
}

test "a name that can't be seen is missing" {
  expect mistake_in("{each("\u{a0}", "\u{200b}")},9:00-17:00") == "2: the name is missing"
}
