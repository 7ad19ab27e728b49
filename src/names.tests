import sim
import unicode

// The proofs take species_id as the meaning of "the same species", so only tests can judge it.
type Letter = a | e | accented_e | n | n_with_tilde | hyphen
type Word = List<Letter> where 1 <= it.size <= 2
type Words = List<Word> where 1 <= it.size <= 3

fn ways_to_type(letter: Letter) -> List<Text> {
  match letter {
    :a => ["a", "A"]
    :e => ["e", "E"]
    :accented_e => ["é", "É", "e\u{301}", "E\u{301}"]
    :n => ["n", "N"]
    :n_with_tilde => ["ñ", "Ñ", "n\u{303}"]
    :hyphen => ["-"]
  }
}

fn typed(words: Words) -> Text {
  var text: Text = sim.one_of(["", " ", "\u{feff}"])
  for at, word in words {
    if at > 0 { text.add(sim.one_of([" ", "   ", "\u{a0}", " \u{2003}"])) }
    for letter in word { text.add(sim.one_of(ways_to_type(letter))) }
    text.add(sim.one_of(["", "\u{ad}", "\u{200b}"]))
  }

  text + sim.one_of(["", "\u{a0}"])
}

test "two names are one species just if they have the same words" (one: Words, other: Words) {
  expect species_id(typed(one)) == species_id(typed(one))
  expect (species_id(typed(one)) == species_id(typed(other))) == (one == other)
}

test "a name ignores each invisible character wherever it is, and extra spaces, and nothing else" {
  for code in 0..0xe_2000 {
    char = Char.of(u32(code)) else continue
    is_invisible = unicode.is_default_ignorable(char)
    expect (species_id("In{char}ga") == "inga") == is_invisible
    if not is_invisible and not char.is_space() { continue }

    expect species_id("{char} Inga {char} alba {char}") == "inga alba"
    expect (species_id("Isoe{char}\u{308}tes") == "isoëtes") == is_invisible
  }
}

test "a name only gives a genus if it's one word, alone or with sp. or spp." (words: Words) {
  genus = if words.size == 1 { some(species_id(typed(words))) } else { none }
  expect genus_alone(typed(words)) == genus

  space = sim.one_of([" ", "\u{a0}", " \u{200b} "])
  expect genus_alone("\u{200b} {typed(words)}{space}{sim.one_of(["sp.", "SPP. ", "s\u{ad}p."])}")
    == genus
  expect genus_alone("{typed(words)}{space}{sim.one_of(["sp", "L.", "sp. B", "sp. sp."])}") is none
}

expect genus_alone("\u{ad}") is none
