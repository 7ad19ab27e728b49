import sim

// The proofs take species_id as the meaning of "the same species", so only tests can judge it.
type Letter = a | e | accented_e | n | n_with_tilde | hyphen
type Word = List<Letter> where 1 <= it.size <= 2
type Words = List<Word> where 1 <= it.size <= 3

fn ways_to_type(letter: Letter) -> List<Text> {
  match letter {
    :a => ["a", "A"]
    :e => ["e", "E"]
    :accented_e => ["é", "É", "e\u{301}", "E\u{301}"]
    :n => ["n", "N"]
    :n_with_tilde => ["ñ", "Ñ", "n\u{303}"]
    :hyphen => ["-"]
  }
}

fn typed(words: Words) -> Text {
  var text: Text = sim.one_of(["", " "])
  for at, word in words {
    if at > 0 { text.add(sim.one_of([" ", "   ", "\u{a0}", " \u{2003}"])) }
    for letter in word { text.add(sim.one_of(ways_to_type(letter))) }
  }

  text + sim.one_of(["", "\u{a0}"])
}

test "two names are one species just if they have the same words" (one: Words, other: Words) {
  expect species_id(typed(one)) == species_id(typed(one))
  expect (species_id(typed(one)) == species_id(typed(other))) == (one == other)
}
