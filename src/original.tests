import ./samples { questions_of }

fn order_of(shorthand: Str) -> List<Int> { bottom_up(questions_of("k", shorthand)) }

test "each question comes after those that it leads to" {
  expect order_of("1: A | B") == [0]
  expect order_of("1: 2 | 4; 2: 3 | A; 3: B | C; 4: D | E") == [3, 2, 1, 0]
}

test "numbers may have gaps, and an answer may lead to a lower one if that makes no loop" {
  expect order_of("10: 20 | 35; 20: A | B; 35: 20 | C") == [1, 2, 0]
}

test "a key with a flaw is refused" {
  expect order_of("1: 2 | A; 2: B | C; 2: D | E") fails Flaw.repeated_number(2)
  expect order_of("1: 7 | A") fails Flaw.missing_question(7)
  expect order_of("1: A | B; 2: C | D") fails Flaw.unreached_question(2)
  expect order_of("1: 1 | A") fails Flaw.loop_through(1)
  expect order_of("1: 2 | A; 2: 3 | B; 3: 2 | C") fails Flaw.loop_through(2)
}

fn ambiguous_with(first: Wording, last: Wording) -> Number? {
  var questions = questions_of("k", "1: 5 | A; 5: B | C | D")
  questions[1].answers[0].text = first
  questions[1].answers[2].text = last
  ambiguous_question(questions)
}

test "a question is ambiguous if two of its own answers read the same" {
  expect ambiguous_with("Leaves hairy", "Leaves hairy") == 5
  expect ambiguous_with("Pecíolo largo", " peci\u{301}olo\nLARGO") == 5
  expect ambiguous_with("Leaves hairy", "Leaves hai\u{ad}ry\u{200b}") == 5
  expect ambiguous_with("Leaves hairy", "Leaves not hairy") is none
  expect ambiguous_with("Leaves < 5 cm", "Leaves > 5 cm") is none
  expect ambiguous_with("k1a", "k5?") is none  // Another question's answer, and its own text.
}

test "each linked key is listed once" {
  expect linked_keys(questions_of("k", "1: @b | 2; 2: @a | @b | C")) == ["b", "a"]
}
