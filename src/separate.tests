import ./samples { short_key_of }

fn between(first: Str, second: Str, shorthand: Str) -> Separation? {
  best(short_key_of(["a = {shorthand}"], ["Atta", "Boa", "Hyla", "Inga", "Puma"]), first, second)
}

fn number_between(first: Str, second: Str, shorthand: Str) -> Int? {
  between(first, second, shorthand)?.question.number
}

test "it's the question where the two routes part" {
  key = "1: Atta | 2; 2: 3 | Boa; 3: Hyla | Inga"
  found = between("Boa", "Inga", key) else panic("both are reached")
  expect found.question.number == 2
  expect found.answers_for_first == ["a2b"] and found.answers_for_second == ["a2a"]
  expect found.route == [Step { question: 1, answer: "a1b" }]
  expect number_between("Hyla", "Atta", key) == 1 and number_between("Hyla", "Inga", key) == 3
}

test "a question is passed over if one of its answers could still be either species" {
  expect number_between("Boa", "Hyla", "1: Boa | 2; 2: Boa | Hyla") == 2
}

test "of several, it's the nearest to the start, and then the first" {
  expect number_between("Boa", "Hyla", "1: 2 | 4; 2: Atta | 3; 3: Boa | Hyla; 4: Hyla | Boa") == 4
  expect number_between("Boa", "Hyla", "1: 2 | 3; 2: Boa | Hyla; 3: Hyla | Boa") == 2
}

test "nothing separates a species from itself, or from one that isn't reached" {
  expect between("Boa", "Boa", "1: Boa | Hyla") is none
  expect between("Boa", "Puma", "1: Boa | Hyla") is none
  expect between("Boa", "Puma", "1: Boa | Rana") is none
}
