import ./samples { short_key_of }

fn between(first: Str, second: Str, shorthand: Str) -> Separation? {
  best(short_key_of(["a = {shorthand}"], ["Atta", "Boa", "Hyla", "Inga", "Puma"]), first, second)
}

fn number_between(first: Str, second: Str, shorthand: Str) -> Int? {
  between(first, second, shorthand)?.question.number
}

test "it's the question where the two routes part" {
  key = "1: Atta | 2; 2: 3 | Boa; 3: Hyla | Inga"
  found = between("Boa", "Inga", key) else panic("both are reached")
  expect found.question.number == 2
  expect found.answers_for_first == ["a2b"] and found.answers_for_second == ["a2a"]
  expect found.route == [Step { question: 1, answer: "a1b" }]
  expect number_between("Hyla", "Atta", key) == 1 and number_between("Hyla", "Inga", key) == 3
}

test "a question is passed over if one of its answers could still be either species" {
  expect number_between("Boa", "Hyla", "1: Boa | 2; 2: Boa | Hyla") == 2
}

test "of several, it's the nearest to the start, and then the first" {
  expect number_between("Boa", "Hyla", "1: 2 | 4; 2: Atta | 3; 3: Boa | Hyla; 4: Hyla | Boa") == 4
  expect number_between("Boa", "Hyla", "1: 2 | 3; 2: Boa | Hyla; 3: Hyla | Boa") == 2
}

test "nothing separates a species from itself, or from one that isn't reached" {
  expect between("Boa", "Boa", "1: Boa | Hyla") is none
  expect between("Boa", "Puma", "1: Boa | Hyla") is none
  expect between("Boa", "Puma", "1: Boa | Rana") is none
}

// Each pair gives an answer other words, as ("a1b", "a1a") makes it read like the one before it.
fn number_if_worded(shorthand: Str, changes: [(Str, Str)]) -> Int? {
  var key = short_key_of(["a = {shorthand}"], ["Atta", "Boa", "Hyla"])
  for edit question in key.questions {
    for edit answer in question.answers {
      for (before, after) in changes {
        if answer.text == before { answer.text = after }
      }
    }
  }

  best(key, "Boa", "Hyla")?.question.number
}

test "a question is passed over if it has the same words for both species" {
  expect number_if_worded("1: Boa | Hyla", [("a1b", "a1a")]) is none
  expect number_if_worded("1: Boa | Hyla", [("a1b", " A1A ")]) is none
  expect number_if_worded("1: 2 | 3; 2: Boa | Hyla; 3: Hyla | Boa", [("a2b", "a2a")]) == 3
  expect number_if_worded("1: Boa | Hyla | Atta", [("a1c", "a1a")]) == 1
  expect number_if_worded("1: Boa | Hyla | Boa", [("a1c", "a1a")]) == 1
}
