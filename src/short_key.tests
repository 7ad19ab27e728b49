import ./samples { short_key_of }

// Each question as a line, such as "1. a1a 2, a1b Boa".
fn printed(key: ShortKey) -> List<Text> {
  key.questions.map(question => {
    answers = question.answers.map(answer => match answer.to {
      :question(number) => "{answer.text} {number}"
      :species(name) => "{answer.text} {name}"
    })

    "{question.number}. {answers.join(", ")}"
  })
}

test "questions are numbered in reading order, and linked keys follow in order of mention" {
  keys = [
    "a = 10: 20 | 40; 20: Inga | 30; 30: @c | Atta; 40: @b | Boa",
    "b = 1: Hyla | Rana",
    "c = 1: Puma | Tapirus",
  ]
  key = short_key_of(keys, ["Atta", "Boa", "Hyla", "Puma", "Rana", "Tapirus"])
  expect key.start == some(:question(1)) and key.unreachable.is_empty()
  expect printed(key) == [
    "1. a10a 2, a10b 3",
    "2. a30a 4, a30b Atta",
    "3. a40a 5, a40b Boa",
    "4. c1a Puma, c1b Tapirus",
    "5. b1a Hyla, b1b Rana",
  ]
}

test "local species that no key reaches are listed" {
  keys = ["a = 1: Boa | @gone | Inga", "b = 1: Hyla | Rana"]
  expect short_key_of(keys, ["Boa", "Hyla", "Inga", "Puma"]).unreachable == ["Hyla", "Puma"]
  expect short_key_of(keys, ["Boa", "Puma"])
    == ShortKey { start: :species("Boa"), questions: [], unreachable: ["Puma"] }
  expect short_key_of(keys, ["Puma"])
    == ShortKey { start: none, questions: [], unreachable: ["Puma"] }
  expect short_key_of(keys, []) == ShortKey { start: none, questions: [], unreachable: [] }
}
