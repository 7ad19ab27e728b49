// A shorthand for writing keys in tests.
import ./original { Answer, Destination, Question, Questions }

// Reads a key such as "1: 2 | @frogs; 2: Boa | Iguana". A number is a question, a word after @ is a
// key, and anything else is a species. The answers of question 2 of key k read "k2a" and "k2b".
pub fn questions_of(id: Str, shorthand: Str) -> Questions {
  shorthand.split(';').map(line => {
    (before, after) = line.cut(':')
    number = before.trim().to_int() else panic("a question begins with its number")

    var answers = List<Answer>()
    for place in (after else panic("a colon follows the number")).split('|') {
      letter = Char(u8(97 + answers.size))
      answers.push(Answer { text: "{id}{number}{letter}", to: destination_of(place.trim()) })
    }

    Question { number, text: "{id}{number}?", answers }
  })
}

fn destination_of(place: Str) -> Destination {
  if place.to_int() is some(number) { return :question(number) }
  if place.strip_prefix("@") is some(id) { :key(id) } else { :species(place) }
}
