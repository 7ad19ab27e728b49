// A shorthand for writing keys in tests, and what else several tests make their inputs with.
import random { Rng }
import ./chart { Chart, Place }
import ./checklist { Checklist }
import ./original { Answer, Destination, LinkedKey, Question, Questions }
import ./short_key { ShortKey }
import ./reserve_key

// Reads a key such as "1: 2 | @frogs; 2: Boa | Iguana". A number is a question, a word after @ is a
// key, and anything else is a species. The answers of question 2 of key k read "k2a" and "k2b".
pub fn questions_of(id: Str, shorthand: Str) -> Questions {
  shorthand.split(';').map(line => {
    (before, after) = line.cut(':')
    number = before.trim().to_int() else panic("a question begins with its number")

    var answers = List<Answer>()
    for place in (after else panic("a colon follows the number")).split('|') {
      letter = Char(u8(97 + answers.size))
      answers.push(Answer { text: "{id}{number}{letter}", to: destination_of(place.trim()) })
    }

    Question { number, text: "{id}{number}?", answers }
  })
}

fn destination_of(place: Str) -> Destination {
  if place.to_int() is some(number) { return :question(number) }
  if place.strip_prefix("@") is some(id) { :key(id) } else { :species(place) }
}

// Reads keys such as "all = 1: @frogs | Boa".
pub fn keys_of(lines: [Str]) -> List<LinkedKey> {
  lines.map(line => {
    (id, shorthand) = line.cut('=')
    LinkedKey { id: id.trim(), questions: questions_of(id.trim(), shorthand else panic("no =")) }
  })
}

// Writes out every route through a chart, as in "k1(Boa, k2(Hyla, -))". A dash leads nowhere.
pub fn outline(chart: Chart) -> Text { outline_from(chart, chart.start) }

fn outline_from(chart: Chart, place: Place) -> Text {
  match place {
    :nowhere => "-"
    :species(name) => name
    :fork(at) => {
      fork = chart.forks[at]
      branches = fork.branches.map(branch => outline_from(chart, branch.to))
      "{fork.source.key}{fork.source.question}({branches.join(", ")})"
    }
  }
}

// The short key that starts from the key "a".
pub fn short_key_of(lines: [Str], local: [Text]) -> ShortKey {
  reserve_key.of(keys_of(lines), "a", Checklist.of(local)).short
}

pub fn grass_species(count: Int) -> List<Text> { List.filled_by(count, i => "Grass sp{i + 1}") }

// The id and shorthand of each key from "grass-1" on. Each names one of grass_species, and links to
// all the others.
pub fn grass_tangle(count: Int) -> List<(Text, Text)> {
  ids: List<Text> = List.filled_by(count, i => "grass-{i + 1}")
  species = grass_species(count)
  List.filled_by(count, i => {
    links = ids.filter(id => id != ids[i]).map(id => "@{id}")
    (copy ids[i], "1: {species[i]} | {links.join(" | ")}")
  })
}

pub fn pick(edit rng: Rng, choices: [Text]) -> Text { choices[rng.below(choices.size)] }
