// A reserve's short key, as its readers get it.
import json { Json }
import ./chart { Chart, Fork, Place, Source }
import ./prune

pub type Next = question(Int) | species(Text)
pub data Answer { text: Text, to: Next }
pub data Question { number: Int, text: Text?, source: Source, answers: List<Answer> }

pub data ShortKey {
  start: Next?,  // Question 1, or else the only species that's reached, if there is one.
  questions: List<Question>,
  unreachable: List<Text>,
}

pub ShortKey is Json { writes_null = true }

pub fn of(whole: Chart, local: [Text]) -> ShortKey {
  short = prune.to_local(whole, Set.of(local))
  count = short.forks.size

  // A chart has its start last, so it's numbered backwards.
  var questions = List<Question>()
  for number in 1..=count {
    questions.push(question_of(short.forks[count - number], number, count))
  }

  start = next_of(short.start, count)
  named = species_named(start, questions)
  ShortKey { start, questions, unreachable: local.filter(name => not named.has(name)) }
}

fn question_of(fork: Fork, number: Int, count: Size) -> Question {
  answers = fork.branches.map(branch => Answer {
    text: branch.text,
    to: next_of(branch.to, count) else panic("pruning leaves no branch that leads nowhere"),
  })

  Question { number, text: fork.text, source: fork.source, answers }
}

fn next_of(place: Place, count: Size) -> Next? {
  match place {
    :fork(at) => :question(count - at)
    :species(name) => :species(name)
    :nowhere => none
  }
}

fn species_named(start: Next?, questions: [Question]) -> Set<Text> {
  var named = Set<Text>()
  if start is some(:species(name)) { _ = named.add(name) }
  for question in questions {
    for answer in question.answers {
      if answer.to is :species(name) { _ = named.add(name) }
    }
  }

  named
}
