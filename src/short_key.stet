// A reserve's short key, as its readers get it.
part proofs/short_key

import json { Json }
import ./chart { Chart, Choice, Fork, Place, Source, Specimen }
import ./prune

pub type Next = question(Int) | species(Text)
pub data Answer { text: Text, to: Next }
pub data Question { number: Int, text: Text?, source: Source, answers: List<Answer> }

pub data ShortKey {
  start: Next?,  // Question 1, or else the only species that's reached, if there is one.
  questions: List<Question>,
  unreachable: List<Text>,
}

pub ShortKey is Json { writes_null = true }

// ## Terms for claims
pub spec fn Next.is_after(self, number: Int) -> Bool {
  self is not :question(next) or next > number
}

// Whether true answers can take the reader from here to the specimen's name.
pub spec fn identifies(questions: [Question], next: Next, specimen: Specimen) -> Bool {
  decreases if next is :question(number) { max(questions.size + 1 - number, 0) } else { 0 }

  match next {
    :species(name) => name == specimen.species
    :question(number) => 1 <= number <= questions.size
      and any answer in questions[number - 1].answers {
        answer.to.is_after(number)
          and specimen.fits(questions[number - 1].source, answer.text)
          and identifies(questions, answer.to, specimen)
      }
  }
}

// Whether some route from here to the species makes these choices in this order. It may make others
// between them.
pub spec fn has_route(questions: [Question], next: Next, choices: [Choice], species: Text) -> Bool {
  decreases if next is :question(number) { max(questions.size + 1 - number, 0) } else { 0 }

  match next {
    :species(name) => choices.is_empty() and name == species
    :question(number) => 1 <= number <= questions.size
      and any answer in questions[number - 1].answers {
        answer.to.is_after(number)
          and (has_route(questions, answer.to, choices, species)
            or (chart.begins_with(choices, questions[number - 1].source, answer.text)
              and has_route(questions, answer.to, choices[1..], species)))
      }
  }
}

pub spec fn ShortKey.names(self, specimen: Specimen) -> Bool {
  @start is some(first) and identifies(@questions, first, specimen)
}

pub spec fn ShortKey.reaches(self, species: Text) -> Bool {
  @start is some(first) and has_route(@questions, first, [], species)
}

pub spec fn Question.leads_to(self, number: Int) -> Bool {
  any answer in @answers { answer.to is :question(next) and next == number }
}

// An earlier question leads to each but the first.
pub spec fn has_no_stray(questions: [Question]) -> Bool {
  every at in 1..questions.size {
    any earlier in 0..at { questions[earlier].leads_to(at + 1) }
  }
}

// It's a later question that's there, or a local species.
spec fn leads_on(next: Next, number: Int, count: Int, local: [Text]) -> Bool {
  match next {
    :question(later) => number < later <= count
    :species(name) => local.has(name)
  }
}

// The reader starts at question 1, and can get from there to each of the others. The numbers have
// no gaps, and each answer leads to a higher one or to a local species. Each question separates
// something.
pub spec fn ShortKey.is_well_formed(self, local: [Text]) -> Bool {
  (@questions.is_empty() or @start == some(:question(1)))
    and (@start is not some(first) or leads_on(first, 0, @questions.size, local))
    and has_no_stray(@questions)
    and every at, question in @questions {
      question.number == at + 1
        and question.answers.size >= 2
        and every answer in question.answers { leads_on(answer.to, at + 1, @questions.size, local) }
        and any answer in question.answers { answer.to != question.answers[0].to }
    }
}

spec fn is_worded_as(question: Question, written: Fork) -> Bool {
  question.source == written.source
    and question.text == written.text
    and every answer in question.answers {
      any branch in written.branches { branch.text == answer.text }
    }
    and every i, answer in question.answers {
      every earlier in 0..i {
        prune.has_pair(written.branches, question.answers[earlier].text, answer.text)
      }
    }
}

spec fn is_named(name: Text, start: Next?, questions: [Question]) -> Bool {
  (start is some(:species(only)) and only == name) or any question in questions {
    any answer in question.answers { answer.to is :species(found) and found == name }
  }
}

// ## Making one
pub fn of(whole: Chart, local: [Text]) -> ShortKey {
  proved require whole.has_no_stray()

  // A specimen of a local species keeps its name, and that species isn't called unreachable.
  claim every specimen: Specimen {
    if local.has(specimen.species) and chart.identifies(whole.forks, whole.start, specimen) {
      result.names(specimen) and not result.unreachable.has(specimen.species)
    }
  }

  // No route is made up: each is one of the chart's, with some questions left out.
  claim every choices: List<Choice> {
    every species: Text {
      if result.start is some(start) and has_route(result.questions, start, choices, species) {
        chart.has_route(whole.forks, whole.start, choices, species)
      }
    }
  }

  // Each local species is either in the key or called unreachable.
  claim every name in local {
    result.unreachable.has(name) != is_named(name, result.start, result.questions)
  }

  claim every name in result.unreachable { local.has(name) }

  claim every name in local { result.unreachable.has(name) or result.reaches(name) }
  claim result.is_well_formed(local)
  claim every question in result.questions {
    any written in whole.forks { is_worded_as(question, written) }
  }

  short = prune.to_local(whole, Set.of(local))
  count = short.forks.size

  // A chart has its start last, so it's numbered backwards.
  var questions = List<Question>()
  for at in 0..count {
    invariant every i, question in questions {
      question.number == i + 1 and is_copy(question, short.forks[count - 1 - i], count)
    }

    questions.push(question_of(short.forks[count - 1 - at], at + 1, count))
  }

  start = next_of(short.start, count)
  proof numbering_leaves_no_stray(short, questions)
  prove every name in local {
    if is_named(name, start, questions) {
      start is some(next) and has_route(questions, next, [], name)
    }
  } by {
    prove every at in 0..questions.size {
      if has_route(questions, :question(at + 1), [], name) {
        has_route(questions, :question(1), [], name)
      }
    } by {
      route_goes_back_to_start(questions, at + 1, name)
    }

    prove every at, question in questions {
      every answer in question.answers {
        if answer.to is :species(found) and found == name {
          has_route(questions, answer.to, [], name)
            and has_route(questions, :question(at + 1), [], name)
        }
      }
    }
  }

  named = species_named(start, questions)
  prove every specimen: Specimen {
    if chart.identifies(short.forks, short.start, specimen) {
      start is some(next)
        and identifies(questions, next, specimen)
        and is_named(specimen.species, start, questions)
    }
  } by {
    if start is some(next) {
      numbering_keeps_names(short.forks, questions, count, short.start, next, specimen)
      identified_is_named(questions, next, specimen)
    }
  }

  prove every choices: List<Choice> {
    every species: Text {
      if start is some(next) and has_route(questions, next, choices, species) {
        chart.has_route(short.forks, short.start, choices, species)
      }
    }
  } by {
    if start is some(next) {
      numbering_invents_nothing(short, questions, count, short.start, next, choices, species)
    }
  }

  ShortKey { start, questions, unreachable: local.filter(name => not named.has(name)) }
}

fn question_of(fork: Fork, number: Int, count: Size) -> Question {
  claim result.number == number and is_copy(result, fork, count)

  answers = fork.branches.map(branch => Answer {
    text: branch.text,
    to: next_of(branch.to, count) else panic("pruning leaves no branch that leads nowhere"),
  })

  Question { number, text: fork.text, source: fork.source, answers }
}

fn next_of(place: Place, count: Size) -> Next? {
  match place {
    :fork(at) => :question(count - at)
    :species(name) => :species(name)
    :nowhere => none
  }
}

fn species_named(start: Next?, questions: [Question]) -> Set<Text> {
  claim every name: Text { result.has(name) == is_named(name, start, questions) }

  var named = Set<Text>()
  if start is some(:species(name)) { _ = named.add(name) }
  for question in questions {
    for answer in question.answers {
      if answer.to is :species(name) { _ = named.add(name) }
    }
  }

  named
}
