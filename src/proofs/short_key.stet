// Why numbering a chart changes none of its routes.
part of short_key

spec fn is_numbering(next: Next, place: Place, count: Int) -> Bool {
  match place {
    :fork(at) => next is :question(number) and number == count - at
    :species(name) => next is :species(same) and same == name
    :nowhere => false
  }
}

spec fn is_copy(question: Question, fork: Fork, count: Int) -> Bool {
  question.source == fork.source
    and question.text == fork.text
    and question.answers.size == fork.branches.size
    and every i, branch in fork.branches {
      question.answers[i].text == branch.text
        and is_numbering(question.answers[i].to, branch.to, count)
    }
}

proof fn numbering_keeps_names(
  forks: [Fork],
  questions: [Question],
  limit: Int,
  place: Place,
  next: Next,
  specimen: Specimen,
) {
  require questions.size == forks.size, 0 <= limit <= forks.size
  require every i, question in questions {
    is_copy(question, forks[forks.size - 1 - i], forks.size)
  }

  require is_numbering(next, place, forks.size), chart.identifies(forks[..limit], place, specimen)
  decreases limit
  claim identifies(questions, next, specimen)

  if place is :fork(at) {
    question = questions[forks.size - 1 - at]
    prove every i, branch in forks[at].branches {
      if chart.identifies(forks[..at], branch.to, specimen) {
        question.answers[i].to.is_after(forks.size - at)
          and identifies(questions, question.answers[i].to, specimen)
      }
    } by {
      numbering_keeps_names(forks, questions, at, branch.to, question.answers[i].to, specimen)
    }
  }
}

proof fn numbering_invents_nothing(
  short: Chart,
  questions: [Question],
  limit: Int,
  place: Place,
  next: Next,
  choices: [Choice],
  species: Text,
) {
  require questions.size == short.forks.size, 0 <= limit <= short.forks.size
  require every i, question in questions {
    is_copy(question, short.forks[short.forks.size - 1 - i], short.forks.size)
  }

  require is_numbering(next, place, short.forks.size), place.is_below(limit)
  decreases limit
  claim if has_route(questions, next, choices, species) {
    chart.has_route(short.forks[..limit], place, choices, species)
  }

  if place is :fork(at) {
    question = questions[short.forks.size - 1 - at]
    prove every i, answer in question.answers {
      to = short.forks[at].branches[i].to
      (not has_route(questions, answer.to, choices, species)
          or chart.has_route(short.forks[..at], to, choices, species))
        and (choices.is_empty()
          or not has_route(questions, answer.to, choices[1..], species)
          or chart.has_route(short.forks[..at], to, choices[1..], species))
    } by {
      onward = short.forks[at].branches[i].to
      numbering_invents_nothing(short, questions, at, onward, answer.to, choices, species)
      if choices.size > 0 {
        numbering_invents_nothing(short, questions, at, onward, answer.to, choices[1..], species)
      }
    }
  }
}

proof fn identified_is_named(questions: [Question], next: Next, specimen: Specimen) {
  require identifies(questions, next, specimen)
  decreases if next is :question(number) { max(questions.size + 1 - number, 0) } else { 0 }
  claim is_named(specimen.species, next, questions)

  if next is :question(number) {
    answers = questions[number - 1].answers
    if answers.first_where(
      each => each.to.is_after(number) and identifies(questions, each.to, specimen)
    ) is some(answer) {
      identified_is_named(questions, answer.to, specimen)
    }
  }
}

proof fn numbering_leaves_no_stray(short: Chart, questions: [Question]) {
  require short.has_no_stray(), questions.size == short.forks.size
  require every i, question in questions {
    is_copy(question, short.forks[short.forks.size - 1 - i], short.forks.size)
  }

  claim has_no_stray(questions)
  claim questions.is_empty() or (short.start is :fork(at) and at == short.forks.size - 1)

  count = short.forks.size
  prove every at in 1..count {
    any earlier in 0..at { questions[earlier].leads_to(at + 1) }
  } by {
    prove chart.is_led_to(short.forks, count - 1 - at)
  }
}

proof fn route_goes_back_to_start(questions: [Question], number: Int, species: Text) {
  require has_no_stray(questions), 1 <= number <= questions.size
  decreases number
  claim if has_route(questions, :question(number), [], species) {
    has_route(questions, :question(1), [], species)
  }

  prove every earlier in 0..number - 1 {
    if questions[earlier].leads_to(number)
        and has_route(questions, :question(number), [], species) {
      has_route(questions, :question(1), [], species)
    }
  } by {
    route_goes_back_to_start(questions, earlier + 1, species)
  }
}
