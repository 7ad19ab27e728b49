// Finds the question of a short key that best tells two species apart.
part proofs/separate

import json { Json }
import ./short_key { Next, Question, ShortKey }
import ./names

// An answer that's given on the way to a question.
pub data Step { question: Int, answer: Text }

pub data Separation {
  question: Question,
  answers_for_first: List<Text>,
  answers_for_second: List<Text>,

  // The fewest answers that lead to the question. A species that keys out in several places may
  // only fit one of the question's answers if it fits these too, as when they say "male".
  route: List<Step>,
}

pub Separation is Json

// ## Terms for claims
// Whether any route from here ends at this species.
pub spec fn reaches(questions: [Question], next: Next, species: Str) -> Bool {
  decreases if next is :question(number) { max(questions.size + 1 - number, 0) } else { 0 }

  match next {
    :species(name) => name == species
    :question(number) => 1 <= number <= questions.size
      and any answer in questions[number - 1].answers {
        answer.to.is_after(number) and reaches(questions, answer.to, species)
      }
  }
}

// Each answer that leads to a question leads to a later one that's there.
spec fn has_no_loop(questions: [Question]) -> Bool {
  every at, question in questions {
    every answer in question.answers {
      answer.to is not :question(next) or at + 1 < next <= questions.size
    }
  }
}

spec fn is_numbered(questions: [Question]) -> Bool {
  every at, question in questions { question.number == at + 1 }
}

// The step's question has an answer with those words, which leads to this question.
spec fn is_step_to(questions: [Question], step: Step, number: Int) -> Bool {
  1 <= step.question <= questions.size and any answer in questions[step.question - 1].answers {
    answer.text == step.answer and answer.to is :question(next) and next == number
  }
}

// These answers take the reader from question 1 to this one.
spec fn is_route_to(questions: [Question], route: [Step], number: Int) -> Bool {
  decreases route.size

  last = route.last() else return number == 1
  is_step_to(questions, last, number)
    and is_route_to(questions, route[..route.size - 1], last.question)
}

spec fn is_unambiguous(questions: [Question]) -> Bool {
  every question in questions {
    question.answers.all_distinct(answer => names.reading(answer.text))
  }
}

// It has an answer for each species. None leads to both, and none for one reads like one for the
// other.
spec fn tells_apart(questions: [Question], question: Question, first: Str, second: Str) -> Bool {
  (any answer in question.answers { reaches(questions, answer.to, first) })
    and (any answer in question.answers { reaches(questions, answer.to, second) })
    and every answer in question.answers {
      not (reaches(questions, answer.to, first) and reaches(questions, answer.to, second))
    }
    and every one in question.answers {
      every other in question.answers {
        if reaches(questions, one.to, first) and reaches(questions, other.to, second) {
          names.reading(one.text) != names.reading(other.text)
        }
      }
    }
}

spec fn are_answers_toward(
  species: Str,
  texts: [Text],
  questions: [Question],
  question: Question,
) -> Bool {
  texts.size > 0
    and every text in texts {
      any answer in question.answers {
        answer.text == text and reaches(questions, answer.to, species)
      }
    }
    and every answer in question.answers {
      if reaches(questions, answer.to, species) { texts.has(answer.text) }
    }
}

// ## The search
// The best of the questions that tell two species apart is the nearest to the start, since it takes
// the least for granted, and then the first. Returns none if they're the same species, if the key
// doesn't reach both, or if they only part at answers that read the same.
pub fn best(key: ShortKey, first: Str, second: Str) -> Separation? {
  proved require is_numbered(key.questions), has_no_loop(key.questions)
  proved require short_key.has_no_stray(key.questions)
  claim if result is some(found) {
    key.questions.has(found.question)
      and tells_apart(key.questions, found.question, first, second)
      and are_answers_toward(first, found.answers_for_first, key.questions, found.question)
      and are_answers_toward(second, found.answers_for_second, key.questions, found.question)
  }

  // The route leads to the question, and no question that tells them apart has a shorter one.
  claim if result is some(found) {
    is_route_to(key.questions, found.route, found.question.number)
  }

  claim if result is some(found) {
    every other in key.questions {
      every route: List<Step> {
        if tells_apart(key.questions, other, first, second)
            and is_route_to(key.questions, route, other.number) {
          found.route.size <= route.size
        }
      }
    }
  }

  claim if any question in key.questions { tells_apart(key.questions, question, first, second) } {
    result is not none
  }

  claim if first != second
      and is_unambiguous(key.questions)
      and key.start is some(start)
      and reaches(key.questions, start, first)
      and reaches(key.questions, start, second) {
    result is not none
  } by {
    if key.start is some(start) { routes_part_somewhere(key.questions, start, first, second) }
  }

  (to_first, to_second) = (Leads.to(first, key.questions), Leads.to(second, key.questions))
  arrivals = arrivals_at(key.questions)

  candidates = separating(key.questions, to_first, to_second)
  at = try nearest(candidates, arrivals)
  prove every route: List<Step> {
    every i in 0..key.questions.size {
      if is_route_to(key.questions, route, i + 1) { steps_to(arrivals, i) <= route.size }
    }
  } by {
    no_route_is_shorter(key.questions, arrivals, route)
  }

  question = key.questions[at]
  Separation {
    question,
    answers_for_first: to_first.answers_of(question),
    answers_for_second: to_second.answers_of(question),
    route: route_to(at, key.questions, arrivals),
  }
}

// The positions of the questions that tell the two species apart.
fn separating(questions: [Question], to_first: Leads, to_second: Leads) -> List<Int> {
  proved require has_no_loop(questions), to_first.is_of(questions), to_second.is_of(questions)
  claim every at in result { 0 <= at < questions.size }
  claim every at, question in questions {
    result.has(at) == tells_apart(questions, question, to_first.species, to_second.species)
  }

  var found = List<Int>()
  for at, question in questions {
    invariant every each in found { 0 <= each < at }
    invariant every each in 0..at {
      found.has(each)
        == tells_apart(questions, questions[each], to_first.species, to_second.species)
    }

    is_found = separates(question, to_first, to_second)
    prove every answer in question.answers {
      to_first.has(answer.to) == reaches(questions, answer.to, to_first.species)
        and to_second.has(answer.to) == reaches(questions, answer.to, to_second.species)
    }

    prove is_found == tells_apart(questions, question, to_first.species, to_second.species)
    if is_found { found.push(at) }
  }

  found
}

fn separates(question: Question, to_first: Leads, to_second: Leads) -> Bool {
  question.answers.any(answer => to_first.has(answer.to))
    and question.answers.any(answer => to_second.has(answer.to))
    and not question.answers.any(answer => to_first.has(answer.to) and to_second.has(answer.to))
    and not share_wording(to_first.answers_of(question), to_second.answers_of(question))
}

fn share_wording(ones: [Text], others: [Text]) -> Bool {
  claim result == any one in ones {
    any other in others { names.reading(one) == names.reading(other) }
  }

  readings = Set.of(ones.map(one => names.reading(one)))
  others.any(other => readings.has(names.reading(other)))
}

// Which questions can lead to one species, by their position.
type Leads { species: Text, from_question: List<Bool> }

spec fn Leads.is_of(self, questions: [Question]) -> Bool {
  @from_question.size == questions.size and every at in 0..questions.size {
    @from_question[at] == reaches(questions, :question(at + 1), @species)
  }
}

fn Leads.to(species: Str, questions: [Question]) -> Leads {
  claim result.species == species and result.is_of(questions)

  var leads = Leads { species, from_question: List.filled(questions.size, false) }
  for at, question in reverse questions {
    can_lead = question.answers.any(answer => leads.has(answer.to))
    leads.from_question[at] = can_lead
  }

  leads
}

fn Leads.has(self, next: Next) -> Bool {
  match next {
    :question(number) => @from_question[number - 1]
    :species(name) => name == @species
  }
}

fn Leads.answers_of(self, question: Question) -> List<Text> {
  question.answers.filter(answer => @has(answer.to)).map(answer => copy answer.text)
}

// The last step of a shortest route to a question, as the positions of a question and its answer.
data Arrival { steps: Int, from: Int, answer: Int }

fn steps_to(arrivals: [Arrival?], at: Int) -> Int { arrivals[at]?.steps else 0 }

fn nearest(candidates: [Int], arrivals: [Arrival?]) -> Int? {
  proved require every at in candidates { 0 <= at < arrivals.size }
  claim (result is none) == candidates.is_empty()
  claim if result is some(at) {
    candidates.has(at)
      and every other in candidates { steps_to(arrivals, at) <= steps_to(arrivals, other) }
  }

  candidates.min_by(at => steps_to(arrivals, at))
}

// The first question has none.
fn arrivals_at(questions: [Question]) -> List<Arrival?> {
  proved require has_no_loop(questions)
  claim are_arrivals(questions, result, questions.size)

  var arrivals = List<Arrival?>.filled(questions.size, none)
  for from, question in questions {
    steps = steps_to(arrivals, from) + 1
    for position, answer in question.answers {
      invariant are_arrivals_from(questions, arrivals, from + 1)
        and are_relaxed(questions, arrivals, from)
      invariant steps == steps_to(arrivals, from) + 1
      invariant every i in 0..position { arrives_within(arrivals, question.answers[i].to, steps) }

      :question(number) = answer.to else continue
      if arrivals[number - 1] is some(known) and known.steps <= steps { continue }
      arrivals[number - 1] = Arrival { steps, from, answer: position }
    }
  }

  arrivals
}

fn route_to(goal: Int, questions: [Question], arrivals: [Arrival?]) -> List<Step> {
  proved require is_numbered(questions), short_key.has_no_stray(questions)
  proved require 0 <= goal < questions.size, are_arrivals(questions, arrivals, questions.size)
  claim is_route_to(questions, result, goal + 1) and result.size == steps_to(arrivals, goal)

  var route = List<Step>(), at = goal
  while arrivals[at] is some(arrival) {
    invariant 0 <= at < questions.size
      and route.size + steps_to(arrivals, at) == steps_to(arrivals, goal)
    invariant at + 1 == (route.last()?.question else goal + 1)

    at = arrival.from
    route.push(Step {
      question: questions[at].number,
      answer: questions[at].answers[arrival.answer].text,
    })
  }

  proof steps_make_a_route(questions, route.reversed(), goal + 1)
  route.reversed()
}
