// Finds the question of a short key that best tells two species apart.
part proofs/separate

import json { Json }
import ./short_key { Next, Question, ShortKey }

// An answer that's given on the way to a question.
pub data Step { question: Int, answer: Text }

pub data Separation {
  question: Question,
  answers_for_first: List<Text>,
  answers_for_second: List<Text>,

  // The fewest answers that lead to the question. A species that keys out in several places may
  // only fit one of the question's answers if it fits these too, as when they say "male".
  route: List<Step>,
}

pub Separation is Json

// ## Terms for claims
// Whether any route from here ends at this species.
pub spec fn reaches(questions: [Question], next: Next, species: Str) -> Bool {
  decreases if next is :question(number) { max(questions.size + 1 - number, 0) } else { 0 }

  match next {
    :species(name) => name == species
    :question(number) => 1 <= number <= questions.size
      and any answer in questions[number - 1].answers {
        answer.to.is_after(number) and reaches(questions, answer.to, species)
      }
  }
}

spec fn has_no_loop(questions: [Question]) -> Bool {
  every at, question in questions {
    every answer in question.answers { answer.to.is_after(at + 1) }
  }
}

spec fn tells_apart(questions: [Question], question: Question, first: Str, second: Str) -> Bool {
  (any answer in question.answers { reaches(questions, answer.to, first) })
    and (any answer in question.answers { reaches(questions, answer.to, second) })
    and every answer in question.answers {
      not (reaches(questions, answer.to, first) and reaches(questions, answer.to, second))
    }
}

spec fn are_answers_toward(
  species: Str,
  texts: [Text],
  questions: [Question],
  question: Question,
) -> Bool {
  texts.size > 0 and every text in texts {
    any answer in question.answers {
      answer.text == text and reaches(questions, answer.to, species)
    }
  }
}

// ## The search
// A question separates two species if it has an answer for each, and none that leads to both. The
// best is the nearest to the start, since it takes the least for granted, and then the first.
// Returns none if they're the same species, or the key doesn't reach both.
pub fn best(key: ShortKey, first: Str, second: Str) -> Separation? {
  proved require has_no_loop(key.questions)
  claim if result is some(found) {
    key.questions.has(found.question)
      and tells_apart(key.questions, found.question, first, second)
      and are_answers_toward(first, found.answers_for_first, key.questions, found.question)
      and are_answers_toward(second, found.answers_for_second, key.questions, found.question)
  }

  claim if first != second
      and key.start is some(start)
      and reaches(key.questions, start, first)
      and reaches(key.questions, start, second) {
    result is not none
  } by {
    if key.start is some(start) { routes_part_somewhere(key.questions, start, first, second) }
  }

  (to_first, to_second) = (Leads.to(first, key.questions), Leads.to(second, key.questions))
  arrivals = arrivals_at(key.questions)

  var candidates = List<Int>()
  for at, question in key.questions {
    invariant every each in candidates {
      0 <= each < at and tells_apart(key.questions, key.questions[each], first, second)
    }

    invariant every each in 0..at {
      if tells_apart(key.questions, key.questions[each], first, second) { candidates.size > 0 }
    }

    if separates(question, to_first, to_second) { candidates.push(at) }
  }

  at = try candidates.min_by(each => arrivals[each]?.steps else 0)
  question = key.questions[at]
  Separation {
    question,
    answers_for_first: to_first.answers_of(question),
    answers_for_second: to_second.answers_of(question),
    route: route_to(at, key.questions, arrivals),
  }
}

fn separates(question: Question, to_first: Leads, to_second: Leads) -> Bool {
  question.answers.any(answer => to_first.has(answer.to))
    and question.answers.any(answer => to_second.has(answer.to))
    and not question.answers.any(answer => to_first.has(answer.to) and to_second.has(answer.to))
}

// Which questions can lead to one species, by their position.
type Leads { species: Text, from_question: List<Bool> }

fn Leads.to(species: Str, questions: [Question]) -> Leads {
  claim result.species == species and result.from_question.size == questions.size
  claim every at in 0..questions.size {
    result.from_question[at] == reaches(questions, :question(at + 1), species)
  }

  var leads = Leads { species, from_question: List.filled(questions.size, false) }
  for at, question in reverse questions {
    can_lead = question.answers.any(answer => leads.has(answer.to))
    leads.from_question[at] = can_lead
  }

  leads
}

fn Leads.has(self, next: Next) -> Bool {
  match next {
    :question(number) => @from_question[number - 1]
    :species(name) => name == @species
  }
}

fn Leads.answers_of(self, question: Question) -> List<Text> {
  question.answers.filter(answer => @has(answer.to)).map(answer => copy answer.text)
}

// The last step of a shortest route to a question, as the positions of a question and its answer.
data Arrival { steps: Int, from: Int, answer: Int }

// The first question has none.
fn arrivals_at(questions: [Question]) -> List<Arrival?> {
  var arrivals = List<Arrival?>.filled(questions.size, none)
  for from, question in questions {
    steps = (arrivals[from]?.steps else 0) + 1
    for position, answer in question.answers {
      :question(number) = answer.to else continue
      if arrivals[number - 1] is some(known) and known.steps <= steps { continue }
      arrivals[number - 1] = Arrival { steps, from, answer: position }
    }
  }

  arrivals
}

fn route_to(goal: Int, questions: [Question], arrivals: [Arrival?]) -> List<Step> {
  var route = List<Step>(), at = goal
  while arrivals[at] is some(arrival) {
    at = arrival.from
    route.push(Step {
      question: questions[at].number,
      answer: questions[at].answers[arrival.answer].text,
    })
  }

  route.reversed()
}
