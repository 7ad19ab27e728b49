// Why any two species that a short key reaches have a question between them, and why the route to
// it is the shortest.
part of separate

// Follow answers that lead to both species for as long as there is one. The question where that
// stops tells them apart.
proof fn routes_part_somewhere(questions: [Question], next: Next, first: Str, second: Str) {
  require has_no_loop(questions)
  decreases if next is :question(number) { max(questions.size + 1 - number, 0) } else { 0 }
  claim if first != second
      and is_unambiguous(questions)
      and reaches(questions, next, first)
      and reaches(questions, next, second) {
    any question in questions { tells_apart(questions, question, first, second) }
  }

  if next is :question(number) and 1 <= number <= questions.size {
    answers = questions[number - 1].answers
    if answers.first_where(
      each => reaches(questions, each.to, first) and reaches(questions, each.to, second)
    ) is some(answer) {
      routes_part_somewhere(questions, answer.to, first, second)
    }
  }
}

// Each arrival is by an answer of a question before `done`, and is one step on from that question.
spec fn are_arrivals_from(questions: [Question], arrivals: [Arrival?], done: Int) -> Bool {
  arrivals.size == questions.size and every at, known in arrivals {
    if known is some(arrival) {
      0 <= arrival.from < min(at, done)
        and 0 <= arrival.answer < questions[arrival.from].answers.size
        and questions[arrival.from].answers[arrival.answer].to is :question(number)
        and number == at + 1
        and arrival.steps == (arrivals[arrival.from]?.steps else 0) + 1
    }
  }
}

spec fn arrives_within(arrivals: [Arrival?], next: Next, steps: Int) -> Bool {
  next is not :question(number)
    or (1 <= number <= arrivals.size
      and arrivals[number - 1] is some(arrival)
      and arrival.steps <= steps)
}

// No answer of a question before `done` gives a shorter way to where it leads.
spec fn are_relaxed(questions: [Question], arrivals: [Arrival?], done: Int) -> Bool {
  0 <= done <= min(questions.size, arrivals.size) and every from in 0..done {
    every answer in questions[from].answers {
      arrives_within(arrivals, answer.to, (arrivals[from]?.steps else 0) + 1)
    }
  }
}

spec fn are_arrivals(questions: [Question], arrivals: [Arrival?], done: Int) -> Bool {
  are_arrivals_from(questions, arrivals, done) and are_relaxed(questions, arrivals, done)
}

proof fn no_route_is_shorter(questions: [Question], arrivals: [Arrival?], route: [Step]) {
  require are_arrivals(questions, arrivals, questions.size)
  decreases route.size
  claim every at, arrival in arrivals {
    if is_route_to(questions, route, at + 1) { (arrival?.steps else 0) <= route.size }
  }

  if route.size > 0 {
    no_route_is_shorter(questions, arrivals, route[..route.size - 1])
  }
}

proof fn steps_make_a_route(questions: [Question], route: [Step], goal: Int) {
  require (route.first()?.question else goal) == 1
  require every i, step in route {
    is_step_to(questions, step, if i + 1 < route.size { route[i + 1].question } else { goal })
  }

  decreases route.size
  claim is_route_to(questions, route, goal)

  if route.last() is some(last) {
    steps_make_a_route(questions, route[..route.size - 1], last.question)
  }
}
