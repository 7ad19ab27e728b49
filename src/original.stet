// An identification key as its specialist wrote it.
import graph
import json { Json }
import unicode
import ./names { Name, NewName, Slug }

// Postgres can't store a NUL.
pub type Wording = Text
  where not unicode.trim(it).is_empty() and not it.bytes.has(0),
    "can't be blank or have a NUL character"

pub type Number = Int where 1 <= it <= 1_000_000

// An answer leads to a question of the same key, to the start of a key, or to a species.
pub type Destination = question(Number) | key(Slug) | species(Name)
pub data Answer { text: Wording, to: Destination }
pub type Answers = List<Answer> where it.size >= 2, "must have at least two answers"

// Many keys have no text for a question, and only word its answers.
pub data Question { number: Number, text: Wording? = none, answers: Answers }
pub Question is Json

// The reader starts at the first of them.
pub type Questions = List<Question> where it.size >= 1, "must have at least one question"

// A key from the library. It has no flaw, since the library refuses those.
pub data LinkedKey { id: Text, questions: Questions }

// The ids of a key, and of one that an answer of its leads to.
pub data Link is Json { from: Text, to: Text }

// The types of questions again, for a key that's about to be saved. Older keys may have text that
// nobody can see, and are read with the types above, so those can't refuse it.
pub type NewWording = Wording where names.is_visible(it), "can't be blank or have a NUL character"
pub type NewDestination = question(Number) | key(Slug) | species(NewName)
pub data NewAnswer { text: NewWording, to: NewDestination }
pub type NewAnswers = List<NewAnswer> where it.size >= 2, "must have at least two answers"
pub data NewQuestion { number: Number, text: NewWording? = none, answers: NewAnswers }
pub NewQuestion is Json
pub type NewQuestions = List<NewQuestion> where it.size >= 1, "must have at least one question"

pub fn NewQuestion.to_saved(self) -> Question {
  answers = @answers.map(answer => Answer {
    text: answer.text,
    to: match answer.to {
      :question(number) => :question(number)
      :key(id) => :key(id)
      :species(name) => :species(name)
    },
  })

  Question { number: @number, text: @text, answers }
}

pub type Flaw =
  | repeated_number(Int)
  | missing_question(Int)
  | unreached_question(Int)
  | loop_through(Int)

// Whether an answer of one of these questions leads there.
pub spec fn has_answer_to(questions: [Question], to: Destination) -> Bool {
  any question in questions {
    any answer in question.answers { answer.to == to }
  }
}

// Returns the questions' positions in an order that has each after all those that it leads to, so
// the start comes last. Backwards, it reads as a printed key does, with a first answer's questions
// before a second's. It fails if the key has a flaw.
pub fn bottom_up(questions: Questions) -> List<Int> {
  claim if succeeds { questions.all_distinct(question => question.number) }
  claim if succeeds {
    result.last() == some(0) and result.all_distinct(position => position)
  }

  claim if succeeds {
    every position in 0..questions.size { result.has(position) }
  }

  claim if succeeds { are_led_to(questions, result) }
  claim if succeeds {
    every position in 1..questions.size {
      has_answer_to(questions, :question(questions[position].number))
    }
  }

  var position_of = Map<Int, Int>()
  for position, question in questions {
    invariant every before in 0..position {
      position_of.get(questions[before].number) == some(before)
    }

    if position_of.has(question.number) { fail Flaw.repeated_number(question.number) }
    position_of[question.number] = position
  }

  var steps = List<(Int, Int)>()
  for position, question in questions {
    for answer in reverse question.answers {
      :question(number) = answer.to else continue
      steps.push((position, position_of.get(number) else fail Flaw.missing_question(number)))
    }
  }

  order = match take graph.dependency_order<Int>([0], steps) {
    :sorted(positions) => positions
    :cycle(positions) => fail Flaw.loop_through(questions[positions[0]].number)
  }

  reached = Set.of(order)
  for position, question in questions {
    if not reached.has(position) { fail Flaw.unreached_question(question.number) }
  }

  // The graph library's sort isn't proved, so what the proofs need of it is checked.
  if order.last() != some(0) { panic("the start comes last") }
  if reached.size != order.size { panic("no question comes twice") }
  check_each_is_led_to(questions, order)

  order
}

// Each question in the order but the last is led to by one that comes later in it.
pub spec fn are_led_to(questions: [Question], order: [Int]) -> Bool {
  every position in order { 0 <= position < questions.size } and every i in 0..order.size - 1 {
    any later in i + 1..order.size { questions[order[later]].leads_to(questions[order[i]].number) }
  }
}

pub spec fn Question.leads_to(self, number: Int) -> Bool {
  any answer in @answers { answer.to is :question(next) and next == number }
}

fn check_each_is_led_to(questions: [Question], order: [Int]) {
  claim are_led_to(questions, order)

  var led_to = Set<Int>()
  for i, position in reverse order {
    invariant are_led_to(questions, order[i..])
    invariant every number in led_to {
      any later in i..order.size { questions[order[later]].leads_to(number) }
    }

    question = questions[position]
    if i < order.size - 1 and not led_to.has(question.number) {
      panic("an answer leads to each question that was reached")
    }

    for answer in question.answers {
      if answer.to is :question(number) { _ = led_to.add(number) }
    }
  }
}

// Finds a question that has two answers which read the same, so that a reader couldn't choose
// between them. It isn't a Flaw, because keys that were saved with one still have to be followed.
pub fn ambiguous_question(questions: [Question]) -> Number? {
  claim (result is none) == every question in questions {
    question.answers.all_distinct(answer => names.reading(answer.text))
  }

  for question in questions {
    readings = Map.of(question.answers, answer => (names.reading(answer.text), ()))
    if readings.size < question.answers.size { return question.number }
  }

  none
}

pub spec fn LinkedKey.uses_name(self, name: Text) -> Bool {
  any question in @questions {
    any answer in question.answers { answer.to is :species(used) and used == name }
  }
}

pub spec fn links_to(questions: [Question], id: Text) -> Bool {
  any question in questions {
    any answer in question.answers { answer.to is :key(to) and to == id }
  }
}

// The keys that these questions hand the reader on to, each once, in order of their first mention.
pub fn linked_keys(questions: [Question]) -> List<Text> {
  claim every id: Text { result.has(id) == links_to(questions, id) }
  claim result.all_distinct(id => id)

  var linked = Set<Text>()
  for done, question in questions {
    for seen, answer in question.answers {
      invariant every id: Text {
        linked.has(id)
          == (links_to(questions[..done], id)
            or any other in question.answers[..seen] { other.to is :key(to) and to == id })
      }

      if answer.to is :key(id) { _ = linked.add(id) }
    }
  }

  linked.keys()
}
