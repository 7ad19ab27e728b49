// Why any two species that a short key reaches have a question between them.
part of separate

// Follow answers that lead to both species for as long as there is one. The question where that
// stops tells them apart.
proof fn routes_part_somewhere(questions: [Question], next: Next, first: Str, second: Str) {
  require has_no_loop(questions)
  decreases if next is :question(number) { max(questions.size + 1 - number, 0) } else { 0 }
  claim if first != second
      and is_unambiguous(questions)
      and reaches(questions, next, first)
      and reaches(questions, next, second) {
    any question in questions { tells_apart(questions, question, first, second) }
  }

  if next is :question(number) and 1 <= number <= questions.size {
    answers = questions[number - 1].answers
    if answers.first_where(
      each => reaches(questions, each.to, first) and reaches(questions, each.to, second)
    ) is some(answer) {
      routes_part_somewhere(questions, answer.to, first, second)
    }
  }
}
