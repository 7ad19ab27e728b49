// Why a specimen that has one true answer to each question has one name.
part of reserve_key

proof fn has_one_name(
  keys: [LinkedKey],
  questions: [Question],
  next: short_key.Next,
  specimen: Specimen,
  mistaken: Specimen,
) {
  require every question in questions {
    keying.question_at(keys, question.source) is some(written) and reads_as(question, written)
  }

  require keying.has_one_true_answer(keys, specimen),
    mistaken.false_answers == specimen.false_answers
  require short_key.identifies(questions, next, specimen),
    short_key.identifies(questions, next, mistaken)
  decreases if next is :question(number) { max(questions.size + 1 - number, 0) } else { 0 }
  claim mistaken.species == specimen.species

  if next is :question(number) {
    question = questions[number - 1]
    if question.answers.first_where(each => specimen.fits(question.source, each.text))
        is some(answer) {
      has_one_name(keys, questions, answer.to, specimen, mistaken)
    }
  }
}
