// Why a specimen that has one true answer to each question has one name.
part of reserve_key

proof fn has_one_name(
  keys: [LinkedKey],
  questions: [Question],
  next: short_key.Next,
  specimen: Specimen,
  mistaken: Specimen,
) {
  require every question in questions {
    keying.question_at(keys, question.source) is some(written) and reads_as(question, written)
  }

  require keying.has_one_true_answer(keys, specimen),
    mistaken.false_answers == specimen.false_answers
  require short_key.identifies(questions, next, specimen),
    short_key.identifies(questions, next, mistaken)
  decreases if next is :question(number) { max(questions.size + 1 - number, 0) } else { 0 }
  claim mistaken.species == specimen.species

  if next is :question(number) {
    question = questions[number - 1]
    one_answer_fits(keys, question, specimen)
    if question.answers.first_where(each => specimen.fits(question.source, each.text))
        is some(answer) {
      has_one_name(keys, questions, answer.to, specimen, mistaken)
    }
  }
}

proof fn one_answer_fits(keys: [LinkedKey], question: Question, specimen: Specimen) {
  require keying.question_at(keys, question.source) is some(written) and reads_as(question, written)
  require keying.has_one_true_answer(keys, specimen)
  claim every i, answer in question.answers {
    every earlier in 0..i {
      not (specimen.fits(question.source, answer.text)
        and specimen.fits(question.source, question.answers[earlier].text))
    }
  }

  if keying.position_of(keys, question.source.key) is some(at)
      and keying.question_at(keys, question.source) is some(same) {
    prove keys[at].questions.has(same)
      and question.source == chart.Source { key: keys[at].id, question: same.number }
  }
}
