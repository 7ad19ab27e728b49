// Why a specimen that has one true answer to each question has one name, and why choosing changes
// no route to a chosen species.
part of reserve_key

proof fn has_one_name(
  keys: [LinkedKey],
  questions: [Question],
  next: short_key.Next,
  specimen: Specimen,
  mistaken: Specimen,
) {
  require every question in questions {
    keying.question_at(keys, question.source) is some(written) and reads_as(question, written)
  }

  require keying.has_one_true_answer(keys, specimen),
    mistaken.false_answers == specimen.false_answers
  require short_key.identifies(questions, next, specimen),
    short_key.identifies(questions, next, mistaken)
  decreases if next is :question(number) { max(questions.size + 1 - number, 0) } else { 0 }
  claim mistaken.species == specimen.species

  if next is :question(number) {
    question = questions[number - 1]
    if question.answers.first_where(each => specimen.fits(question.source, each.text))
        is some(answer) {
      has_one_name(keys, questions, answer.to, specimen, mistaken)
    }
  }
}

proof fn reaches_the_same(keys: [LinkedKey], start: Text, narrowed: Checklist, whole: Checklist) {
  require narrowed.reads_names_as(whole),
    every species in narrowed.included { whole.included.has(species) }
  claim every species in narrowed.included {
    keying.reaches(keys, narrowed, start, species) == keying.reaches(keys, whole, start, species)
  }

  spec first = keying.start_of(keys, start)
  prove every species in narrowed.included {
    every limit: Int {
      keying.has_route(keys, narrowed, first, [], species, limit)
        == keying.has_route(keys, whole, first, [], species, limit)
    }
  } by {
    has_same_routes(keys, narrowed, whole, first, species, limit)
  }
}

proof fn has_same_routes(
  keys: [LinkedKey],
  narrowed: Checklist,
  whole: Checklist,
  spot: keying.Spot,
  species: Text,
  limit: Int,
) {
  require narrowed.reads_names_as(whole),
    narrowed.included.has(species),
    whole.included.has(species)
  decreases max(limit, 0)
  claim keying.has_route(keys, narrowed, spot, [], species, limit)
    == keying.has_route(keys, whole, spot, [], species, limit)

  if limit > 0
      and spot is :question(source)
      and keying.question_at(keys, source) is some(question) {
    prove every answer in question.answers {
      next = keying.spot_of(keys, source.key, answer.to)
      keying.has_route(keys, narrowed, next, [], species, limit - 1)
        == keying.has_route(keys, whole, next, [], species, limit - 1)
    } by {
      has_same_routes(
        keys,
        narrowed,
        whole,
        keying.spot_of(keys, source.key, answer.to),
        species,
        limit - 1,
      )
    }
  }
}
