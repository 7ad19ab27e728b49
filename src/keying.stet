// Terms for claims: how a reader gets through the original keys, by following their links.
import ./chart { Choice, Source, Specimen, begins_with }
import ./checklist { Checklist }
import ./original { Destination, Link, LinkedKey, Question }

// Where a reader is: at a question, at a species, or at a link to a key that isn't there.
pub spec type Spot = question(Source) | species(Text) | lost

pub spec fn position_of(keys: [LinkedKey], id: Text) -> Int? {
  keys.find_where(key => key.id == id)
}

pub spec fn question_at(keys: [LinkedKey], source: Source) -> Question? {
  at = try position_of(keys, source.key)
  keys[at].questions.first_where(question => question.number == source.question)
}

// No other question has the same key and number.
pub spec fn is_only_question(keys: [LinkedKey], source: Source) -> Bool {
  every key in keys {
    every question in key.questions {
      if key.id == source.key and question.number == source.question {
        question_at(keys, source) == some(question)
      }
    }
  }
}

pub spec fn first_question(key: LinkedKey) -> Source {
  Source { key: key.id, question: key.questions[0].number }
}

pub spec fn start_of(keys: [LinkedKey], id: Text) -> Spot {
  if position_of(keys, id) is some(at) { :question(first_question(keys[at])) } else { :lost }
}

// Where an answer of the key `from` sends the reader.
pub spec fn spot_of(keys: [LinkedKey], from: Text, to: Destination) -> Spot {
  match to {
    :question(number) => :question(Source { key: from, question: number })
    :key(id) => start_of(keys, id)
    :species(name) => :species(name)
  }
}

// Whether an answer with this name leads to that species. One that isn't on the list has no other
// names.
pub spec fn is_name_of(list: Checklist, name: Text, species: Text) -> Bool {
  list.stands_for(name, species) or (name == species and not list.included.has(name))
}

// Whether some route from here to the species makes these choices in this order, and asks at most
// `limit` questions. It may make other choices between them.
pub spec fn has_route(
  keys: [LinkedKey],
  list: Checklist,
  spot: Spot,
  choices: [Choice],
  species: Text,
  limit: Int,
) -> Bool {
  decreases max(limit, 0)

  match spot {
    :lost => false
    :species(name) => choices.is_empty() and is_name_of(list, name, species)
    :question(source) => limit > 0
      and question_at(keys, source) is some(question)
      and any answer in question.answers {
        next = spot_of(keys, source.key, answer.to)
        has_route(keys, list, next, choices, species, limit - 1)
          or (begins_with(choices, source, answer.text)
            and has_route(keys, list, next, choices[1..], species, limit - 1))
      }
  }
}

// Whether any answers lead from the start of this key to the species.
pub spec fn reaches(keys: [LinkedKey], list: Checklist, start: Text, species: Text) -> Bool {
  any limit: Int {
    has_route(keys, list, start_of(keys, start), [], species, limit)
  }
}

// Whether an answer of this question has a name that stands for the species.
pub spec fn names_species(
  keys: [LinkedKey],
  list: Checklist,
  source: Source,
  species: Text,
) -> Bool {
  question_at(keys, source) is some(question) and any answer in question.answers {
    answer.to is :species(name) and list.stands_for(name, species)
  }
}

// Whether at most this many links lead from the key `start` to the key `id`.
pub spec fn is_within(keys: [LinkedKey], start: Text, id: Text, limit: Int) -> Bool {
  decreases max(limit + 1, 0)

  limit >= 0
    and (id == start or any key in keys {
      original.links_to(key.questions, id) and is_within(keys, start, key.id, limit - 1)
    })
}

// Whether it takes more links to get to where this one leads than to where it's from.
pub spec fn leads_further(keys: [LinkedKey], start: Text, link: Link) -> Bool {
  any limit: Int {
    is_within(keys, start, link.from, limit) and not is_within(keys, start, link.to, limit)
  }
}

// Whether an answer of the key `from` follows one of these links.
pub spec fn is_cut(cut: [Link], from: Text, to: Destination) -> Bool {
  to is :key(id) and any link in cut { link.from == from and link.to == id }
}

// Whether true answers can take the reader from here to the specimen's name, by at most this many
// questions and no link in `cut`. They may go round a circle of keys on the way.
pub spec fn identifies(
  keys: [LinkedKey],
  list: Checklist,
  cut: [Link],
  spot: Spot,
  specimen: Specimen,
  limit: Int,
) -> Bool {
  decreases max(limit, 0)

  match spot {
    :lost => false
    :species(name) => is_name_of(list, name, specimen.species)
    :question(source) => limit > 0
      and question_at(keys, source) is some(question)
      and any answer in question.answers {
        specimen.fits(source, answer.text)
          and not is_cut(cut, source.key, answer.to)
          and identifies(keys, list, cut, spot_of(keys, source.key, answer.to), specimen, limit - 1)
      }
  }
}

// Whether true answers lead from the start of this key to the specimen's name, by no link in `cut`.
pub spec fn keys_out(
  keys: [LinkedKey],
  list: Checklist,
  cut: [Link],
  start: Text,
  specimen: Specimen,
) -> Bool {
  any limit: Int {
    identifies(keys, list, cut, start_of(keys, start), specimen, limit)
  }
}

// No question has two answers that are both true of the specimen.
pub spec fn has_one_true_answer(keys: [LinkedKey], specimen: Specimen) -> Bool {
  every key in keys {
    every question in key.questions {
      source = Source { key: key.id, question: question.number }
      every i, answer in question.answers {
        every earlier in 0..i {
          not (specimen.fits(source, answer.text)
            and specimen.fits(source, question.answers[earlier].text))
        }
      }
    }
  }
}
