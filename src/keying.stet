// Terms for claims: how a reader gets through the original keys, by following their links.
import ./chart { Source }
import ./follow { LinkedKey }
import ./names
import ./original { Destination, Question }

// Where a reader is: at a question, at a species, or at a link to a key that isn't there.
pub spec type Spot = question(Source) | species(Text) | lost

pub spec fn position_of(keys: [LinkedKey], id: Text) -> Int? {
  keys.find_where(key => key.id == id)
}

pub spec fn question_at(keys: [LinkedKey], source: Source) -> Question? {
  at = try position_of(keys, source.key)
  keys[at].questions.first_where(question => question.number == source.question)
}

pub spec fn first_question(key: LinkedKey) -> Source {
  Source { key: key.id, question: key.questions[0].number }
}

pub spec fn start_of(keys: [LinkedKey], id: Text) -> Spot {
  if position_of(keys, id) is some(at) { :question(first_question(keys[at])) } else { :lost }
}

// Where an answer of the key `from` sends the reader.
pub spec fn spot_of(keys: [LinkedKey], from: Text, to: Destination) -> Spot {
  match to {
    :question(number) => :question(Source { key: from, question: number })
    :key(id) => start_of(keys, id)
    :species(name) => :species(name)
  }
}

pub spec fn is_same_species(one: Text, other: Text) -> Bool {
  names.species_id(one) == names.species_id(other)
}
