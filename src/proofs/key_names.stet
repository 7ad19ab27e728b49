// Why the entries stand for just the species that the keys reach.
part of key_names

spec fn are_right(entries: Map<Text, Entry>, list: Checklist) -> Bool {
  every id, entry in entries { names.species_id(entry.name) == id and entry.is_right(list) }
}

// ## No species is left out
spec fn has_species(entries: Map<Text, Entry>, species: Text) -> Bool {
  any _, entry in entries { entry.species == some(species) }
}

spec fn has_names(entries: Map<Text, Entry>, answers: [Answer], list: Checklist) -> Bool {
  every answer in answers {
    every species in list.included {
      if answer.to is :species(name) and list.stands_for(name, species) {
        has_species(entries, species)
      }
    }
  }
}

spec fn has_key(
  entries: Map<Text, Entry>,
  asked: Set<Source>,
  key: LinkedKey,
  list: Checklist,
) -> Bool {
  every question in key.questions {
    not asked.has(Source { key: key.id, question: question.number })
      or has_names(entries, question.answers, list)
  }
}

spec fn keeps_species(
  before: Map<Text, Entry>,
  entries: Map<Text, Entry>,
  list: Checklist,
) -> Bool {
  every species in list.included {
    not has_species(before, species) or has_species(entries, species)
  }
}

proof fn entries_are_complete(
  entries: Map<Text, Entry>,
  keys: [LinkedKey],
  asked: Set<Source>,
  list: Checklist,
) {
  require every key in keys { has_key(entries, asked, key, list) }
  claim every source in asked {
    every species in list.included {
      if keying.names_species(keys, list, source, species) { has_species(entries, species) }
    }
  }
}

// ## No name is made up
spec fn are_added(before: Map<Text, Entry>, entries: Map<Text, Entry>, answers: [Answer]) -> Bool {
  every id, entry in entries {
    (before.get(id) is some(earlier) and earlier.species == entry.species)
      or any answer in answers { answer.to is :species(name) and name == entry.name }
  }
}

spec fn are_asked(
  entries: Map<Text, Entry>,
  keys: [LinkedKey],
  asked: Set<Source>,
  list: Checklist,
) -> Bool {
  every _, entry in entries {
    entry.species is not some(species)
      or any source in asked { keying.names_species(keys, list, source, species) }
  }
}
