// The names that some keys use, and what each stands for at one reserve, for its rangers to check.
part proofs/key_names

import json { Json }
import ./chart { Source }
import ./checklist { Checklist }
import ./follow
import ./keying
import ./names
import ./original { Answer, LinkedKey }
import ./reach { Reach }

pub data Entry {
  name: Text,        // As it first appears in the key with the lowest id.
  keys: List<Text>,  // Sorted.
  species: Text?,
  perhaps: List<Text> = [],
}

pub Entry is Json { writes_null = true }

pub data KeyNames is Json { names: List<Entry>, missing_keys: List<Text> }

const max_guesses = 5

// It has the species that its name stands for, or none if there's none.
spec fn Entry.is_right(self, list: Checklist) -> Bool {
  every species: Text {
    list.stands_for(@name, species) == (@species == some(species))
  }
}

pub fn of(keys: [LinkedKey], start: Text, list: Checklist) -> KeyNames {
  claim every entry in result.names { entry.is_right(list) }

  // A short key's `unreachable` is proved of the same term, so it has just the species that no
  // entry stands for.
  claim every species in list.included {
    keying.reaches(keys, list, start, species)
      == any entry in result.names { entry.species == some(species) }
  }

  // Every question is drawn whatever the budget, so this needs no copies.
  reached = Reach.of(keys, start)
  followed = follow.through(reached, list, budget: 0)
  asked = Set.of(followed.chart.forks.map(fork => copy fork.source))

  entries = entries_by_id(keys, asked, list)
  proof entries_are_complete(entries, keys, asked, list)
  sorted = with_guesses(entries, unreachable_by_second_word(entries, list))
  KeyNames { names: sorted, missing_keys: reached.missing_keys }
}

// Returns the entries in order of their ids.
fn with_guesses(entries: Map<Text, Entry>, guesses: Map<Text, List<Text>>) -> List<Entry> {
  claim every made in result {
    any _, entry in entries { made.name == entry.name and made.species == entry.species }
  }

  claim every _, entry in entries {
    any made in result { made.species == entry.species }
  }

  entries.keys().sorted().map(id => {
    var entry = copy entries[id]
    if entry.species is none and second_word(id) is some(word) {
      entry.perhaps = guesses.get(word) else []
    }

    entry
  })
}

// An entry for each different name that an answer of those questions has.
fn entries_by_id(keys: [LinkedKey], asked: Set<Source>, list: Checklist) -> Map<Text, Entry> {
  proved require every source in asked { keying.is_only_question(keys, source) }
  claim are_right(result, list) and are_asked(result, keys, asked, list)
  claim every key in keys { has_key(result, asked, key, list) }

  var entries = Map<Text, Entry>()
  order = List.filled_by(keys.size, at => at).sorted_by(at => keys[at].id[..])
  for done, at in order {
    invariant every i in 0..done { has_key(entries, asked, keys[order[i]], list) }

    key = keys[at]
    spec before = entries
    for seen, question in key.questions {
      invariant keeps_species(before, entries, list)
      invariant every i in 0..seen {
        not asked.has(Source { key: key.id, question: key.questions[i].number })
          or has_names(entries, key.questions[i].answers, list)
      }

      if asked.has(Source { key: key.id, question: question.number }) {
        add_names(edit entries, key.id, question.answers, list)
      }
    }
  }

  entries
}

fn add_names(edit entries: Map<Text, Entry>, key: Text, answers: [Answer], list: Checklist) {
  proved require are_right(entries, list)
  claim are_right(entries, list) and has_names(entries, answers, list)
  claim are_added(old entries, entries, answers) and keeps_species(old entries, entries, list)

  for done, answer in answers {
    invariant are_right(entries, list) and has_names(entries, answers[..done], list)

    :species(name) = answer.to else continue
    id = names.species_id(name)
    spec before = entries
    edit entry =
      entries.get_or_insert_by(id, () => Entry { name, keys: [], species: list.species_for(name) })

    if entry.keys.last() != key { entry.keys.push(key) }

    // An entry that was made for another spelling has the right species for this one too.
    prove every species in list.included {
      if list.stands_for(name, species) { entries[id].species == some(species) }
    } by {
      // The two spellings have one id.
      checklist.spelling_is_ignored(list, name, entries[id].name, species)
    }

    prove every other, earlier in before {
      entries.get(other) is some(now) and now.species == earlier.species
    }

    prove keeps_species(before, entries, list)
  }
}

// A species that has moved to another genus usually keeps its second word. This has the first few
// for each word, of the species that no entry stands for.
fn unreachable_by_second_word(entries: Map<Text, Entry>, list: Checklist) -> Map<Text, List<Text>> {
  reached = Set.of(entries.filter_map((_, entry) => copy entry.species))
  var guesses = Map<Text, List<Text>>()
  for species in list.included {
    if reached.has(species) { continue }

    id = names.species_id(species)
    edit same = guesses.get_or_insert(second_word(id) else continue, [])
    if same.size < max_guesses { same.push(species) }
  }

  guesses
}

fn second_word(id: Str) -> Str? { id.split(' ').get(1) }
