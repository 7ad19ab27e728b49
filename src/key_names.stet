// The names that some keys use, and what each stands for at one reserve, for its rangers to check.
import json { Json }
import ./chart { Source }
import ./checklist { Checklist }
import ./follow { LinkedKey }
import ./names

pub data Entry {
  name: Text,        // As it first appears in the key with the lowest id.
  keys: List<Text>,  // Sorted.
  species: Text?,
  perhaps: List<Text> = [],
}

pub Entry is Json { writes_null = true }

pub data KeyNames is Json { names: List<Entry>, missing_keys: List<Text> }

const max_guesses = 5

pub fn of(keys: [LinkedKey], start: Text, list: Checklist) -> KeyNames {
  // Every question is drawn whatever the budget, so this needs no copies.
  followed = follow.from_key(keys, start, list, budget: 0)
  asked = Set.of(followed.chart.forks.map(fork => copy fork.source))

  var entries = entries_by_id(keys, asked, list)
  guesses = unreachable_by_second_word(entries, list)

  var sorted = List<Entry>()
  for id in entries.keys().sorted() {
    var entry = entries.swap_remove(id) else panic("each id comes once")
    if entry.species is none and second_word(id) is some(word) {
      entry.perhaps = guesses.get(word) else []
    }

    sorted.push(entry)
  }

  KeyNames { names: sorted, missing_keys: followed.missing_keys }
}

// An entry for each different name that an answer of those questions has.
fn entries_by_id(keys: [LinkedKey], asked: Set<Source>, list: Checklist) -> Map<Text, Entry> {
  var entries = Map<Text, Entry>()
  for at in List.filled_by(keys.size, at => at).sorted_by(at => keys[at].id[..]) {
    key = keys[at]
    for question in key.questions {
      if not asked.has(Source { key: key.id, question: question.number }) { continue }

      for answer in question.answers {
        :species(name) = answer.to else continue
        edit entry = entries.get_or_insert_by(names.species_id(name), () => Entry {
          name,
          keys: [],
          species: list.species_for(name),
        })

        if entry.keys.last() != key.id { entry.keys.push(key.id) }
      }
    }
  }

  entries
}

// A species that has moved to another genus usually keeps its second word. This has the first few
// for each word, of the species that no entry stands for.
fn unreachable_by_second_word(entries: Map<Text, Entry>, list: Checklist) -> Map<Text, List<Text>> {
  reached = Set.of(entries.filter_map((_, entry) => copy entry.species))
  var guesses = Map<Text, List<Text>>()
  for species in list.species {
    if reached.has(species) { continue }

    id = names.species_id(species)
    edit same = guesses.get_or_insert(second_word(id) else continue, [])
    if same.size < max_guesses { same.push(species) }
  }

  guesses
}

fn second_word(id: Str) -> Str? { id.split(' ').get(1) }
