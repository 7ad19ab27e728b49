// The names that some keys use, and what each stands for at one reserve, for its rangers to check.
part proofs/key_names

import json { Json }
import ./checklist { Checklist }
import ./keying
import ./names
import ./original { LinkedKey }
import ./reach { Reach }
import ./used_names { UsedName }

pub data Entry {
  name: Text,        // As it first appears in the key with the lowest id.
  keys: List<Text>,  // Sorted.
  species: Text?,
  perhaps: List<Text> = [],
}

pub Entry is Json { writes_null = true }

pub data KeyNames is Json { names: List<Entry>, missing_keys: List<Text> }

const max_guesses = 5

// It has the species that its name stands for, or none if there's none.
spec fn Entry.is_right(self, list: Checklist) -> Bool {
  every species: Text {
    list.stands_for(@name, species) == (@species == some(species))
  }
}

pub fn of(keys: [LinkedKey], start: Text, list: Checklist) -> KeyNames {
  claim every entry in result.names { entry.is_right(list) }

  // A short key's `unreachable` is proved of the same term, so it has just the species that no
  // entry stands for.
  claim every species in list.included {
    keying.reaches(keys, list, start, species)
      == any entry in result.names { entry.species == some(species) }
  }

  reached = Reach.of(keys, start)
  reached.check_for_flaws()
  used = used_names.gather(used_names.mentions_in(reached))
  proof used_names_stand_for_the_reached(reached, used, list)

  species = used.map(each => list.species_for(each.name))
  guesses = unreachable_by_second_word(species, list)
  entries = List.filled_by(used.size, at => entry_for(used[at], species[at], guesses))
  KeyNames { names: entries, missing_keys: reached.missing_keys }
}

fn entry_for(used: UsedName, species: Text?, guesses: Map<Text, List<Text>>) -> Entry {
  var entry = Entry { name: used.name, keys: used.keys, species }
  if species is none and second_word(used.id) is some(word) {
    entry.perhaps = guesses.get(word) else []
  }

  entry
}

// A species that has moved to another genus usually keeps its second word. This has the first few
// for each word, of the species that aren't `named`.
fn unreachable_by_second_word(named: [Text?], list: Checklist) -> Map<Text, List<Text>> {
  reached = Set.of(named.filter_map(species => copy species))
  var guesses = Map<Text, List<Text>>()
  for species in list.included {
    if reached.has(species) { continue }

    id = names.species_id(species)
    edit same = guesses.get_or_insert(second_word(id) else continue, [])
    if same.size < max_guesses { same.push(species) }
  }

  guesses
}

fn second_word(id: Str) -> Str? { id.split(' ').get(1) }
