// Finds the answers where a key can't tell which species of a local genus a specimen is. They're
// pruned like any stranger's, so the reader has to be warned.
import ./checklist { Checklist }
import ./names
import ./original { LinkedKey }
import ./reach { Reach }

// The name may mean one of the list's species, but stands for none of them.
spec fn is_undecided(name: Text, list: Checklist) -> Bool {
  opaque

  names.genus_alone(name) is some(genus) and list.has_genus(genus) and every species: Text {
    not list.stands_for(name, species) or list.left_out.has(species)
  }
}

spec fn uses_name(key: LinkedKey, name: Text) -> Bool {
  any question in key.questions {
    any answer in question.answers { answer.to is :species(used) and used == name }
  }
}

spec fn is_used(reached: Reach, name: Text) -> Bool {
  any at, key in reached.keys { reached.distances.has(at) and uses_name(key, name) }
}

// The names are spelled and ordered as key_names has them.
pub fn names_in(reached: Reach, list: Checklist) -> List<Text> {
  claim every name in result { is_undecided(name, list) and is_used(reached, name) }
  claim every name: Text {
    if is_undecided(name, list) and is_used(reached, name) {
      any found in result { names.species_id(found) == names.species_id(name) }
    }
  }

  (keys, genera) = (reached.keys, list.genera())
  var found = List<Text>()
  order = List.filled_by(keys.size, at => at).sorted_by(at => keys[at].id[..])
  for done, at in order {
    invariant every name in found { is_undecided(name, list) and is_used(reached, name) }
    invariant every i in 0..done {
      every name: Text {
        if reached.distances.has(order[i])
            and uses_name(keys[order[i]], name)
            and is_undecided(name, list) {
          found.has(name)
        }
      }
    }

    if reached.distances.has(at) { found += names_in_key(keys[at], genera, list) }
  }

  first_spellings(found)
}

fn names_in_key(key: LinkedKey, genera: Set<Text>, list: Checklist) -> List<Text> {
  proved require every genus: Text { genera.has(genus) == list.has_genus(genus) }
  claim every name: Text {
    result.has(name) == (uses_name(key, name) and is_undecided(name, list))
  }

  key.questions.flat_map(question => question.answers.filter_map(answer => {
    :species(name) = answer.to else return none
    if genera.has(try names.genus_alone(name)) and not list.has_species_for(name) {
      name
    } else {
      none
    }
  }))
}

// Each different name once, in order of their ids.
fn first_spellings(spellings: [Text]) -> List<Text> {
  claim every name in result { spellings.has(name) }
  claim every name in spellings {
    any first in result { names.species_id(first) == names.species_id(name) }
  }

  var by_id = Map<Text, Text>()
  for done, name in spellings {
    invariant every id, first in by_id { spellings.has(first) and names.species_id(first) == id }
    invariant every earlier in spellings[..done] { by_id.has(names.species_id(earlier)) }

    _ = by_id.get_or_insert(names.species_id(name), name)
  }

  by_id.keys().sorted().map(id => copy by_id[id])
}
