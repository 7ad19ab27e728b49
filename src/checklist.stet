// A reserve's list of species, and which of them a name in a key stands for.
import json { Json }
import ./names

// Its species is spelled as it's listed.
pub data OtherName is Json { name: Text, species: Text }

pub type Checklist {
  // The species that a key is made for, in the list's order. That's the whole list, unless
  // `narrowed_to` has left out those that a reader didn't choose.
  pub readonly included: List<Text>,

  // Listed names and other names are known. For the id of each, this has its species as listed.
  meanings: Map<Text, Text>,

  // The reserve's species that a reader didn't choose. They aren't `included`, but their names
  // are still known, so that none is taken for a chosen species whose name it begins with.
  pub readonly left_out: Set<Text> = Set(),
}
  claim every name in @included {
    @meanings.has(names.species_id(name)) and not @left_out.has(name)
  }

pub fn Checklist.of(species: [Text], other_names: [OtherName] = []) -> Checklist {
  claim result.included == species and result.left_out.is_empty()

  // Just the listed names and the other names are known.
  claim every other in other_names { result.meanings.has(names.species_id(other.name)) }
  claim every id, listed in result.meanings {
    (species.has(listed) and names.species_id(listed) == id) or any other in other_names {
      other.species == listed and names.species_id(other.name) == id
    }
  }

  // No longer or shorter name takes a species' own name from it, or one that a ranger gave it.
  claim if has_each_once(species, other_names) {
    every name in species { result.stands_for(name, name) }
      and every other in other_names { result.stands_for(other.name, other.species) }
  }

  var meanings = Map.of(species, name => (names.species_id(name), copy name))
  for other in other_names { meanings[names.species_id(other.name)] = other.species }
  Checklist { included: species, meanings }
}

pub fn Checklist.narrowed_to(take self, chosen: Set<Text>) -> Checklist {
  claim result.included == (old @included).filter(name => chosen.has(name))
  claim every name in old @included { result.left_out.has(name) != chosen.has(name) }

  // Choosing changes no name's meaning.
  claim result.reads_names_as(old self)

  @left_out.extend(@included.filter(name => not chosen.has(name)))
  @included.retain(name => chosen.has(name))
  self
}

// ## Terms for claims
// A reserve's names are like this, since its rows are stored by species_id.
spec fn has_each_once(species: [Text], other_names: [OtherName]) -> Bool {
  species.all_distinct(name => names.species_id(name))
    and other_names.all_distinct(other => names.species_id(other.name))
    and every other in other_names {
      every name in species { names.species_id(name) != names.species_id(other.name) }
    }
}

// Whether a name matches a known one, or its first whole words match one of two words or more. Both
// are ids, so they have one space between words.
spec fn goes_by(id: Text, known: Text) -> Bool {
  id == known
    or (known.bytes.has(' ')
      and known.size < id.size
      and id.bytes[..known.size] == known.bytes
      and id[known.size] == ' ')
}

spec fn name_goes_by(name: Text, other: Text) -> Bool {
  opaque

  max(name.size, other.size) <= Size.max_items()
    and goes_by(names.species_id(name), names.species_id(other))
}

// A name stands for the species of the longest known name that it goes by. A proof's texts have no
// limit on their size, but real ones do.
pub spec fn Checklist.stands_for(self, name: Text, species: Text) -> Bool {
  opaque

  claim not result or name.size <= Size.max_items()

  name.size <= Size.max_items() and any known, listed in @meanings {
    listed == species and goes_by(names.species_id(name), known) and every other, _ in @meanings {
      if goes_by(names.species_id(name), other) { other.size <= known.size }
    }
  }
}

spec fn Checklist.is_local(self, name: Text) -> Bool {
  any species: Text { @stands_for(name, species) }
}

// A name chooses the species that it stands for, and each listed one whose name goes by that one's.
spec fn Checklist.chooses(self, name: Text, species: Text) -> Bool {
  any named: Text {
    @stands_for(name, named)
      and (species == named or (@included.has(species) and name_goes_by(species, named)))
  }
}

pub spec fn Checklist.reads_names_as(self, other: Checklist) -> Bool {
  every name: Text {
    every species: Text {
      @stands_for(name, species) == other.stands_for(name, species)
    }
  }
}

// Whether it's the first word of a name that's known for a species that wasn't left out.
pub spec fn Checklist.has_genus(self, genus: Text) -> Bool {
  any known, listed in @meanings { known.cut(' ').0 == genus and not @left_out.has(listed) }
}

pub proof fn spelling_is_ignored(list: Checklist, one: Text, other: Text, species: Text) {
  require max(one.size, other.size) <= Size.max_items()
  claim if names.species_id(one) == names.species_id(other) {
    list.stands_for(one, species) == list.stands_for(other, species)
  }
}

// ## Matching
// The listed species that a name stands for, or none if it isn't local.
pub fn Checklist.species_for(self, name: Text) -> Text? {
  // So a name never stands for two species.
  claim every species: Text { @stands_for(name, species) == (result == some(species)) }
  claim (result is none)
    == every known, _ in @meanings { not goes_by(names.species_id(name), known) }
  claim result is not none or not @included.has(name)

  id = names.species_id(name)
  var words = id[..]
  loop {
    invariant goes_by(id, words)
    invariant every other, _ in @meanings { not goes_by(id, other) or other.size <= words.size }

    if @meanings.get(words) is some(species) { return species }

    words = words[..try words.find_last(' ')]
    if not words.has(' ') { return none }
  }
}

// Whether a name stands for a species that wasn't left out.
pub fn Checklist.has_species_for(self, name: Text) -> Bool {
  @species_for(name) is some(species) and not @left_out.has(species)
}

pub fn Checklist.genera(self) -> Set<Text> {
  claim every genus: Text { result.has(genus) == @has_genus(genus) }

  var genera = Set<Text>()
  for known, listed in @meanings {
    if not @left_out.has(listed) { _ = genera.add(known.cut(' ').0) }
  }

  genera
}

// The position of the first name that stands for no species.
pub data NotLocal { at: Int }

// The species that a reader's names stand for, with their listed subspecies.
pub fn Checklist.chosen_by(self, wanted: [Text]) -> Set<Text> {
  // So their order doesn't matter, and nor does a repeat.
  claim if succeeds {
    every species: Text {
      result.has(species) == any name in wanted { @chooses(name, species) }
    }
  }

  claim succeeds == every name in wanted { @is_local(name) }
  claim if fails NotLocal { at } {
    0 <= at < wanted.size
      and not @is_local(wanted[at])
      and every name in wanted[..at] { @is_local(name) }
  }

  var chosen = Set<Text>()
  for at, name in wanted {
    invariant every species: Text {
      chosen.has(species) == any earlier in wanted[..at] { @stands_for(earlier, species) }
    }

    _ = chosen.add(@species_for(name) else fail NotLocal { at })
  }

  subspecies = @going_by(chosen.keys())
  prove every species in @included {
    every named in chosen { not name_goes_by(species, named) or subspecies.has(species) }
  }

  chosen.extend(subspecies)
  chosen
}

// The listed species that a reserve with just `named` would take for one of those.
fn Checklist.going_by(self, named: [Text]) -> List<Text> {
  claim every species in result { @included.has(species) }
  claim every species in @included {
    result.has(species) == any name in named { name_goes_by(species, name) }
  }

  just_those = Checklist.of(named)
  @included.filter(species => just_those.species_for(species) is not none)
}
