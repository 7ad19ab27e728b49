// A slow model of a reserve's list and its other names, which shares no code with the server's.
import /src/checklist { OtherName }
import /src/reserves { SpeciesList }
import ./client { other_names }

// Both are by the name in lower case.
pub data ModelList { species: Map<Text, Text> = Map(), other_names: Map<Text, OtherName> = Map() }

pub data ModelChange {
  add: List<Text>,
  remove: List<Text>,
  add_names: List<(Text, Text)>,
  remove_names: List<Text>,
}

// Whether it says what becomes of this other name.
pub fn ModelChange.mentions(self, name: Str) -> Bool {
  said = @add + @remove_names + @add_names.map(pair => copy pair.0)
  said.any(each => each.equals_no_case_ascii(name))
}

// Returns the reply's status. Unless that's 200, the list may be half changed.
pub fn ModelList.apply(edit self, change: ModelChange) -> Int {
  if change.add.any(name => change.remove.any(gone => gone.equals_no_case_ascii(name))) {
    return 400
  }

  for name in change.remove_names { _ = @other_names.swap_remove(name.lower_ascii()) }
  for name in change.remove {
    _ = @species.swap_remove(name.lower_ascii())
    heir = change.add_names.first_where(pair => pair.0.equals_no_case_ascii(name))?.1
    for pair in @other_names.values().filter(each => each.species.equals_no_case_ascii(name)) {
      _ = @other_names.swap_remove(pair.name.lower_ascii())
      if heir is some(species) and not change.mentions(pair.name) {
        @other_names[pair.name.lower_ascii()] = OtherName { name: pair.name, species }
      }
    }
  }

  for name in change.add { @species[name.lower_ascii()] = name }
  pairs = @other_names.values() + other_names(change.add_names)
  if pairs.any(pair => not @species.has(pair.species.lower_ascii())) { return 422 }

  for pair in pairs {
    same = pairs.filter(other => other.name.equals_no_case_ascii(pair.name))
    if @species.has(pair.name.lower_ascii())
        or same.any(other => not other.species.equals_no_case_ascii(pair.species)) {
      return 409
    }

    species = @species[pair.species.lower_ascii()]
    @other_names[pair.name.lower_ascii()] = OtherName { name: pair.name, species }
  }

  200
}

pub fn ModelList.served(self) -> SpeciesList {
  SpeciesList {
    species: @species.values().sorted_by(name => name.lower_ascii()),
    other_names: @other_names.values().sorted_by(pair => pair.name.lower_ascii()),
  }
}
