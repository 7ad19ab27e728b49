// The names that a reserve knows, as they're saved, and which may be added to them.
import sql { Row }

// A listed species, or an other name for one. `id` and `other_name_of` are from names.species_id.
pub data SavedName is Row { reserve_id: Text, id: Text, name: Text, other_name_of: Text? }

pub data NewSpecies { id: Text, name: Text }
pub data NewOtherName { id: Text, name: Text, species_id: Text }

// What one request adds to a list, in the order that it gives them.
pub data Additions { species: List<NewSpecies>, other_names: List<NewOtherName> }

// Each has the position of the name that's at fault, among the species or among the other names.
pub type Fault = species_taken(Int) | other_name_taken(Int) | not_local(Int)

// ## Terms for claims
spec fn is_listed(added: Additions, saved: [SavedName], id: Text) -> Bool {
  (any new in added.species { new.id == id })
    or any row in saved { row.id == id and row.other_name_of is none }
}

spec fn is_other_name(saved: [SavedName], id: Text) -> Bool {
  any row in saved { row.id == id and row.other_name_of is not none }
}

// Its name is listed, or is already an other name for a different species.
spec fn is_taken(added: Additions, saved: [SavedName], at: Int) -> Bool {
  new = added.other_names[at]
  is_listed(added, saved, new.id)
    or any row in saved { row.id == new.id and row.other_name_of != new.species_id }
    or any earlier in added.other_names[..at] {
      earlier.id == new.id and earlier.species_id != new.species_id
    }
}

// ## Checking them
// Judges the list that adding these names would give. `saved` has to have any saved name that they
// mention.
pub fn fault_in(added: Additions, saved: [SavedName]) -> Fault? {
  // They're accepted just if each one's species is listed, and none then has two meanings.
  claim if saved.all_distinct(row => row.id) {
    (result is none)
      == (every new in added.species { not is_other_name(saved, new.id) }
        and every at, new in added.other_names {
          is_listed(added, saved, new.species_id) and not is_taken(added, saved, at)
        })
  }

  // The name that's blamed has that fault.
  claim result is not some(:species_taken(at))
    or (0 <= at < added.species.size and is_other_name(saved, added.species[at].id))
  claim result is not some(:other_name_taken(at))
    or (0 <= at < added.other_names.size and is_taken(added, saved, at))
  claim result is not some(:not_local(at))
    or (0 <= at < added.other_names.size
      and not is_listed(added, saved, added.other_names[at].species_id))

  listed = listed_ids(added, saved)
  if added.other_names.find_where(new => not listed.has(new.species_id)) is some(at) {
    return :not_local(at)
  }

  var species_of = species_by_other_name(saved)
  if added.species.find_where(new => species_of.has(new.id)) is some(at) {
    return :species_taken(at)
  }

  spec as_saved = species_of
  for at, new in added.other_names {
    invariant every id, species_id in species_of {
      as_saved.get(id) == some(species_id) or any earlier in added.other_names[..at] {
        earlier.id == id and earlier.species_id == species_id
      }
    }

    invariant every id, species_id in as_saved { species_of.get(id) == some(species_id) }
    invariant every earlier in added.other_names[..at] {
      species_of.get(earlier.id) == some(earlier.species_id) and not listed.has(earlier.id)
    }

    if listed.has(new.id) or species_of.get_or_insert(new.id, new.species_id) != new.species_id {
      return :other_name_taken(at)
    }
  }

  none
}

fn listed_ids(added: Additions, saved: [SavedName]) -> Set<Text> {
  claim every id: Text { result.has(id) == is_listed(added, saved, id) }

  var listed = Set.of(added.species.map(new => copy new.id))
  for done, row in saved {
    invariant every id: Text { listed.has(id) == is_listed(added, saved[..done], id) }

    if row.other_name_of is none { _ = listed.add(row.id) }
  }

  listed
}

fn species_by_other_name(saved: [SavedName]) -> Map<Text, Text> {
  claim every id, species_id in result {
    any row in saved { row.id == id and row.other_name_of == species_id }
  }

  claim if saved.all_distinct(row => row.id) {
    every row in saved { result.get(row.id) == row.other_name_of }
  }

  var species_of = Map<Text, Text>()
  for row in saved {
    if row.other_name_of is some(species_id) { species_of[row.id] = species_id }
  }

  species_of
}

// The ids to fetch `saved` by: the names themselves, and the species that other names are given to.
pub fn Additions.mentioned_ids(self) -> List<Text> {
  @species.map(new => copy new.id)
    + @other_names.map(new => copy new.id)
    + @other_names.map(new => copy new.species_id)
}

// ## Saving them
// One for each different name, in its last spelling. The species come first, since the other names
// refer to them.
pub fn Additions.rows_for(self, reserve_id: Text) -> List<SavedName> {
  var rows = Map<Text, SavedName>()
  for new in @species {
    rows[new.id] = SavedName { reserve_id, id: new.id, name: new.name, other_name_of: none }
  }

  for new in @other_names {
    rows[new.id] = SavedName {
      reserve_id,
      id: new.id,
      name: new.name,
      other_name_of: new.species_id,
    }
  }

  rows.values()
}
