// The names that a reserve knows, as they're saved, and which may be added to them.
import sql { Row }

// A listed species, or an other name for one. `id` and `other_name_of` are from names.species_id.
pub data SavedName is Row { reserve_id: Text, id: Text, name: Text, other_name_of: Text? }

// Each has the position of the name that's at fault.
pub type Fault = not_local(Int) | name_taken(Int)

spec fn lists(rows: [SavedName], species: Text) -> Bool {
  any known in rows { known.id == species and known.other_name_of is none }
}

spec fn lacks_species(added: [SavedName], saved: [SavedName], at: Int) -> Bool {
  added[at].other_name_of is some(species)
    and not lists(saved, species)
    and not lists(added, species)
}

spec fn clashes(new: SavedName, rows: [SavedName]) -> Bool {
  any known in rows {
    known.id == new.id and known.other_name_of != new.other_name_of
  }
}

spec fn is_taken(added: [SavedName], saved: [SavedName], at: Int) -> Bool {
  clashes(added[at], saved) or clashes(added[at], added[..at])
}

// Judges the list that adding these names would give. `saved` has to have any saved name that they
// mention.
pub fn fault_in(added: [SavedName], saved: [SavedName]) -> Fault? {
  // They're accepted just if each one's species is listed, and none then has two meanings.
  claim if saved.all_distinct(known => known.id) {
    (result is none) == every at in 0..added.size {
      not lacks_species(added, saved, at) and not is_taken(added, saved, at)
    }
  }

  claim result is not some(:not_local(at))
    or (0 <= at < added.size and lacks_species(added, saved, at))
  claim result is not some(:name_taken(at)) or (0 <= at < added.size and is_taken(added, saved, at))

  var listed = Set<Text>()
  for done, known in saved {
    invariant every id: Text { listed.has(id) == lists(saved[..done], id) }

    if known.other_name_of is none { _ = listed.add(known.id) }
  }

  for done, new in added {
    invariant every id: Text {
      listed.has(id) == (lists(saved, id) or lists(added[..done], id))
    }

    if new.other_name_of is none { _ = listed.add(new.id) }
  }

  for at, new in added {
    invariant every before in 0..at { not lacks_species(added, saved, before) }

    if new.other_name_of is some(species) and not listed.has(species) { return :not_local(at) }
  }

  var meanings = Map.of(saved, known => (copy known.id, copy known.other_name_of))
  for at, new in added {
    invariant every id, meaning in meanings {
      any known in saved + added[..at] { known.id == id and known.other_name_of == meaning }
    }

    invariant if saved.all_distinct(known => known.id) {
      every known in saved { meanings.get(known.id) == some(known.other_name_of) }
    }

    invariant every before in 0..at {
      meanings.get(added[before].id) == some(added[before].other_name_of)
    }

    if meanings.get_or_insert(new.id, new.other_name_of) != new.other_name_of {
      return :name_taken(at)
    }
  }

  none
}
