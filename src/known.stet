// The names that a reserve knows, as they're saved, and which may be added to them.
import sql { Row }

// A listed species, or an other name for one. `id` and `other_name_of` are from names.species_id.
pub data Known is Row { reserve_id: Text, id: Text, name: Text, other_name_of: Text? }

// Each has the position of the name that's at fault.
pub type Fault = not_local(Int) | name_taken(Int)

// Judges the list that adding these names would give. `saved` has to have any saved name that they
// mention.
pub fn fault_in(added: [Known], saved: [Known]) -> Fault? {
  var listed = Set<Text>()
  for known in saved {
    if known.other_name_of is none { _ = listed.add(known.id) }
  }

  for new in added {
    if new.other_name_of is none { _ = listed.add(new.id) }
  }

  for at, new in added {
    if new.other_name_of is some(species) and not listed.has(species) { return :not_local(at) }
  }

  var meanings = Map.of(saved, known => (copy known.id, copy known.other_name_of))
  for at, new in added {
    if meanings.get_or_insert(new.id, new.other_name_of) != new.other_name_of {
      return :name_taken(at)
    }
  }

  none
}
