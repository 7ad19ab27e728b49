// Finds the answers where a key can't tell which species of a local genus a specimen is. They're
// pruned like any stranger's, so the reader has to be warned.
import ./checklist { Checklist }
import ./names
import ./reach { Reach }
import ./used_names

// The name may mean one of the list's species, but stands for none of them.
spec fn is_undecided(name: Text, list: Checklist) -> Bool {
  opaque

  names.genus_alone(name) is some(genus) and list.has_genus(genus) and every species: Text {
    not list.stands_for(name, species) or list.left_out.has(species)
  }
}

pub fn names_in(reached: Reach, list: Checklist) -> List<Text> {
  claim every name in result { is_undecided(name, list) and reached.uses_name(name) }
  claim every name: Text {
    if is_undecided(name, list) and reached.uses_name(name) {
      any found in result { names.species_id(found) == names.species_id(name) }
    }
  }

  genera = list.genera()
  mentions = used_names.mentions_in(reached).filter(mention => {
    names.genus_alone(mention.name) is some(genus)
      and genera.has(genus)
      and not list.has_species_for(mention.name)
  })

  used_names.gather(mentions).map(used => copy used.name)
}
