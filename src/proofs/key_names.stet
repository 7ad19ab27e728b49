// Why one spelling of each name is enough to stand for all the species that the keys reach.
part of key_names

proof fn used_names_stand_for_the_reached(reached: Reach, used: [UsedName], list: Checklist) {
  require reached.has_no_flaw(), every each in used { reached.uses_name(each.name) }
  require every name: Text {
    if reached.uses_name(name) {
      any each in used { names.species_id(each.name) == names.species_id(name) }
    }
  }

  claim every species in list.included {
    keying.reaches(reached.keys, list, reached.start, species)
      == any each in used { list.stands_for(each.name, species) }
  } by {
    reach.reaches_just_the_named(reached, list, species)
    prove every name: Text {
      every each in used {
        if list.stands_for(name, species)
            and names.species_id(each.name) == names.species_id(name) {
          list.stands_for(each.name, species)
        }
      }
    } by {
      // The two spellings have one id.
      checklist.spelling_is_ignored(list, name, each.name, species)
    }
  }
}
