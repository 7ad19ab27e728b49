// Gathers the names in the keys that a reader can come to. `names` and `undecided` both come from
// here, so they spell and order a name alike.
import ./names
import ./original { LinkedKey }
import ./reach { Reach }

// The name that one answer leads to, and the id of that answer's key.
pub data Mention { name: Str, key: Str }

// One name, however it's spelled, and the keys that mention it.
pub data UsedName { id: Text, name: Text, keys: List<Text> }

// In order of their keys' ids, and then as each key has them.
pub fn mentions_in(reached: Reach) -> List<Mention> {
  claim every mention in result { reached.uses_name(mention.name) }
  claim every name: Text {
    if reached.uses_name(name) {
      any mention in result { mention.name == name }
    }
  }

  var mentions = List<Mention>()
  order = reached.distances.keys().sorted_by(at => reached.keys[at].id[..])
  for done, at in order {
    invariant every i in 0..done {
      every name: Text {
        if reached.keys[order[i]].uses_name(name) {
          any mention in mentions { mention.name == name }
        }
      }
    }

    mentions += mentions_in_key(reached.keys[at])
  }

  mentions
}

fn mentions_in_key(key: LinkedKey) -> List<Mention> {
  claim every mention in result { key.uses_name(mention.name) }
  claim every name: Text {
    if key.uses_name(name) {
      any mention in result { mention.name == name }
    }
  }

  key.questions.flat_map(question => question.answers.filter_map(answer => {
    :species(name) = answer.to else return none
    Mention { name, key: key.id }
  }))
}

// Each different name once, in order of their ids, and spelled as it's first mentioned. An id is
// slow to work out, so leave out any mentions that aren't wanted first.
pub fn gather(mentions: [Mention]) -> List<UsedName> {
  claim every used in result {
    any mention in mentions { mention.name == used.name }
  }

  claim every mention in mentions {
    any used in result {
      names.species_id(used.name) == names.species_id(mention.name)
    }
  }

  var by_id = Map<Text, UsedName>()
  for done, mention in mentions {
    invariant every id, used in by_id {
      names.species_id(used.name) == id and any earlier in mentions { earlier.name == used.name }
    }

    invariant every earlier in mentions[..done] { by_id.has(names.species_id(earlier.name)) }

    id = names.species_id(mention.name)
    edit used = by_id.get_or_insert_by(id, () => UsedName { id, name: mention.name, keys: [] })
    if used.keys.last() != mention.key { used.keys.push(mention.key) }
  }

  by_id.values().sorted_by(used => used.id[..])
}
