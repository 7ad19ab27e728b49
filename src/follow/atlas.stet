// What's worked out about the circles of keys before the walk begins.
part of follow

// What a walk looks things up in. Its lists go by a key's position in `keys`.
type Atlas {
  // These four are the Reach's.
  keys: [LinkedKey],
  first: Int,
  links: [List<Int>],
  distances: read Map<Int, Int>,

  // Each circle has a level of its own, and only a link to the first key leads to a higher one.
  levels: List<u32>,
  tangled: Set<u32>,  // The levels of the circles that are too tangled.

  // A barren key leads to no local species. It will all be pruned, so one copy is enough.
  is_barren: List<Bool>,
  list: read Checklist,
}
  claim every at, key in @keys { keying.position_of(@keys, key.id) == some(at) }
  claim 0 <= @first < @keys.size
  claim @links.size == @keys.size and @levels.size == @keys.size and @is_barren.size == @keys.size
  claim every at, key in @keys { reach.are_links(@keys, key, @links[at]) }
  claim reach.are_distances(@links, @first, @distances)
  claim every at, links in @links {
    every linked in links { linked == @first or @levels[linked] <= @levels[at] }
  }

  claim every at, key in @keys {
    if @is_barren[at] {
      names_none_of(key, @list)
        and every linked in @links[at] { linked == @first or @is_barren[linked] }
    }
  }

fn Atlas.of(reached: Reach, list: Checklist, budget: Int) -> Atlas {
  claim result.keys == reached.keys and result.first == reached.first
  claim identical(result.list, list)

  Reach { keys, first, links, distances, .. } = reached
  onward = links.map(of_key => of_key.filter(linked => linked != first))
  levels = levels_of(onward)
  is_barren = barren_keys(keys, onward, levels, list)

  // A circle's cost is what its copies would take if no circle were too tangled.
  untangled = Atlas { keys, first, links, distances, levels, tangled: Set(), is_barren, list }
  tangled = too_tangled(untangled, budget)
  Atlas { ..untangled, tangled }
}

fn levels_of(links: [List<Int>]) -> List<u32> {
  claim result.size == links.size
  claim every at, of_key in links {
    every linked in of_key { 0 <= linked < links.size and result[linked] <= result[at] }
  }

  levels = Graph.of_lists(links).strongly_connected_components().labels

  // The graph library's numbering isn't proved, so what the proofs need of it is checked.
  for at, of_key in links {
    if of_key.any(linked => levels[linked] > levels[at]) {
      panic("no link leads to a higher level")
    }
  }

  levels
}

// Matching names is slow, and only a circle is ever copied. So this only looks at the keys that are
// in a circle or come after one, and calls no other barren.
fn barren_keys(
  keys: [LinkedKey],
  links: [List<Int>],
  levels: [u32],
  list: Checklist,
) -> List<Bool> {
  proved require links.size == keys.size
  claim result.size == keys.size
  claim every at, key in keys {
    if result[at] {
      names_none_of(key, list)
        and every linked in links[at] { 0 <= linked < keys.size and result[linked] }
    }
  }

  network = Graph.of_lists(links)
  is_in_circle =
    List.filled_by(keys.size, at => links[at].any(linked => levels[linked] == levels[at]))
  is_looked_at = network.descendants(is_in_circle)
  is_needed =
    List.filled_by(keys.size, at => { not is_looked_at[at] or names_local_species(keys[at], list) })

  is_barren = network.ancestors(is_needed).map(leads_to_needed => not leads_to_needed)

  // The graph library's search isn't proved either.
  for at, of_key in links {
    if is_barren[at] and (is_needed[at] or of_key.any(linked => not is_barren[linked])) {
      panic("a barren key leads to no local species")
    }
  }

  is_barren
}

fn names_local_species(key: LinkedKey, list: Checklist) -> Bool {
  claim result or names_none_of(key, list)

  key.questions.any(question => question.answers.any(answer => {
    answer.to is :species(name) and list.has_species_for(name)
  }))
}
