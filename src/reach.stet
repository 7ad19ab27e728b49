// Which keys a reader can come to from the one that they start at, by following links.
part proofs/reach

import ./chart { Source }
import ./checklist { Checklist }
import ./keying { Spot }
import ./original { LinkedKey, Question }

// A key goes by its position in `keys`.
pub type Reach {
  pub readonly keys: [LinkedKey],
  pub readonly start: Str,
  pub readonly first: Int,  // The position of `start`.
  pub readonly links: List<List<Int>>,
  pub readonly distances: Map<Int, Int>,  // The fewest links to each key that a reader can come to.

  // Sorted. An answer of one of those keys leads to each of these, but nobody has added it.
  pub readonly missing_keys: List<Text>,
}
  claim every at, key in @keys { keying.position_of(@keys, key.id) == some(at) }
  claim 0 <= @first < @keys.size and keying.position_of(@keys, @start) == some(@first)
  claim @links.size == @keys.size
  claim every at, key in @keys { are_links(@keys, key, @links[at]) }
  claim are_distances(@links, @first, @distances)

  // This bounds the length of a route in the proofs.
  claim every _, distance in @distances { distance <= u32.max_value() }

// ## Terms for claims
// These are the positions of the keys that it links to, each once.
pub spec fn are_links(keys: [LinkedKey], key: LinkedKey, links: [Int]) -> Bool {
  links.all_distinct(linked => linked)
    and every linked in links {
      0 <= linked < keys.size and original.links_to(key.questions, keys[linked].id)
    }
    and every question in key.questions {
      every answer in question.answers {
        if answer.to is :key(id) and keying.position_of(keys, id) is some(linked) {
          links.has(linked)
        }
      }
    }
}

// Each key but the first has a link from one that's a step nearer.
spec fn have_routes(links: [List<Int>], first: Int, distances: Map<Int, Int>) -> Bool {
  distances.get(first) == some(0) and every key, distance in distances {
    0 <= key < links.size
      and distance >= 0
      and (key == first or any from, nearer in distances {
        nearer == distance - 1 and 0 <= from < links.size and links[from].has(key)
      })
  }
}

// None of the key's links leads more than a step further.
spec fn has_no_shortcut(links: [List<Int>], distances: Map<Int, Int>, key: Int) -> Bool {
  0 <= key < links.size
    and distances.get(key) is some(distance)
    and every linked in links[key] { distances.get(linked) is some(next) and next <= distance + 1 }
}

pub spec fn are_distances(links: [List<Int>], first: Int, distances: Map<Int, Int>) -> Bool {
  opaque

  claim not result or distances.get(first) == some(0)
  claim not result or every _, distance in distances { distance >= 0 }

  have_routes(links, first, distances)
    and every key, _ in distances { has_no_shortcut(links, distances, key) }
}

pub spec fn Reach.uses_name(self, name: Text) -> Bool {
  any at, key in @keys { @distances.has(at) and key.uses_name(name) }
}

pub spec fn Reach.names_species(self, list: Checklist, species: Text) -> Bool {
  any name: Text { @uses_name(name) and list.stands_for(name, species) }
}

pub spec fn Reach.has_no_flaw(self) -> Bool {
  every at, key in @keys { not @distances.has(at) or is_flawless(key) }
}

spec fn is_flawless(key: LinkedKey) -> Bool {
  key.questions.all_distinct(question => question.number)
    and any order: List<Int> { is_order_of(key, order) }
}

// ## Finding the keys
pub fn Reach.of(keys: [LinkedKey], start: Str) -> Reach {
  claim result.keys == keys and result.start == start

  position_of = positions_of(keys)
  first = position_of.get(start) else panic("the start is one of the keys")
  links = keys.map(key => links_of(key, keys, position_of))
  distances = distances_from(first, links)
  missing_keys = missing_from(distances.keys(), keys, position_of)
  Reach { keys, start, first, links, distances, missing_keys }
}

fn positions_of(keys: [LinkedKey]) -> Map<Text, Int> {
  claim every id: Text { result.get(id) == keying.position_of(keys, id) }
  claim every at, key in keys { keying.position_of(keys, key.id) == some(at) }

  var position_of = Map<Text, Int>()
  for position, key in keys {
    if position_of.has(key.id) { panic("no two keys have the same id") }
    position_of[key.id] = position
  }

  position_of
}

fn links_of(key: LinkedKey, keys: [LinkedKey], position_of: Map<Text, Int>) -> List<Int> {
  proved require every id: Text { position_of.get(id) == keying.position_of(keys, id) }
  claim are_links(keys, key, result)

  ids = original.linked_keys(key.questions)
  var links = List<Int>()
  for done, id in ids {
    invariant every linked in links { 0 <= linked < keys.size and ids[..done].has(keys[linked].id) }
    invariant every i in 0..done {
      position_of.get(ids[i]) is not some(linked) or links.has(linked)
    }

    if position_of.get(id) is some(linked) { links.push(linked) }
  }

  links
}

fn distances_from(first: Int, links: [List<Int>]) -> Map<Int, Int> {
  proved require 0 <= first < links.size
  proved require every of_key in links {
    every linked in of_key { 0 <= linked < links.size }
  }

  claim are_distances(links, first, result)
  claim every _, distance in result { distance <= u32.max_value() }

  var distances = Map.of_pairs([(first, 0)])
  var furthest: List<Int> = [first], distance: u32 = 0
  while not furthest.is_empty() {
    invariant is_searching(links, first, distances, distance, furthest, [])
    invariant every _, found in distances { found <= distance }

    var next = List<Int>()
    for done, from in furthest {
      invariant is_searching(links, first, distances, distance, furthest[done..], next)

      for seen, linked in links[from] {
        invariant is_searching(links, first, distances, distance, furthest[done..], next)
        invariant every i in 0..seen { distances.has(links[from][i]) }

        if distances.has(linked) { continue }
        distances[linked] = distance + 1
        next.push(linked)
      }
    }

    furthest = next
    distance += 1
  }

  distances
}

fn missing_from(reached: [Int], keys: [LinkedKey], position_of: Map<Text, Int>) -> List<Text> {
  var missing = Set<Text>()
  for at in reached {
    for question in keys[at].questions {
      for answer in question.answers {
        if answer.to is :key(id) and not position_of.has(id) { _ = missing.add(id) }
      }
    }
  }

  missing.keys().sorted()
}

// ## The species that they name
// A key's flaw could keep a reader from some of its answers. The library refuses such keys.
pub fn Reach.check_for_flaws(self) {
  claim @has_no_flaw()

  for at, key in @keys {
    if not @distances.has(at) { continue }
    order = original.bottom_up(key.questions) catch _ { panic("a saved key has no flaw") }
    prove is_order_of(key, order)
  }
}

// Some route leads to a local species just if one of these keys has a name for it.
pub proof fn reaches_just_the_named(reached: Reach, list: Checklist, species: Text) {
  require reached.has_no_flaw(), list.included.has(species)
  claim keying.reaches(reached.keys, list, reached.start, species)
    == reached.names_species(list, species)

  start = keying.first_question(reached.keys[reached.first])
  prove every limit: Int {
    if leads_to(reached, list, start, species, limit) { reached.names_species(list, species) }
  } by {
    route_ends_at_a_name(reached, list, start, species, limit)
  }

  prove every at, key in reached.keys {
    every question in key.questions {
      every answer in question.answers {
        if reached.distances.has(at)
            and answer.to is :species(name)
            and list.stands_for(name, species) {
          keying.reaches(reached.keys, list, reached.start, species)
        }
      }
    }
  } by {
    named_is_reached(reached, list, at, question, species)
  }
}
