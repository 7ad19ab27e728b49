// Why the search finds the fewest links to each key, and why those keys name just the species that
// a reader can reach.
part of reach

// ## The search
// The search has been through each key that it found, but for some that are at this distance and
// those that are a step further.
spec fn is_searching(
  links: [List<Int>],
  first: Int,
  distances: Map<Int, Int>,
  distance: Int,
  waiting: [Int],
  next: [Int],
) -> Bool {
  have_routes(links, first, distances)
    and every key in waiting { distances.get(key) == some(distance) }
    and every key in next { distances.get(key) is some(found) and found == distance + 1 }
    and every key, found in distances {
      found <= distance + 1
        and (waiting.has(key) or next.has(key) or has_no_shortcut(links, distances, key))
    }
}

// ## A route stays within the keys that were found
spec fn leads_to(reached: Reach, list: Checklist, from: Source, species: Text, limit: Int) -> Bool {
  keying.has_route(reached.keys, list, :question(from), [], species, limit)
}

proof fn route_ends_at_a_name(
  reached: Reach,
  list: Checklist,
  from: Source,
  species: Text,
  limit: Int,
) {
  require list.included.has(species)
  require keying.position_of(reached.keys, from.key) is some(at) and reached.distances.has(at)
  decreases max(limit, 0)
  claim if leads_to(reached, list, from, species, limit) { reached.names_species(list, species) }

  keys = reached.keys
  if limit > 0
      and keying.position_of(keys, from.key) is some(at)
      and keying.question_at(keys, from) is some(question) {
    prove every answer in question.answers {
      if keying.has_route(
        keys,
        list,
        keying.spot_of(keys, from.key, answer.to),
        [],
        species,
        limit - 1,
      ) {
        reached.names_species(list, species)
      }
    } by {
      match keying.spot_of(keys, from.key, answer.to) {
        :lost => {}
        :species(name) => { prove keys[at].uses_name(name) and reached.uses_name(name) }
        :question(next) => {
          if answer.to is :key(id) and keying.position_of(keys, id) is some(linked) {
            prove reached.links[at].has(linked)
          }

          route_ends_at_a_name(reached, list, next, species, limit - 1)
        }
      }
    }
  }
}

// ## There's a route to each of their answers
// A route's `limit` has to fit in an Int, so these also say how long it can be. A key has no
// more questions than there are numbers for them.
const most_questions = 1_000_000

// What original.bottom_up returns.
spec fn is_order_of(key: LinkedKey, order: [Int]) -> Bool {
  order.last() == some(0)
    and order.all_distinct(position => position)
    and original.are_led_to(key.questions, order)
    and every position in 0..key.questions.size { order.has(position) }
}

spec fn source_of(key: LinkedKey, question: Question) -> Source {
  Source { key: key.id, question: question.number }
}

proof fn named_is_reached(
  reached: Reach,
  list: Checklist,
  at: Int,
  question: Question,
  species: Text,
) {
  require reached.has_no_flaw(), 0 <= at < reached.keys.size, reached.distances.has(at)
  require reached.keys[at].questions.has(question)
  require any answer in question.answers {
    answer.to is :species(name) and list.stands_for(name, species)
  }

  claim keying.reaches(reached.keys, list, reached.start, species)

  route_goes_back_to_start(reached, list, at, question, species, 1)
}

// Each key on the way adds at most all of its questions.
proof fn route_goes_back_to_start(
  reached: Reach,
  list: Checklist,
  at: Int,
  question: Question,
  species: Text,
  limit: Int,
) {
  require reached.has_no_flaw(), 0 <= at < reached.keys.size
  require reached.distances.get(at) is some(distance)
    and 0 <= limit
    and limit + (distance + 1) * (most_questions + 1) <= Int.max_value()
  require reached.keys[at].questions.has(question)
  require leads_to(reached, list, source_of(reached.keys[at], question), species, limit)
  decreases max(reached.distances.get(at) else 0, 0)
  claim keying.reaches(reached.keys, list, reached.start, species)

  (keys, key) = (reached.keys, reached.keys[at])
  longer = limit + most_questions
  route_goes_back_to_first(reached, list, at, question, species, limit)
  if at != reached.first and reached.distances.get(at) is some(distance) {
    prove every from, nearer in reached.distances {
      if nearer == distance - 1 and reached.links[from].has(at) {
        keying.reaches(keys, list, reached.start, species)
      }
    } by {
      if keys[from].questions.first_where(each => any answer in each.answers {
        answer.to is :key(id) and id == key.id
      }) is some(linking) {
        prove keying.question_at(keys, source_of(keys[from], linking)) == some(linking)
        route_goes_back_to_start(reached, list, from, linking, species, longer + 1)
      }
    }
  }
}

proof fn route_goes_back_to_first(
  reached: Reach,
  list: Checklist,
  at: Int,
  question: Question,
  species: Text,
  limit: Int,
) {
  require 0 <= at < reached.keys.size, is_flawless(reached.keys[at])
  require reached.keys[at].questions.has(question)
  require leads_to(reached, list, source_of(reached.keys[at], question), species, limit)
  claim leads_to(
    reached,
    list,
    keying.first_question(reached.keys[at]),
    species,
    limit + most_questions,
  )

  key = reached.keys[at]
  longer = limit + most_questions
  prove every order: List<Int> {
    if is_order_of(key, order) {
      leads_to(reached, list, keying.first_question(key), species, longer)
    }
  } by {
    pigeonhole_in_range(key.questions, each => each.number, 1, most_questions + 1)
    pigeonhole_in_range(order, position => position, 0, key.questions.size)
    if key.questions.find(question) is some(position) and order.find(position) is some(i) {
      route_goes_up_the_order(reached, list, at, order, i, species, limit, longer)
    }
  }
}

proof fn route_goes_up_the_order(
  reached: Reach,
  list: Checklist,
  at: Int,
  order: [Int],
  i: Int,
  species: Text,
  limit: Int,
  longer: Int,
) {
  require 0 <= at < reached.keys.size, is_flawless(reached.keys[at])
  require is_order_of(reached.keys[at], order),
    0 <= i < order.size,
    limit + order.size - i <= longer
  require leads_to(
    reached,
    list,
    source_of(reached.keys[at], reached.keys[at].questions[order[i]]),
    species,
    limit,
  )
  decreases order.size - i
  claim leads_to(reached, list, keying.first_question(reached.keys[at]), species, longer)

  (keys, key) = (reached.keys, reached.keys[at])
  first = keying.first_question(key)
  if i == order.size - 1 {
    route_fits_a_higher_limit(keys, list, :question(first), species, limit, longer)
  } else {
    prove every later in i + 1..order.size {
      if key.questions[order[later]].leads_to(key.questions[order[i]].number) {
        leads_to(reached, list, first, species, longer)
      }
    } by {
      route_goes_up_the_order(reached, list, at, order, later, species, limit + 1, longer)
    }
  }
}

proof fn route_fits_a_higher_limit(
  keys: [LinkedKey],
  list: Checklist,
  spot: Spot,
  species: Text,
  limit: Int,
  higher: Int,
) {
  require limit <= higher
  decreases max(limit, 0)
  claim if keying.has_route(keys, list, spot, [], species, limit) {
    keying.has_route(keys, list, spot, [], species, higher)
  }

  if limit > 0
      and spot is :question(source)
      and keying.question_at(keys, source) is some(question) {
    prove every answer in question.answers {
      next = keying.spot_of(keys, source.key, answer.to)
      if keying.has_route(keys, list, next, [], species, limit - 1) {
        keying.has_route(keys, list, next, [], species, higher - 1)
      }
    } by {
      onward = keying.spot_of(keys, source.key, answer.to)
      route_fits_a_higher_limit(keys, list, onward, species, limit - 1, higher - 1)
    }
  }
}
