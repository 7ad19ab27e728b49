// Why cutting a link for readers who have been through its key costs no specimen its name, and why
// readers with the same keys in their way can share a copy.
part of follow

// ## Routes that stay out of some keys
spec fn is_barred(keys: [LinkedKey], to: Destination, barred: [Int]) -> Bool {
  to is :key(id) and keying.position_of(keys, id) is some(key) and barred.has(key)
}

// Like keying.identifies, but it follows no link to a key whose position is in `barred`.
spec fn identifies_without(
  keys: [LinkedKey],
  barred: [Int],
  spot: Spot,
  specimen: Specimen,
  limit: Int,
) -> Bool {
  decreases max(limit, 0)

  match spot {
    :lost => false
    :species(name) => keying.is_same_species(name, specimen.species)
    :question(source) => limit > 0
      and keying.question_at(keys, source) is some(question)
      and any answer in question.answers {
        next = keying.spot_of(keys, source.key, answer.to)
        specimen.fits(source, answer.text)
          and not is_barred(keys, answer.to, barred)
          and identifies_without(keys, barred, next, specimen, limit - 1)
      }
  }
}

// The last fork names each local specimen that its question does without those keys.
spec fn is_complete(atlas: Atlas, forks: [Fork], barred: [Int]) -> Bool {
  opaque

  0 < forks.size <= Size.max_items() and every specimen: Specimen {
    every limit: Int {
      start = Spot.question(forks[forks.size - 1].source)
      if atlas.lists(specimen.species)
          and identifies_without(atlas.keys, barred, start, specimen, limit) {
        chart.identifies(forks, :fork(forks.size - 1), specimen)
      }
    }
  }
}

// The keys that a reader has no need to enter again. A tangle's keys are drawn once, and have to
// serve every reader, so none of those is among them.
spec fn barred_by(atlas: Atlas, is_on_path: [Bool]) -> [Int] {
  opaque

  claim every key in result { is_barring(atlas, is_on_path, key) }
  claim every key in 0..is_on_path.size {
    not is_barring(atlas, is_on_path, key) or result.has(key)
  }

  range_list(0, is_on_path.size).filter(key => is_barring(atlas, is_on_path, key))
}

spec fn is_barring(atlas: Atlas, is_on_path: [Bool], key: Int) -> Bool {
  0 <= key < min(is_on_path.size, atlas.keys.size)
    and is_on_path[key]
    and not atlas.tangled.has(atlas.levels[key])
}

spec fn are_complete(atlas: Atlas, forks: [Fork], copies: Map<Int, Map<List<Int>, Size>>) -> Bool {
  every _, of_key in copies {
    every in_the_way, at in of_key {
      at < forks.size and is_complete(atlas, forks[..at + 1], in_the_way)
    }
  }
}

// The link to this key is barred, or leads to a complete copy of it.
spec fn is_served(
  atlas: Atlas,
  forks: [Fork],
  starts: Map<Text, Place>,
  barred: [Int],
  linked: Int,
) -> Bool {
  barred.has(linked)
    or (0 <= linked < atlas.keys.size
      and starts.get(atlas.keys[linked].id) is some(:fork(at))
      and is_start(atlas, forks, at, linked)
      and is_complete(atlas, forks[..at + 1], barred))
}

// ## Barring fewer keys
proof fn route_stays_open(
  keys: [LinkedKey],
  few: [Int],
  many: [Int],
  spot: Spot,
  specimen: Specimen,
  limit: Int,
) {
  require every key in few { many.has(key) }
  decreases max(limit, 0)
  claim if identifies_without(keys, many, spot, specimen, limit) {
    identifies_without(keys, few, spot, specimen, limit)
  }

  if limit > 0
      and spot is :question(source)
      and keying.question_at(keys, source) is some(question) {
    prove every answer in question.answers {
      next = keying.spot_of(keys, source.key, answer.to)
      if identifies_without(keys, many, next, specimen, limit - 1) {
        identifies_without(keys, few, next, specimen, limit - 1)
      }
    } by {
      route_stays_open(
        keys,
        few,
        many,
        keying.spot_of(keys, source.key, answer.to),
        specimen,
        limit - 1,
      )
    }
  }
}

proof fn copy_can_be_shared(atlas: Atlas, forks: [Fork], few: [Int], many: [Int]) {
  require is_complete(atlas, forks, few), every key in few { many.has(key) }
  claim is_complete(atlas, forks, many)

  start = Spot.question(forks[forks.size - 1].source)
  prove every specimen: Specimen {
    every limit: Int {
      if identifies_without(atlas.keys, many, start, specimen, limit) {
        identifies_without(atlas.keys, few, start, specimen, limit)
      }
    }
  } by {
    route_stays_open(atlas.keys, few, many, start, specimen, limit)
  }
}

proof fn nothing_is_barred(
  keys: [LinkedKey],
  barred: [Int],
  spot: Spot,
  specimen: Specimen,
  limit: Int,
) {
  require barred.is_empty()
  decreases max(limit, 0)
  claim if keying.identifies(keys, spot, specimen, limit) {
    identifies_without(keys, barred, spot, specimen, limit)
  }

  if limit > 0
      and spot is :question(source)
      and keying.question_at(keys, source) is some(question) {
    prove every answer in question.answers {
      next = keying.spot_of(keys, source.key, answer.to)
      if keying.identifies(keys, next, specimen, limit - 1) {
        identifies_without(keys, barred, next, specimen, limit - 1)
      }
    } by {
      nothing_is_barred(
        keys,
        barred,
        keying.spot_of(keys, source.key, answer.to),
        specimen,
        limit - 1,
      )
    }
  }
}

proof fn keeps_its_name(atlas: Atlas, whole: Chart, start: Text, specimen: Specimen) {
  require stands_for(atlas, whole.forks, whole.start, keying.start_of(atlas.keys, start))
  require whole.start is :fork(at) and is_complete(atlas, whole.forks[..at + 1], [])
  require atlas.lists(specimen.species), keying.keys_out(atlas.keys, start, specimen)
  claim chart.identifies(whole.forks, whole.start, specimen)

  spot = keying.start_of(atlas.keys, start)
  prove every limit: Int {
    if keying.identifies(atlas.keys, spot, specimen, limit) {
      chart.identifies(whole.forks, whole.start, specimen)
    }
  } by {
    nothing_is_barred(atlas.keys, [], spot, specimen, limit)
  }
}

// ## A new copy
proof fn link_is_listed(atlas: Atlas, source: Source, question: Question) {
  require keying.question_at(atlas.keys, source) == some(question)
  claim keying.position_of(atlas.keys, source.key) is some(key)
    and every answer in question.answers {
      if answer.to is :key(id) and keying.position_of(atlas.keys, id) is some(linked) {
        atlas.links[key].has(linked)
      }
    }
}

proof fn drawing_names_specimen(
  atlas: Atlas,
  key: Int,
  starts: Map<Text, Place>,
  barred: [Int],
  before: [Fork],
  forks: [Fork],
  at: Size,
  specimen: Specimen,
  limit: Int,
) {
  require before.is_prefix_of(forks), is_drawing(atlas, key, starts, before.size, forks)
  require every linked in atlas.links[key] { is_served(atlas, before, starts, barred, linked) }
  require atlas.lists(specimen.species), before.size <= at < forks.size, limit <= Int.max_value()
  decreases max(limit, 0)
  claim if identifies_without(atlas.keys, barred, :question(forks[at].source), specimen, limit) {
    chart.identifies(forks, :fork(at), specimen)
  }

  (keys, fork) = (atlas.keys, forks[at])
  prove is_drawn(atlas, starts, before.size, forks[..at], fork)
  if limit > 0 and keying.question_at(keys, fork.source) is some(question) {
    link_is_listed(atlas, fork.source, question)
    prove every i, answer in question.answers {
      next = keying.spot_of(keys, fork.source.key, answer.to)
      if not is_barred(keys, answer.to, barred)
          and identifies_without(keys, barred, next, specimen, limit - 1) {
        chart.identifies(forks[..at], fork.branches[i].to, specimen)
      }
    } by {
      match answer.to {
        :species(_) => {}
        :question(_) => if fork.branches[i].to is :fork(onward) {
          drawing_names_specimen(
            atlas,
            key,
            starts,
            barred,
            before,
            forks,
            onward,
            specimen,
            limit - 1,
          )
        }
        :key(id) => if keying.position_of(keys, id) is some(linked) {
          prove is_served(atlas, before, starts, barred, linked)
          if not barred.has(linked) and starts.get(id) is some(:fork(start)) {
            complete_copy_names(atlas, before[..start + 1], barred, specimen, limit - 1)
            prove forks[..at][..start] == before[..start + 1][..start]
          }
        }
      }
    }
  }
}

proof fn complete_copy_names(
  atlas: Atlas,
  forks: [Fork],
  barred: [Int],
  specimen: Specimen,
  limit: Int,
) {
  require is_complete(atlas, forks, barred),
    atlas.lists(specimen.species),
    0 <= limit <= Int.max_value()
  claim if identifies_without(
    atlas.keys,
    barred,
    :question(forks[forks.size - 1].source),
    specimen,
    limit,
  ) {
    chart.identifies(forks, :fork(forks.size - 1), specimen)
  }
}

// A route that comes back to the key could have begun there, so it doesn't need that link.
proof fn circle_is_needless(
  atlas: Atlas,
  key: Int,
  forks: [Fork],
  without_key: [Int],
  with_key: [Int],
  spot: Spot,
  specimen: Specimen,
  limit: Int,
) {
  require is_start(atlas, forks, forks.size - 1, key), is_complete(atlas, forks, with_key)
  require every other in with_key { other == key or without_key.has(other) }
  require atlas.lists(specimen.species), limit <= Int.max_value()
  decreases max(limit, 0)
  claim if identifies_without(atlas.keys, without_key, spot, specimen, limit) {
    identifies_without(atlas.keys, with_key, spot, specimen, limit)
      or chart.identifies(forks, :fork(forks.size - 1), specimen)
  }

  keys = atlas.keys
  if limit > 0
      and spot is :question(source)
      and keying.question_at(keys, source) is some(question) {
    prove every answer in question.answers {
      next = keying.spot_of(keys, source.key, answer.to)
      if identifies_without(keys, without_key, next, specimen, limit - 1) {
        identifies_without(keys, with_key, next, specimen, limit - 1)
          or chart.identifies(forks, :fork(forks.size - 1), specimen)
      }
    } by {
      onward = keying.spot_of(keys, source.key, answer.to)
      circle_is_needless(atlas, key, forks, without_key, with_key, onward, specimen, limit - 1)
    }
  }
}

proof fn drawing_is_complete(
  atlas: Atlas,
  key: Int,
  starts: Map<Text, Place>,
  before: [Fork],
  forks: [Fork],
  without_key: [Int],
  with_key: [Int],
) {
  require before.is_prefix_of(forks), is_drawing(atlas, key, starts, before.size, forks)
  require forks.size <= Size.max_items()
  require every linked in atlas.links[key] { is_served(atlas, before, starts, with_key, linked) }
  require every other in with_key { other == key or without_key.has(other) }
  claim is_complete(atlas, forks, without_key)

  last = forks.size - 1
  start = Spot.question(forks[last].source)
  prove every specimen: Specimen {
    every limit: Int {
      if atlas.lists(specimen.species)
          and identifies_without(atlas.keys, with_key, start, specimen, limit) {
        chart.identifies(forks, :fork(last), specimen)
      }
    }
  } by {
    drawing_names_specimen(atlas, key, starts, with_key, before, forks, last, specimen, limit)
  }

  prove is_complete(atlas, forks, with_key)
  prove every specimen: Specimen {
    every limit: Int {
      if atlas.lists(specimen.species)
          and identifies_without(atlas.keys, without_key, start, specimen, limit) {
        chart.identifies(forks, :fork(last), specimen)
      }
    }
  } by {
    circle_is_needless(atlas, key, forks, without_key, with_key, start, specimen, limit)
  }
}

// ## The keys in the way
// No route from the key comes to the path except at one of the keys in the way.
spec fn is_fence(atlas: Atlas, key: Int, in_the_way: [Int], barred: [Int]) -> Bool {
  opaque

  0 <= key < atlas.keys.size and every specimen: Specimen {
    every limit: Int {
      start = Spot.question(keying.first_question(atlas.keys[key]))
      if identifies_without(atlas.keys, in_the_way, start, specimen, limit) {
        identifies_without(atlas.keys, barred, start, specimen, limit)
      }
    }
  }
}

// The search has `seen` the key, or else it's too low to lead back to the path.
spec fn is_ahead(atlas: Atlas, level: Int, seen: [Int], key: Int) -> Bool {
  0 <= key < atlas.keys.size and (atlas.levels[key] < level or seen.has(key))
}

spec fn is_searched(atlas: Atlas, level: Int, seen: [Int], key: Int) -> Bool {
  0 <= key < atlas.keys.size
    and every linked in atlas.links[key] { is_ahead(atlas, level, seen, linked) }
}

spec fn is_enclosure(
  atlas: Atlas,
  level: Int,
  seen: [Int],
  in_the_way: [Int],
  barred: [Int],
) -> Bool {
  every key in barred { 0 <= key < atlas.keys.size and atlas.levels[key] >= level }
    and every key in seen {
      in_the_way.has(key) or (not barred.has(key) and is_searched(atlas, level, seen, key))
    }
}

proof fn route_stays_enclosed(
  atlas: Atlas,
  level: Int,
  seen: [Int],
  in_the_way: [Int],
  barred: [Int],
  spot: Spot,
  specimen: Specimen,
  limit: Int,
) {
  require is_enclosure(atlas, level, seen, in_the_way, barred)
  require if spot is :question(source) and keying.position_of(atlas.keys, source.key) is some(key) {
    is_ahead(atlas, level, seen, key) and not in_the_way.has(key)
  }

  decreases max(limit, 0)
  claim if identifies_without(atlas.keys, in_the_way, spot, specimen, limit) {
    identifies_without(atlas.keys, barred, spot, specimen, limit)
  }

  keys = atlas.keys
  if limit > 0
      and spot is :question(source)
      and keying.question_at(keys, source) is some(question) {
    link_is_listed(atlas, source, question)

    prove every answer in question.answers {
      next = keying.spot_of(keys, source.key, answer.to)
      if not is_barred(keys, answer.to, in_the_way)
          and identifies_without(keys, in_the_way, next, specimen, limit - 1) {
        not is_barred(keys, answer.to, barred)
          and identifies_without(keys, barred, next, specimen, limit - 1)
      }
    } by {
      onward = keying.spot_of(keys, source.key, answer.to)
      if not is_barred(keys, answer.to, in_the_way) {
        route_stays_enclosed(atlas, level, seen, in_the_way, barred, onward, specimen, limit - 1)
      }
    }
  }
}

proof fn enclosure_is_fence(atlas: Atlas, key: Int, seen: [Int], in_the_way: [Int], barred: [Int]) {
  require 0 <= key < atlas.keys.size, seen.has(key), not in_the_way.has(key)
  require is_enclosure(atlas, atlas.levels[key], seen, in_the_way, barred)
  claim is_fence(atlas, key, in_the_way, barred)

  start = Spot.question(keying.first_question(atlas.keys[key]))
  prove every specimen: Specimen {
    every limit: Int {
      if identifies_without(atlas.keys, in_the_way, start, specimen, limit) {
        identifies_without(atlas.keys, barred, start, specimen, limit)
      }
    }
  } by {
    route_stays_enclosed(atlas, atlas.levels[key], seen, in_the_way, barred, start, specimen, limit)
  }
}

proof fn copy_is_fenced(atlas: Atlas, key: Int, forks: [Fork], in_the_way: [Int], barred: [Int]) {
  require is_start(atlas, forks, forks.size - 1, key), is_complete(atlas, forks, barred)
  require is_fence(atlas, key, in_the_way, barred)
  claim is_complete(atlas, forks, in_the_way)
}

// The key isn't on the path, and each one that is has a level at least as high.
spec fn can_enter(atlas: Atlas, is_on_path: [Bool], key: Int) -> Bool {
  0 <= key < atlas.keys.size
    and is_on_path.size == atlas.keys.size
    and not is_on_path[key]
    and every other, is_on in is_on_path { not is_on or atlas.levels[other] >= atlas.levels[key] }
}

proof fn nothing_is_in_the_way(atlas: Atlas, key: Int, barred: [Int]) {
  require 0 <= key < atlas.keys.size, not barred.has(key)
  require every other in barred {
    0 <= other < atlas.keys.size and atlas.levels[other] >= atlas.levels[key]
  }

  claim is_fence(atlas, key, [], barred)

  if barred.size > 0 { enclosure_is_fence(atlas, key, [key], [], barred) }
}
