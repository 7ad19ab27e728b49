// Why cutting a link for readers who have been through its key costs no specimen its name, and why
// readers with the same keys in their way can share a copy.
part of follow

// ## Routes that stay out of some keys
spec fn names_none_of(key: LinkedKey, list: Checklist) -> Bool {
  every question in key.questions {
    every answer in question.answers {
      if answer.to is :species(name) {
        every species in list.included { not list.stands_for(name, species) }
      }
    }
  }
}

// No reader needs a link to such a key.
spec fn Atlas.is_dead_end(self, key: Int) -> Bool {
  key == @first or (0 <= key < @keys.size and @is_barren[key])
}

spec fn is_barred(atlas: Atlas, to: Destination, barred: [Int]) -> Bool {
  to is :key(id)
    and keying.position_of(atlas.keys, id) is some(key)
    and (barred.has(key) or atlas.is_dead_end(key))
}

// Like keying.identifies, but it follows no link to a dead end, or to a key that's in `barred`.
spec fn identifies_without(
  atlas: Atlas,
  cut: [Link],
  barred: [Int],
  spot: Spot,
  specimen: Specimen,
  limit: Int,
) -> Bool {
  decreases max(limit, 0)

  match spot {
    :lost => false
    :species(name) => keying.is_name_of(atlas.list, name, specimen.species)
    :question(source) => limit > 0
      and keying.question_at(atlas.keys, source) is some(question)
      and any answer in question.answers {
        next = keying.spot_of(atlas.keys, source.key, answer.to)
        specimen.fits(source, answer.text)
          and not keying.is_cut(cut, source.key, answer.to)
          and not is_barred(atlas, answer.to, barred)
          and identifies_without(atlas, cut, barred, next, specimen, limit - 1)
      }
  }
}

// The last fork names each local specimen that its question does without those links and keys.
spec fn is_complete(atlas: Atlas, cut: [Link], forks: [Fork], barred: [Int]) -> Bool {
  opaque

  0 < forks.size <= Size.max_items() and every specimen: Specimen {
    every limit: Int {
      start = Spot.question(forks[forks.size - 1].source)
      if atlas.lists(specimen.species)
          and identifies_without(atlas, cut, barred, start, specimen, limit) {
        chart.identifies(forks, :fork(forks.size - 1), specimen)
      }
    }
  }
}

// The keys that a reader has no need to enter again. A tangle's keys are drawn once, and have to
// serve every reader, so none of those is among them.
spec fn barred_by(atlas: Atlas, is_on_path: [Bool]) -> [Int] {
  opaque

  claim every key in result { is_barring(atlas, is_on_path, key) }
  claim every key in 0..is_on_path.size {
    not is_barring(atlas, is_on_path, key) or result.has(key)
  }

  range_list(0, is_on_path.size).filter(key => is_barring(atlas, is_on_path, key))
}

spec fn is_barring(atlas: Atlas, is_on_path: [Bool], key: Int) -> Bool {
  0 <= key < min(is_on_path.size, atlas.keys.size)
    and is_on_path[key]
    and not atlas.tangled.has(atlas.levels[key])
}

spec fn are_complete(
  atlas: Atlas,
  cut: [Link],
  forks: [Fork],
  copies: Map<Int, Map<List<Int>, Size>>,
) -> Bool {
  every _, of_key in copies {
    every in_the_way, at in of_key {
      at < forks.size and is_complete(atlas, cut, forks[..at + 1], in_the_way)
    }
  }
}

// The link from `key` to `linked` is barred or cut, or leads to the first key or a complete copy.
spec fn is_served(
  atlas: Atlas,
  cut: [Link],
  forks: [Fork],
  starts: Map<Text, Place>,
  barred: [Int],
  key: Int,
  linked: Int,
) -> Bool {
  0 <= key < atlas.keys.size
    and 0 <= linked < atlas.keys.size
    and (barred.has(linked)
      or linked == atlas.first
      or any link in cut {
        link.from == atlas.keys[key].id and link.to == atlas.keys[linked].id
      }
      or (starts.get(atlas.keys[linked].id) is some(:fork(at))
        and is_start(atlas, forks, at, linked)
        and is_complete(atlas, cut, forks[..at + 1], barred)))
}

// ## Cutting more links, and barring more keys
proof fn route_stays_open(
  atlas: Atlas,
  cut: [Link],
  more_cut: [Link],
  barred: [Int],
  more_barred: [Int],
  spot: Spot,
  specimen: Specimen,
  limit: Int,
) {
  require every link in cut { more_cut.has(link) }, every key in barred { more_barred.has(key) }
  decreases max(limit, 0)
  claim if identifies_without(atlas, more_cut, more_barred, spot, specimen, limit) {
    identifies_without(atlas, cut, barred, spot, specimen, limit)
  }

  if limit > 0
      and spot is :question(source)
      and keying.question_at(atlas.keys, source) is some(question) {
    prove every answer in question.answers {
      next = keying.spot_of(atlas.keys, source.key, answer.to)
      if identifies_without(atlas, more_cut, more_barred, next, specimen, limit - 1) {
        identifies_without(atlas, cut, barred, next, specimen, limit - 1)
      }
    } by {
      onward = keying.spot_of(atlas.keys, source.key, answer.to)
      route_stays_open(atlas, cut, more_cut, barred, more_barred, onward, specimen, limit - 1)
    }
  }
}

proof fn stays_complete(
  atlas: Atlas,
  forks: [Fork],
  cut: [Link],
  more_cut: [Link],
  barred: [Int],
  more_barred: [Int],
) {
  require is_complete(atlas, cut, forks, barred)
  require every link in cut { more_cut.has(link) }, every key in barred { more_barred.has(key) }
  claim is_complete(atlas, more_cut, forks, more_barred)

  start = Spot.question(forks[forks.size - 1].source)
  prove every specimen: Specimen {
    every limit: Int {
      if identifies_without(atlas, more_cut, more_barred, start, specimen, limit) {
        identifies_without(atlas, cut, barred, start, specimen, limit)
      }
    }
  } by {
    route_stays_open(atlas, cut, more_cut, barred, more_barred, start, specimen, limit)
  }
}

proof fn cutting_more_loses_nothing(
  atlas: Atlas,
  walk: Walk,
  more_cut: [Link],
  starts: Map<Text, Place>,
  barred: [Int],
  key: Int,
) {
  require are_complete(atlas, walk.cut_links, walk.forks, walk.copies)
  require every link in walk.cut_links { more_cut.has(link) }
  claim are_complete(atlas, more_cut, walk.forks, walk.copies)
  claim every linked in 0..atlas.keys.size {
    if is_served(atlas, walk.cut_links, walk.forks, starts, barred, key, linked) {
      is_served(atlas, more_cut, walk.forks, starts, barred, key, linked)
    }
  }

  (cut, forks) = (walk.cut_links, walk.forks)
  prove every _, of_key in walk.copies {
    every in_the_way, at in of_key {
      at < forks.size and is_complete(atlas, more_cut, forks[..at + 1], in_the_way)
    }
  } by {
    stays_complete(atlas, forks[..at + 1], cut, more_cut, in_the_way, in_the_way)
  }

  prove every at in 0..forks.size {
    if is_complete(atlas, cut, forks[..at + 1], barred) {
      is_complete(atlas, more_cut, forks[..at + 1], barred)
    }
  } by {
    stays_complete(atlas, forks[..at + 1], cut, more_cut, barred, barred)
  }
}

// ## Dead ends
spec fn is_in_barren_key(atlas: Atlas, spot: Spot) -> Bool {
  spot is :question(source)
    and keying.position_of(atlas.keys, source.key) is some(key)
    and atlas.is_barren[key]
}

// A route that comes back to the first key could have begun there, and there's no other way from a
// barren key to a local species.
proof fn dead_ends_are_needless(
  atlas: Atlas,
  cut: [Link],
  forks: [Fork],
  spot: Spot,
  specimen: Specimen,
  limit: Int,
) {
  require is_start(atlas, forks, forks.size - 1, atlas.first), is_complete(atlas, cut, forks, [])
  require atlas.lists(specimen.species), limit <= Int.max_value()
  decreases max(limit, 0)
  claim if keying.identifies(atlas.keys, atlas.list, cut, spot, specimen, limit) {
    (identifies_without(atlas, cut, [], spot, specimen, limit)
        and not is_in_barren_key(atlas, spot))
      or chart.identifies(forks, :fork(forks.size - 1), specimen)
  }

  keys = atlas.keys
  if limit > 0
      and spot is :question(source)
      and keying.question_at(keys, source) is some(question) {
    link_is_listed(atlas, source, question)
    prove every answer in question.answers {
      next = keying.spot_of(keys, source.key, answer.to)
      if keying.identifies(keys, atlas.list, cut, next, specimen, limit - 1) {
        (identifies_without(atlas, cut, [], next, specimen, limit - 1)
            and not is_barred(atlas, answer.to, [])
            and not is_in_barren_key(atlas, spot))
          or chart.identifies(forks, :fork(forks.size - 1), specimen)
      }
    } by {
      onward = keying.spot_of(keys, source.key, answer.to)
      dead_ends_are_needless(atlas, cut, forks, onward, specimen, limit - 1)
    }
  }
}

proof fn keeps_its_name(atlas: Atlas, cut: [Link], whole: Chart, start: Text, specimen: Specimen) {
  require keying.position_of(atlas.keys, start) == some(atlas.first)
  require whole.start is :fork(at)
    and is_start(atlas, whole.forks, at, atlas.first)
    and is_complete(atlas, cut, whole.forks[..at + 1], [])
  require atlas.lists(specimen.species),
    keying.keys_out(atlas.keys, atlas.list, cut, start, specimen)
  claim chart.identifies(whole.forks, whole.start, specimen)

  spot = keying.start_of(atlas.keys, start)
  prove every limit: Int {
    if keying.identifies(atlas.keys, atlas.list, cut, spot, specimen, limit) {
      chart.identifies(whole.forks, whole.start, specimen)
    }
  } by {
    if whole.start is :fork(last) {
      dead_ends_are_needless(atlas, cut, whole.forks[..last + 1], spot, specimen, limit)
    }
  }
}

// ## A new copy
proof fn link_is_listed(atlas: Atlas, source: Source, question: Question) {
  require keying.question_at(atlas.keys, source) == some(question)
  claim keying.position_of(atlas.keys, source.key) is some(key)
    and every answer in question.answers {
      if answer.to is :key(id) and keying.position_of(atlas.keys, id) is some(linked) {
        atlas.links[key].has(linked)
      }
    }
}

proof fn drawing_names_specimen(
  atlas: Atlas,
  cut: [Link],
  key: Int,
  starts: Map<Text, Place>,
  barred: [Int],
  before: [Fork],
  forks: [Fork],
  at: Size,
  specimen: Specimen,
  limit: Int,
) {
  require before.is_prefix_of(forks), is_drawing(atlas, key, starts, before.size, forks)
  require every linked in atlas.links[key] {
    is_served(atlas, cut, before, starts, barred, key, linked)
  }

  require atlas.lists(specimen.species), before.size <= at < forks.size, limit <= Int.max_value()
  decreases max(limit, 0)
  claim if identifies_without(atlas, cut, barred, :question(forks[at].source), specimen, limit) {
    chart.identifies(forks, :fork(at), specimen)
  }

  (keys, fork) = (atlas.keys, forks[at])
  prove is_drawn(atlas, starts, before.size, forks[..at], fork)
  if limit > 0 and keying.question_at(keys, fork.source) is some(question) {
    link_is_listed(atlas, fork.source, question)
    prove every i, answer in question.answers {
      next = keying.spot_of(keys, fork.source.key, answer.to)
      if not keying.is_cut(cut, fork.source.key, answer.to)
          and not is_barred(atlas, answer.to, barred)
          and identifies_without(atlas, cut, barred, next, specimen, limit - 1) {
        chart.identifies(forks[..at], fork.branches[i].to, specimen)
      }
    } by {
      match answer.to {
        :species(_) => {}
        :question(_) => if fork.branches[i].to is :fork(onward) {
          drawing_names_specimen(
            atlas,
            cut,
            key,
            starts,
            barred,
            before,
            forks,
            onward,
            specimen,
            limit - 1,
          )
        }
        :key(id) => if keying.position_of(keys, id) is some(linked) {
          prove is_served(atlas, cut, before, starts, barred, key, linked)
          if starts.get(id) is some(:fork(start))
              and start < before.size
              and is_complete(atlas, cut, before[..start + 1], barred) {
            complete_copy_names(atlas, cut, before[..start + 1], barred, specimen, limit - 1)
            prove forks[..at][..start] == before[..start + 1][..start]
          }
        }
      }
    }
  }
}

proof fn complete_copy_names(
  atlas: Atlas,
  cut: [Link],
  forks: [Fork],
  barred: [Int],
  specimen: Specimen,
  limit: Int,
) {
  require is_complete(atlas, cut, forks, barred),
    atlas.lists(specimen.species),
    0 <= limit <= Int.max_value()
  claim if identifies_without(
    atlas,
    cut,
    barred,
    :question(forks[forks.size - 1].source),
    specimen,
    limit,
  ) {
    chart.identifies(forks, :fork(forks.size - 1), specimen)
  }
}

// A route that comes back to the key could have begun there, so it doesn't need that link.
proof fn circle_is_needless(
  atlas: Atlas,
  cut: [Link],
  key: Int,
  forks: [Fork],
  without_key: [Int],
  with_key: [Int],
  spot: Spot,
  specimen: Specimen,
  limit: Int,
) {
  require is_start(atlas, forks, forks.size - 1, key), is_complete(atlas, cut, forks, with_key)
  require every other in with_key { other == key or without_key.has(other) }
  require atlas.lists(specimen.species), limit <= Int.max_value()
  decreases max(limit, 0)
  claim if identifies_without(atlas, cut, without_key, spot, specimen, limit) {
    identifies_without(atlas, cut, with_key, spot, specimen, limit)
      or chart.identifies(forks, :fork(forks.size - 1), specimen)
  }

  keys = atlas.keys
  if limit > 0
      and spot is :question(source)
      and keying.question_at(keys, source) is some(question) {
    prove every answer in question.answers {
      next = keying.spot_of(keys, source.key, answer.to)
      if identifies_without(atlas, cut, without_key, next, specimen, limit - 1) {
        identifies_without(atlas, cut, with_key, next, specimen, limit - 1)
          or chart.identifies(forks, :fork(forks.size - 1), specimen)
      }
    } by {
      onward = keying.spot_of(keys, source.key, answer.to)
      circle_is_needless(atlas, cut, key, forks, without_key, with_key, onward, specimen, limit - 1)
    }
  }
}

proof fn drawing_is_complete(
  atlas: Atlas,
  cut: [Link],
  key: Int,
  starts: Map<Text, Place>,
  before: [Fork],
  forks: [Fork],
  without_key: [Int],
  with_key: [Int],
) {
  require before.is_prefix_of(forks), is_drawing(atlas, key, starts, before.size, forks)
  require forks.size <= Size.max_items()
  require every linked in atlas.links[key] {
    is_served(atlas, cut, before, starts, with_key, key, linked)
  }

  require every other in with_key { other == key or without_key.has(other) }
  claim is_complete(atlas, cut, forks, without_key)

  last = forks.size - 1
  start = Spot.question(forks[last].source)
  prove every specimen: Specimen {
    every limit: Int {
      if atlas.lists(specimen.species)
          and identifies_without(atlas, cut, with_key, start, specimen, limit) {
        chart.identifies(forks, :fork(last), specimen)
      }
    }
  } by {
    drawing_names_specimen(atlas, cut, key, starts, with_key, before, forks, last, specimen, limit)
  }

  prove every specimen: Specimen {
    every limit: Int {
      if atlas.lists(specimen.species)
          and identifies_without(atlas, cut, without_key, start, specimen, limit) {
        chart.identifies(forks, :fork(last), specimen)
      }
    }
  } by {
    circle_is_needless(atlas, cut, key, forks, without_key, with_key, start, specimen, limit)
  }
}

// ## The keys in the way
// No route from the key comes to the path except at one of the keys in the way.
spec fn is_fence(atlas: Atlas, key: Int, in_the_way: [Int], barred: [Int]) -> Bool {
  opaque

  0 <= key < atlas.keys.size and every cut: List<Link> {
    every specimen: Specimen {
      every limit: Int {
        start = Spot.question(keying.first_question(atlas.keys[key]))
        if identifies_without(atlas, cut, in_the_way, start, specimen, limit) {
          identifies_without(atlas, cut, barred, start, specimen, limit)
        }
      }
    }
  }
}

// The search has `seen` the key, or else it's too low to lead back to the path.
spec fn is_ahead(atlas: Atlas, level: Int, seen: [Int], key: Int) -> Bool {
  0 <= key < atlas.keys.size and (atlas.levels[key] < level or seen.has(key))
}

spec fn is_searched(atlas: Atlas, level: Int, seen: [Int], key: Int) -> Bool {
  0 <= key < atlas.keys.size and every linked in atlas.links[key] {
    atlas.is_dead_end(linked) or is_ahead(atlas, level, seen, linked)
  }
}

spec fn is_enclosure(
  atlas: Atlas,
  level: Int,
  seen: [Int],
  in_the_way: [Int],
  barred: [Int],
) -> Bool {
  every key in barred { 0 <= key < atlas.keys.size and atlas.levels[key] >= level }
    and every key in seen {
      in_the_way.has(key) or (not barred.has(key) and is_searched(atlas, level, seen, key))
    }
}

proof fn route_stays_enclosed(
  atlas: Atlas,
  cut: [Link],
  level: Int,
  seen: [Int],
  in_the_way: [Int],
  barred: [Int],
  spot: Spot,
  specimen: Specimen,
  limit: Int,
) {
  require is_enclosure(atlas, level, seen, in_the_way, barred)
  require if spot is :question(source) and keying.position_of(atlas.keys, source.key) is some(key) {
    is_ahead(atlas, level, seen, key) and not in_the_way.has(key)
  }

  decreases max(limit, 0)
  claim if identifies_without(atlas, cut, in_the_way, spot, specimen, limit) {
    identifies_without(atlas, cut, barred, spot, specimen, limit)
  }

  keys = atlas.keys
  if limit > 0
      and spot is :question(source)
      and keying.question_at(keys, source) is some(question) {
    link_is_listed(atlas, source, question)

    prove every answer in question.answers {
      next = keying.spot_of(keys, source.key, answer.to)
      if not is_barred(atlas, answer.to, in_the_way)
          and identifies_without(atlas, cut, in_the_way, next, specimen, limit - 1) {
        not is_barred(atlas, answer.to, barred)
          and identifies_without(atlas, cut, barred, next, specimen, limit - 1)
      }
    } by {
      onward = keying.spot_of(keys, source.key, answer.to)
      if not is_barred(atlas, answer.to, in_the_way) {
        route_stays_enclosed(
          atlas,
          cut,
          level,
          seen,
          in_the_way,
          barred,
          onward,
          specimen,
          limit - 1,
        )
      }
    }
  }
}

proof fn enclosure_is_fence(
  atlas: Atlas,
  key: Int,
  level: Int,
  seen: [Int],
  in_the_way: [Int],
  barred: [Int],
) {
  require is_ahead(atlas, level, seen, key), not in_the_way.has(key)
  require is_enclosure(atlas, level, seen, in_the_way, barred)
  claim is_fence(atlas, key, in_the_way, barred)

  start = Spot.question(keying.first_question(atlas.keys[key]))
  prove every cut: List<Link> {
    every specimen: Specimen {
      every limit: Int {
        if identifies_without(atlas, cut, in_the_way, start, specimen, limit) {
          identifies_without(atlas, cut, barred, start, specimen, limit)
        }
      }
    }
  } by {
    route_stays_enclosed(atlas, cut, level, seen, in_the_way, barred, start, specimen, limit)
  }
}

proof fn copy_is_fenced(
  atlas: Atlas,
  cut: List<Link>,
  key: Int,
  forks: [Fork],
  in_the_way: [Int],
  barred: [Int],
) {
  require cut.size <= Size.max_items()
  require is_start(atlas, forks, forks.size - 1, key), is_complete(atlas, cut, forks, barred)
  require is_fence(atlas, key, in_the_way, barred)
  claim is_complete(atlas, cut, forks, in_the_way)
}

// The key isn't on the path, and each one that is has a higher level, unless it's in the same
// circle.
spec fn can_enter(atlas: Atlas, is_on_path: [Bool], key: Int, is_entry: Bool) -> Bool {
  0 <= key < atlas.keys.size
    and is_on_path.size == atlas.keys.size
    and not is_on_path[key]
    and every other, is_on in is_on_path {
      not is_on
        or atlas.levels[other] > atlas.levels[key]
        or (atlas.levels[other] == atlas.levels[key] and not is_entry)
    }
}

proof fn nothing_is_in_the_way(atlas: Atlas, key: Int, is_entry: Bool, is_on_path: [Bool]) {
  require 0 <= key < atlas.keys.size
  require is_entry or atlas.is_barren[key] or atlas.tangled.has(atlas.levels[key])
  claim if can_enter(atlas, is_on_path, key, is_entry) {
    is_fence(atlas, key, [], barred_by(atlas, is_on_path))
  }

  (level, barred) = (atlas.levels[key], barred_by(atlas, is_on_path))
  if can_enter(atlas, is_on_path, key, is_entry) {
    if atlas.is_barren[key] {
      enclosure_is_fence(atlas, key, level, [key], [], barred)
    } else {
      enclosure_is_fence(atlas, key, level + 1, [], [], barred)
    }
  }
}
