// Goes along the links from key to key, and decides which links to drop and which keys to copy.
part of follow

fn walk_through(atlas: Atlas) -> Followed {
  claim are_copies(atlas, result.chart.forks)
    and result.chart.has_no_stray()
    and has_linked_keys(atlas, result.chart.forks)
    and result.chart.start is :fork(at)
    and is_start(atlas, result.chart.forks, at, atlas.first)
    and is_complete(atlas, result.cut_links, result.chart.forks[..at + 1], [])
  claim are_no_further(atlas, result.cut_links)

  var walk = Walk { is_on_path: List.filled(atlas.keys.size, false) }
  prove barred_by(atlas, walk.is_on_path).size == 0
  start = Place.fork(walk.visit(atlas, atlas.first, is_entry: true))
  proof linked_keys_are_drawn(atlas, walk.forks, walk.is_on_path)
  Followed { chart: Chart { forks: take walk.forks, start }, cut_links: walk.cut_links }
}

type Walk {
  is_on_path: List<Bool>,  // The keys that the reader has come through.

  // For each key, where each of its copies starts in `forks`, by the keys that were in its way.
  copies: Map<Int, Map<List<Int>, Size>> = Map(),
  forks: List<Fork> = [],
  cut_links: List<Link> = [],
}

// Draws a key after the keys that it links to, and returns its start. The chart is read backwards,
// so the key that's mentioned first is drawn last. `is_entry` says that the reader has just come to
// the key's circle.
// allow(may-not-terminate): each call puts another key on the path, and a library has up to 10,000.
fn Walk.visit(edit self, atlas: Atlas, key: Int, is_entry: Bool) -> Size {
  proved require can_enter(atlas, @is_on_path, key, is_entry)
  proved require key == atlas.first or @is_on_path[atlas.first]
  proved require @is_faithful(atlas), is_closed(atlas, @forks, @is_on_path)
  proved require are_complete(atlas, @cut_links, @forks, @copies)
  proved require is_latest(atlas, @is_on_path, key), are_no_further(atlas, @cut_links)
  claim every link in old @cut_links { @cut_links.has(link) }
  claim are_no_further(atlas, @cut_links)

  // It only adds forks, and each is a copy of a question.
  claim @is_faithful(atlas)
    and (old @forks).is_prefix_of(@forks)
    and is_start(atlas, @forks, result, key)

  // Each of those but the start has a branch that leads to it.
  claim every at in (old @forks).size..@forks.size { at == result or chart.is_led_to(@forks, at) }

  // Each further key that they link to has been drawn, or is still on the path.
  claim @is_on_path == old @is_on_path and is_closed(atlas, @forks, @is_on_path)

  // The copy names each specimen that the key does without a cut link or going back to the path.
  claim are_complete(atlas, @cut_links, @forks, @copies)
    and is_complete(atlas, @cut_links, @forks[..result + 1], barred_by(atlas, @is_on_path))

  spec without_key = barred_by(atlas, @is_on_path)
  (in_the_way, _) = keys_in_the_way(atlas, key, is_entry, @is_on_path)

  if @copies.get(key) is some(copies) {
    if copies.get(in_the_way) is some(start) {
      spec cut = @cut_links
      proof stays_complete(atlas, @forks[..start + 1], cut, cut, in_the_way, without_key)
      return start
    }
  }

  proof links_have_distances(atlas, key)
  var starts = Map<Text, Place>()
  @is_on_path[key] = true
  spec path = @is_on_path
  spec with_key = barred_by(atlas, path)
  for left, linked in reverse atlas.links[key] {
    invariant every at in (old @forks).size..@forks.size {
      chart.is_led_to(@forks, at) or is_linked_start(atlas.keys[key], starts, at)
    }

    invariant every id, _ in starts {
      any i in left..atlas.links[key].size { atlas.keys[atlas.links[key][i]].id == id }
    }

    invariant @is_faithful(atlas) and (old @forks).is_prefix_of(@forks)
    invariant are_starts(atlas, @forks, starts)
    invariant every link in old @cut_links { @cut_links.has(link) }
    invariant are_no_further(atlas, @cut_links)
    invariant are_complete(atlas, @cut_links, @forks, @copies)
    invariant every i in left..atlas.links[key].size {
      is_served(atlas, @cut_links, @forks, starts, with_key, key, atlas.links[key][i])
    }

    invariant @is_on_path == path and is_closed(atlas, @forks, path)
    invariant every i in left..atlas.links[key].size {
      is_begun(atlas, @forks, path, atlas.links[key][i])
        or atlas.is_no_further(key, atlas.links[key][i])
    }

    spec earlier = self
    spec earlier_starts = starts
    id = atlas.keys[linked].id
    if atlas.cuts(key, linked) {
      // A tangle's keys are drawn once, so every reader loses this link, and has to be warned.
      @cut_links.push(Link { from: atlas.keys[key].id, to: id })
      starts[id] = :nowhere
    } else if @is_on_path[linked] {
      // Only the readers who have been through that key lose this one, and they don't need it.
      starts[id] = :nowhere
    } else {
      is_new_circle = atlas.levels[linked] != atlas.levels[key]
      starts[id] = :fork(@visit(atlas, linked, is_entry: is_new_circle))
    }

    proof cutting_more_loses_nothing(atlas, earlier, @cut_links, earlier_starts, with_key, key)
  }

  @is_on_path[key] = false

  spec before = @forks
  draw(atlas, key, starts, edit @forks)
  proof drawing_makes_copies(atlas, key, starts, before, @forks)
  proof drawing_has_no_stray(atlas, key, starts, before, @forks)
  proof drawing_stays_closed(atlas, key, starts, before, @forks, path, @is_on_path)
  proof drawing_is_complete(atlas, @cut_links, key, starts, before, @forks, without_key, with_key)
  proof copy_is_fenced(atlas, @cut_links, key, @forks, in_the_way, without_key)

  start = @forks.size - 1
  @copies.get_or_insert(key, Map())[in_the_way] = start
  start
}

// The keys on the reader's path that they could run into from this one. Nothing else about the path
// changes what lies ahead, so two routes with the same keys in their way share a copy. It also
// returns how many links it searched.
fn keys_in_the_way(atlas: Atlas, key: Int, is_entry: Bool, is_on_path: [Bool]) -> (List<Int>, Int) {
  require not is_on_path[key]
  claim every other in result.0 { barred_by(atlas, is_on_path).has(other) }
  claim if can_enter(atlas, is_on_path, key, is_entry) {
    is_fence(atlas, key, result.0, barred_by(atlas, is_on_path))
  }

  spec barred = barred_by(atlas, is_on_path)
  level = atlas.levels[key]
  if is_entry or atlas.is_barren[key] or atlas.tangled.has(level) {
    proof nothing_is_in_the_way(atlas, key, is_entry, is_on_path)
    return ([], 0)
  }

  var links_searched = 0
  var in_the_way = List<Int>(), seen = Set.of([key]), waiting: List<Int> = [key]
  while waiting.pop() is some(from) {
    invariant every other in in_the_way { barred.has(other) }
    invariant every other in waiting {
      0 <= other < atlas.keys.size and atlas.levels[other] == level and not barred.has(other)
    }

    invariant every other in seen {
      in_the_way.has(other)
        or waiting.has(other)
        or (not barred.has(other) and is_searched(atlas, level, seen.keys(), other))
    }

    links = atlas.links[from]
    links_searched += links.size
    for done, linked in links {
      invariant seen.has(key)

      invariant every other in seen {
        other == from
          or in_the_way.has(other)
          or waiting.has(other)
          or (not barred.has(other) and is_searched(atlas, level, seen.keys(), other))
      }

      invariant every i in 0..done {
        atlas.is_dead_end(links[i]) or is_ahead(atlas, level, seen.keys(), links[i])
      }

      if atlas.levels[linked] != level or not seen.add(linked) { continue }
      if is_on_path[linked] { in_the_way.push(linked) } else { waiting.push(linked) }
    }
  }

  in_the_way.sort()
  prove if can_enter(atlas, is_on_path, key, is_entry) {
    is_fence(atlas, key, in_the_way, barred)
  } by {
    enclosure_is_fence(atlas, key, level, seen.keys(), in_the_way, barred)
  }

  (in_the_way, links_searched)
}
