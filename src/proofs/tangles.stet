// Why a tangle loses no link that leads further from the start, and so loses no key.
part of follow

// ## Distances
proof fn distance_is_fewest_links(atlas: Atlas, start: Text, limit: Int) {
  require keying.position_of(atlas.keys, start) == some(atlas.first)
  decreases max(limit + 1, 0)
  claim every at, key in atlas.keys {
    keying.is_within(atlas.keys, start, key.id, limit)
      == (atlas.distances.get(at) is some(distance) and distance <= limit)
  }

  if limit >= 0 { distance_is_fewest_links(atlas, start, limit - 1) }
}

// ## The links that are cut
spec fn Atlas.is_no_further(self, from: Int, to: Int) -> Bool {
  @distances.get(from) is some(here) and @distances.get(to) is some(there) and there <= here
}

// A tangle's keys are in order of their distances, and then of their ids.
spec fn Atlas.is_no_later(self, from: Int, to: Int) -> Bool {
  @is_no_further(from, to)
    and (@distances.get(to) != @distances.get(from) or @keys[to].id <= @keys[from].id)
}

spec fn are_no_further(atlas: Atlas, cut: [Link]) -> Bool {
  every link in cut {
    keying.position_of(atlas.keys, link.from) is some(from)
      and keying.position_of(atlas.keys, link.to) is some(to)
      and atlas.is_no_further(from, to)
  }
}

// A reader can come to the key. If it's in a tangle, they've been through no later key of that.
spec fn is_latest(atlas: Atlas, is_on_path: [Bool], key: Int) -> Bool {
  0 <= key < atlas.keys.size and atlas.distances.has(key) and every other in 0..atlas.keys.size {
    if other < is_on_path.size and is_on_path[other] and atlas.levels[other] == atlas.levels[key] {
      not atlas.tangled.has(atlas.levels[key]) or atlas.is_no_later(key, other)
    }
  }
}

proof fn links_have_distances(atlas: Atlas, key: Int) {
  require 0 <= key < atlas.keys.size, atlas.distances.has(key)
  claim every linked in atlas.links[key] { atlas.distances.has(linked) }
}

proof fn cut_links_lead_no_further(atlas: Atlas, start: Text, cut: [Link]) {
  require keying.position_of(atlas.keys, start) == some(atlas.first), are_no_further(atlas, cut)
  claim every link in cut { not keying.leads_further(atlas.keys, start, link) }

  prove every link in cut {
    every limit: Int {
      not keying.is_within(atlas.keys, start, link.from, limit)
        or keying.is_within(atlas.keys, start, link.to, limit)
    }
  } by {
    distance_is_fewest_links(atlas, start, limit)
  }
}

// ## Each key is drawn
// The link from a key that's a step nearer wasn't cut.
proof fn near_keys_are_drawn(atlas: Atlas, forks: [Fork], is_on_path: [Bool], limit: Int) {
  require is_closed(atlas, forks, is_on_path), not is_on_path.has(true)
  require has_start(atlas, forks, atlas.first)
  decreases max(limit + 1, 0)
  claim every key, distance in atlas.distances { distance > limit or has_start(atlas, forks, key) }

  if limit >= 0 { near_keys_are_drawn(atlas, forks, is_on_path, limit - 1) }
}

proof fn linked_keys_are_drawn(atlas: Atlas, forks: [Fork], is_on_path: [Bool]) {
  require is_closed(atlas, forks, is_on_path), not is_on_path.has(true)
  require has_start(atlas, forks, atlas.first)
  claim has_linked_keys(atlas, forks)

  prove every key, distance in atlas.distances { has_start(atlas, forks, key) } by {
    near_keys_are_drawn(atlas, forks, is_on_path, distance)
  }
}
