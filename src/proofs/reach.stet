// Why the search finds the fewest links to each key.
part of reach

// The search has been through each key that it found, but for some that are at this distance and
// those that are a step further.
spec fn is_searching(
  links: [List<Int>],
  first: Int,
  distances: Map<Int, Int>,
  distance: Int,
  waiting: [Int],
  next: [Int],
) -> Bool {
  have_routes(links, first, distances)
    and every key in waiting { distances.get(key) == some(distance) }
    and every key in next { distances.get(key) is some(found) and found == distance + 1 }
    and every key, found in distances {
      found <= distance + 1
        and (waiting.has(key) or next.has(key) or has_no_shortcut(links, distances, key))
    }
}
