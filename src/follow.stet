// Follows every branch from one key through the keys that it links to, and draws them as one chart.
//
// Keys may link in a circle. A link is cut where the reader has already come through the key that
// it leads to, and that depends on their route. Say that A and B each link to the other. Someone
// who enters at A needs the link to B, and someone who enters at B needs the link to A. So each is
// drawn twice, once with its link and once without.
//
// A circle is a largest group of keys that can each reach the others. No reader follows a link to
// the key that they started from, so those don't count.
part tangles, proofs/follow, proofs/circles, proofs/tangles

import graph { Graph }
import ./chart { Branch, Chart, Choice, Fork, Place, Source, Specimen }
import ./checklist { Checklist }
import ./keying { Spot }
import ./original { Destination, Link, LinkedKey, Question, Questions }

pub data Followed {
  chart: Chart,
  missing_keys: List<Text>,  // An answer leads to each of these, but nobody has added it.

  // Usually empty. If a circle is too tangled to draw for each route, each of its keys is drawn
  // once, and these links within it are cut for every reader. None leads further from the start, so
  // all species are still reached, but not by all of their routes.
  cut_links: List<Link>,
}

// A name that stands for a local species is spelled in the chart as that's listed.
pub fn from_key(
  keys: [LinkedKey],
  start: Text,
  list: Checklist,
  budget: Size = default_budget,
) -> Followed {
  // Each fork is one of the keys' questions, with all of its answers, and reads as it does.
  claim every fork in result.chart.forks {
    keying.question_at(keys, fork.source) is some(written)
      and fork.text == written.text
      and fork.branches.size == written.answers.size
      and every i, answer in written.answers { fork.branches[i].text == answer.text }
  }

  claim every fork in result.chart.forks { keying.is_only_question(keys, fork.source) }
  claim result.chart.has_no_stray()

  // A specimen of a local species keeps its name, unless its own route needs a link that was cut.
  claim every specimen: Specimen {
    if list.included.has(specimen.species)
        and keying.keys_out(keys, list, result.cut_links, start, specimen) {
      chart.identifies(result.chart.forks, result.chart.start, specimen)
    }
  }

  claim every link in result.cut_links { not keying.leads_further(keys, start, link) }

  // Each local species that the keys reach is reached, even if links were cut.
  claim every species in list.included {
    if keying.reaches(keys, list, start, species) {
      chart.identifies(result.chart.forks, result.chart.start, Specimen {
        species,
        false_answers: [],
      })
    }
  }

  // The keys reach a local species just if one of the chart's questions has a name for it.
  claim every species in list.included {
    keying.reaches(keys, list, start, species)
      == any fork in result.chart.forks { keying.names_species(keys, list, fork.source, species) }
  }

  // No route is made up.
  claim every choices: List<Choice> {
    every species: Text {
      if chart.has_route(result.chart.forks, result.chart.start, choices, species) {
        keying.has_route(
          keys,
          list,
          keying.start_of(keys, start),
          choices,
          species,
          result.chart.forks.size,
        )
      }
    }
  }

  var atlas = Atlas.of(keys, start, list)
  atlas.tangled = too_tangled(atlas, budget)
  followed = walk_through(atlas)
  proof cut_links_lead_no_further(atlas, start, followed.cut_links)
  proof routes_are_real(atlas, followed.chart, keying.start_of(keys, start))
  prove every specimen: Specimen {
    if list.included.has(specimen.species)
        and keying.keys_out(keys, list, followed.cut_links, start, specimen) {
      chart.identifies(followed.chart.forks, followed.chart.start, specimen)
    }
  } by {
    keeps_its_name(atlas, followed.cut_links, followed.chart, start, specimen)
  }

  prove every species in list.included {
    if keying.reaches(keys, list, start, species) {
      chart.identifies(followed.chart.forks, followed.chart.start, Specimen {
        species,
        false_answers: [],
      })
    }
  } by {
    stays_reached(atlas, followed.chart, start, Specimen { species, false_answers: [] })
  }

  prove every species in list.included {
    keying.reaches(keys, list, start, species)
      == any fork in followed.chart.forks { keying.names_species(keys, list, fork.source, species) }
  } by {
    reached_is_named(atlas, followed.chart, start, species)
  }

  followed
}

fn walk_through(atlas: Atlas) -> Followed {
  claim are_copies(atlas, result.chart.forks)
    and result.chart.has_no_stray()
    and has_linked_keys(atlas, result.chart.forks)
    and result.chart.start is :fork(at)
    and is_start(atlas, result.chart.forks, at, atlas.first)
    and is_complete(atlas, result.cut_links, result.chart.forks[..at + 1], [])
  claim are_no_further(atlas, result.cut_links)

  var walk = Walk { is_on_path: List.filled(atlas.keys.size, false) }
  prove barred_by(atlas, walk.is_on_path).size == 0
  start = Place.fork(walk.visit(atlas, atlas.first, is_entry: true))
  proof linked_keys_are_drawn(atlas, walk.forks, walk.is_on_path)
  Followed {
    chart: Chart { forks: take walk.forks, start },
    missing_keys: walk.missing_keys.keys().sorted(),
    cut_links: walk.cut_links,
  }
}

// What a walk looks things up in. Its lists go by a key's position in `keys`.
type Atlas {
  keys: [LinkedKey],
  position_of: Map<Text, Int>,
  first: Int,  // The key that every reader starts from.
  links: List<List<Int>>,
  distances: Map<Int, Int>,  // The fewest links to each key that a reader can come to.

  // Each circle has a level of its own, and only a link to the first key leads to a higher one.
  levels: List<u32>,
  tangled: Set<u32> = Set(),  // The levels of the circles that are too tangled.

  // A barren key leads to no local species. It will all be pruned, so one copy is enough.
  is_barren: List<Bool>,
  list: read Checklist,
}
  claim every id: Text { @position_of.get(id) == keying.position_of(@keys, id) }
  claim every at, key in @keys { keying.position_of(@keys, key.id) == some(at) }
  claim 0 <= @first < @keys.size
  claim @links.size == @keys.size and @levels.size == @keys.size and @is_barren.size == @keys.size
  claim every at, key in @keys { are_links(@keys, key, @links[at]) }
  claim are_distances(@links, @first, @distances)
  claim every at, links in @links {
    every linked in links { linked == @first or @levels[linked] <= @levels[at] }
  }

  claim every at, key in @keys {
    if @is_barren[at] {
      names_none_of(key, @list)
        and every linked in @links[at] { linked == @first or @is_barren[linked] }
    }
  }

fn Atlas.of(keys: [LinkedKey], start: Text, list: Checklist) -> Atlas {
  claim result.keys == keys and keying.position_of(keys, start) == some(result.first)
  claim identical(result.list, list)

  position_of = positions_of(keys)
  first = position_of.get(start) else panic("the start is one of the keys")
  links = keys.map(key => links_of(key, keys, position_of))

  onward = links.map(of_key => of_key.filter(linked => linked != first))
  levels = levels_of(onward)
  is_barren = barren_keys(keys, onward, levels, list)
  distances = distances_from(first, links)
  Atlas { keys, position_of, first, links, distances, levels, is_barren, list }
}

fn levels_of(links: [List<Int>]) -> List<u32> {
  claim result.size == links.size
  claim every at, of_key in links {
    every linked in of_key { 0 <= linked < links.size and result[linked] <= result[at] }
  }

  levels = Graph.of_lists(links).strongly_connected_components().labels

  // The graph library's numbering isn't proved, so what the proofs need of it is checked.
  for at, of_key in links {
    if of_key.any(linked => levels[linked] > levels[at]) {
      panic("no link leads to a higher level")
    }
  }

  levels
}

// Matching names is slow, and only a circle is ever copied. So this only looks at the keys that are
// in a circle or come after one, and calls no other barren.
fn barren_keys(
  keys: [LinkedKey],
  links: [List<Int>],
  levels: [u32],
  list: Checklist,
) -> List<Bool> {
  proved require links.size == keys.size
  claim result.size == keys.size
  claim every at, key in keys {
    if result[at] {
      names_none_of(key, list)
        and every linked in links[at] { 0 <= linked < keys.size and result[linked] }
    }
  }

  network = Graph.of_lists(links)
  is_in_circle =
    List.filled_by(keys.size, at => links[at].any(linked => levels[linked] == levels[at]))
  is_looked_at = network.descendants(is_in_circle)
  is_needed =
    List.filled_by(keys.size, at => { not is_looked_at[at] or names_local_species(keys[at], list) })

  is_barren = network.ancestors(is_needed).map(leads_to_needed => not leads_to_needed)

  // The graph library's search isn't proved either.
  for at, of_key in links {
    if is_barren[at] and (is_needed[at] or of_key.any(linked => not is_barren[linked])) {
      panic("a barren key leads to no local species")
    }
  }

  is_barren
}

fn names_local_species(key: LinkedKey, list: Checklist) -> Bool {
  claim result or names_none_of(key, list)

  key.questions.any(question => question.answers.any(answer => {
    answer.to is :species(name) and list.has_species_for(name)
  }))
}

fn positions_of(keys: [LinkedKey]) -> Map<Text, Int> {
  claim every id: Text { result.get(id) == keying.position_of(keys, id) }
  claim every at, key in keys { keying.position_of(keys, key.id) == some(at) }

  var position_of = Map<Text, Int>()
  for position, key in keys {
    if position_of.has(key.id) { panic("no two keys have the same id") }
    position_of[key.id] = position
  }

  position_of
}

fn links_of(key: LinkedKey, keys: [LinkedKey], position_of: Map<Text, Int>) -> List<Int> {
  proved require every id: Text { position_of.get(id) == keying.position_of(keys, id) }
  claim are_links(keys, key, result)

  ids = original.linked_keys(key.questions)
  var links = List<Int>()
  for done, id in ids {
    invariant every linked in links { 0 <= linked < keys.size and ids[..done].has(keys[linked].id) }
    invariant every i in 0..done {
      position_of.get(ids[i]) is not some(linked) or links.has(linked)
    }

    if position_of.get(id) is some(linked) { links.push(linked) }
  }

  links
}

fn Atlas.spelling_of(self, species: Text) -> Text {
  claim @spells(species, result)

  @list.species_for(species) else species
}

type Walk {
  is_on_path: List<Bool>,  // The keys that the reader has come through.

  // For each key, where each of its copies starts in `forks`, by the keys that were in its way.
  copies: Map<Int, Map<List<Int>, Size>> = Map(),
  forks: List<Fork> = [],
  missing_keys: Set<Text> = Set(),
  cut_links: List<Link> = [],
}

// Draws a key after the keys that it links to, and returns its start. The chart is read backwards,
// so the key that's mentioned first is drawn last. `is_entry` says that the reader has just come to
// the key's circle.
// allow(may-not-terminate): each call puts another key on the path, and a library has up to 10,000.
fn Walk.visit(edit self, atlas: Atlas, key: Int, is_entry: Bool) -> Size {
  proved require can_enter(atlas, @is_on_path, key, is_entry)
  proved require key == atlas.first or @is_on_path[atlas.first]
  proved require @is_faithful(atlas), is_closed(atlas, @forks, @is_on_path)
  proved require are_complete(atlas, @cut_links, @forks, @copies)
  proved require is_furthest(atlas, @is_on_path, key), are_no_further(atlas, @cut_links)
  claim every link in old @cut_links { @cut_links.has(link) }
  claim are_no_further(atlas, @cut_links)

  // It only adds forks, and each is a copy of a question.
  claim @is_faithful(atlas)
    and (old @forks).is_prefix_of(@forks)
    and is_start(atlas, @forks, result, key)

  // Each of those but the start has a branch that leads to it.
  claim every at in (old @forks).size..@forks.size { at == result or chart.is_led_to(@forks, at) }

  // Each further key that they link to has been drawn, or is still on the path.
  claim @is_on_path == old @is_on_path and is_closed(atlas, @forks, @is_on_path)

  // The copy names each specimen that the key does without a cut link or going back to the path.
  claim are_complete(atlas, @cut_links, @forks, @copies)
    and is_complete(atlas, @cut_links, @forks[..result + 1], barred_by(atlas, @is_on_path))

  spec without_key = barred_by(atlas, @is_on_path)
  (in_the_way, _) = keys_in_the_way(atlas, key, is_entry, @is_on_path)

  if @copies.get(key) is some(copies) {
    if copies.get(in_the_way) is some(start) {
      spec cut = @cut_links
      proof stays_complete(atlas, @forks[..start + 1], cut, cut, in_the_way, without_key)
      return start
    }
  }

  proof links_have_distances(atlas, key)
  var starts = Map<Text, Place>()
  @is_on_path[key] = true
  spec path = @is_on_path
  spec with_key = barred_by(atlas, path)
  for left, linked in reverse atlas.links[key] {
    invariant every at in (old @forks).size..@forks.size {
      chart.is_led_to(@forks, at) or is_linked_start(atlas.keys[key], starts, at)
    }

    invariant every id, _ in starts {
      any i in left..atlas.links[key].size { atlas.keys[atlas.links[key][i]].id == id }
    }

    invariant @is_faithful(atlas) and (old @forks).is_prefix_of(@forks)
    invariant are_starts(atlas, @forks, starts)
    invariant every link in old @cut_links { @cut_links.has(link) }
    invariant are_no_further(atlas, @cut_links)
    invariant are_complete(atlas, @cut_links, @forks, @copies)
    invariant every i in left..atlas.links[key].size {
      is_served(atlas, @cut_links, @forks, starts, with_key, key, atlas.links[key][i])
    }

    invariant @is_on_path == path and is_closed(atlas, @forks, path)
    invariant every i in left..atlas.links[key].size {
      is_begun(atlas, @forks, path, atlas.links[key][i])
        or atlas.is_no_further(key, atlas.links[key][i])
    }

    spec earlier = self
    spec earlier_starts = starts
    (id, level) = (atlas.keys[linked].id, atlas.levels[linked])
    if @is_on_path[linked] or atlas.cuts(key, linked) {
      if atlas.tangled.has(level) { @cut_links.push(Link { from: atlas.keys[key].id, to: id }) }
      starts[id] = :nowhere
    } else {
      starts[id] = :fork(@visit(atlas, linked, is_entry: level != atlas.levels[key]))
    }

    proof cutting_more_loses_nothing(atlas, earlier, @cut_links, earlier_starts, with_key, key)
  }

  @is_on_path[key] = false

  spec before = @forks
  draw(atlas, key, starts, edit @forks, edit @missing_keys)
  proof drawing_makes_copies(atlas, key, starts, before, @forks)
  proof drawing_has_no_stray(atlas, key, starts, before, @forks)
  proof drawing_stays_closed(atlas, key, starts, before, @forks, path, @is_on_path)
  proof drawing_is_complete(atlas, @cut_links, key, starts, before, @forks, without_key, with_key)
  proof copy_is_fenced(atlas, @cut_links, key, @forks, in_the_way, without_key)

  start = @forks.size - 1
  @copies.get_or_insert(key, Map())[in_the_way] = start
  start
}

// The keys on the reader's path that they could run into from this one. Nothing else about the path
// changes what lies ahead, so two routes with the same keys in their way share a copy. It also
// returns how many links it searched.
fn keys_in_the_way(atlas: Atlas, key: Int, is_entry: Bool, is_on_path: [Bool]) -> (List<Int>, Int) {
  require not is_on_path[key]
  claim every other in result.0 { barred_by(atlas, is_on_path).has(other) }
  claim if can_enter(atlas, is_on_path, key, is_entry) {
    is_fence(atlas, key, result.0, barred_by(atlas, is_on_path))
  }

  spec barred = barred_by(atlas, is_on_path)
  level = atlas.levels[key]
  if is_entry or atlas.is_barren[key] or atlas.tangled.has(level) {
    proof nothing_is_in_the_way(atlas, key, is_entry, is_on_path)
    return ([], 0)
  }

  var links_searched = 0
  var in_the_way = List<Int>(), seen = Set.of([key]), waiting: List<Int> = [key]
  while waiting.pop() is some(from) {
    invariant every other in in_the_way { barred.has(other) }
    invariant every other in waiting {
      0 <= other < atlas.keys.size and atlas.levels[other] == level and not barred.has(other)
    }

    invariant every other in seen {
      in_the_way.has(other)
        or waiting.has(other)
        or (not barred.has(other) and is_searched(atlas, level, seen.keys(), other))
    }

    links = atlas.links[from]
    links_searched += links.size
    for done, linked in links {
      invariant seen.has(key)

      invariant every other in seen {
        other == from
          or in_the_way.has(other)
          or waiting.has(other)
          or (not barred.has(other) and is_searched(atlas, level, seen.keys(), other))
      }

      invariant every i in 0..done {
        atlas.is_dead_end(links[i]) or is_ahead(atlas, level, seen.keys(), links[i])
      }

      if atlas.levels[linked] != level or not seen.add(linked) { continue }
      if is_on_path[linked] { in_the_way.push(linked) } else { waiting.push(linked) }
    }
  }

  in_the_way.sort()
  prove if can_enter(atlas, is_on_path, key, is_entry) {
    is_fence(atlas, key, in_the_way, barred)
  } by {
    enclosure_is_fence(atlas, key, level, seen.keys(), in_the_way, barred)
  }

  (in_the_way, links_searched)
}

// Adds a key's own questions, given where each key that it links to starts. Its start comes last.
fn draw(
  atlas: Atlas,
  key: Int,
  starts: Map<Text, Place>,
  edit forks: List<Fork>,
  edit missing_keys: Set<Text>,
) {
  claim (old forks).is_prefix_of(forks) and is_drawing(atlas, key, starts, (old forks).size, forks)
  claim is_whole_key(atlas.keys[key], (old forks).size, forks)

  LinkedKey { id, questions } = atlas.keys[key]
  order = original.bottom_up(questions) catch _ { panic("a saved key has no flaw") }
  prove every question in questions {
    keying.question_at(atlas.keys, Source { key: id, question: question.number }) == some(question)
  }

  spec base = forks.size
  var fork_of = Map<Int, Size>()
  for done, position in order {
    invariant (old forks).is_prefix_of(forks) and forks.size == base + done
    invariant every i in 0..done {
      0 <= order[i] < questions.size
        and forks[base + i].source == Source { key: id, question: questions[order[i]].number }
    }

    invariant every number, at in fork_of {
      base <= at < forks.size and forks[at].source == Source { key: id, question: number }
    }

    invariant every at in base..forks.size {
      forks[at].source.key == id and is_drawn(atlas, starts, base, forks[..at], forks[at])
    }

    question = questions[position]
    branches = branches_of(question, atlas, fork_of, starts, edit missing_keys)
    fork = Fork {
      source: Source { key: id, question: question.number },
      text: question.text,
      branches,
    }

    prove is_drawn(atlas, starts, base, forks, fork)
    fork_of[question.number] = forks.size
    forks.push(fork)
  }
}

fn branches_of(
  question: Question,
  atlas: Atlas,
  fork_of: Map<Int, Size>,
  starts: Map<Text, Place>,
  edit missing_keys: Set<Text>,
) -> List<Branch> {
  claim result.size == question.answers.size
  claim every i, answer in question.answers {
    result[i].text == answer.text and is_looked_up(atlas, fork_of, starts, answer.to, result[i].to)
  }

  var branches = List<Branch>()
  for done, answer in question.answers {
    // Each answer so far has its branch.
    invariant branches.size == done and every i in 0..done {
      branches[i].text == question.answers[i].text
        and is_looked_up(atlas, fork_of, starts, question.answers[i].to, branches[i].to)
    }

    to: Place = match answer.to {
      :question(number) => :fork(fork_of.get(number) else panic("it was drawn before this one"))
      :species(name) => :species(atlas.spelling_of(name))
      :key(id) => starts.get(id) else {
        _ = missing_keys.add(id)
        :nowhere
      }
    }

    branches.push(Branch { text: answer.text, to })
  }

  branches
}
