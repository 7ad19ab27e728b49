// Follows every branch from one key through the keys that it links to, and draws them as one chart.
import graph { Graph }
import json { Json }
import ./chart { Branch, Chart, Fork, Place, Source }
import ./names
import ./original { Questions }

// It has no flaw, since the library refuses those.
pub data LinkedKey { id: Text, questions: Questions }

pub data Link is Json { from: Text, to: Text }

pub data Followed {
  chart: Chart,
  missing_keys: List<Text>,  // An answer leads to each of these, but nobody has added it.
  cut_links: List<Link>,     // These were cut for every reader, to break a loop.
}

// A species that's in `local` is spelled in the chart as it is there.
pub fn from_key(keys: [LinkedKey], start: Str, local: [Text]) -> Followed {
  atlas = Atlas.of(keys, local)
  var walk = Walk { is_on_path: List.filled(keys.size, false) }
  first = walk.visit(atlas, atlas.position_of.get(start) else panic("the start is one of the keys"))

  Followed {
    chart: Chart { forks: take walk.forks, start: first },
    missing_keys: walk.missing_keys.keys().sorted(),
    cut_links: walk.cut_links,
  }
}

// What a walk looks things up in. Its lists and its graph go by a key's position in `keys`.
type Atlas {
  keys: [LinkedKey],
  position_of: Map<Text, Int>,
  links: Graph,
  local_spelling: Map<Text, Text>,  // By species_id.
}

fn Atlas.of(keys: [LinkedKey], local: [Text]) -> Atlas {
  var position_of = Map<Text, Int>()
  for position, key in keys { position_of[key.id] = position }

  links = Graph.of(keys, (edges, key) => {
    for id in original.linked_keys(key.questions) {
      if position_of.get(id) is some(position) { edges.add(position) }
    }
  })

  local_spelling = Map.of(local, name => (names.species_id(name), copy name))
  Atlas { keys, position_of, links, local_spelling }
}

fn Atlas.spelling_of(self, species: Str) -> Text {
  @local_spelling.get(names.species_id(species)) else species
}

type Walk {
  is_on_path: List<Bool>,          // The keys that the reader has come through.
  drawn: Map<Int, Place> = Map(),  // Where each key starts in `forks`.
  forks: List<Fork> = [],
  missing_keys: Set<Text> = Set(),
  cut_links: List<Link> = [],
}

// Draws a key after the keys that it links to, and returns its start. The chart is read backwards,
// so the key that's mentioned first is drawn last.
fn Walk.visit(edit self, atlas: Atlas, key: Int) -> Place {
  if @drawn.get(key) is some(start) { return start }

  var starts = Map<Text, Place>()
  @is_on_path[key] = true
  for linked in reverse atlas.links.successors(key) {
    id = atlas.keys[linked].id
    if @is_on_path[linked] {
      @cut_links.push(Link { from: atlas.keys[key].id, to: id })
      starts[id] = :nowhere
    } else {
      starts[id] = @visit(atlas, linked)
    }
  }

  @is_on_path[key] = false

  start = @draw(atlas, atlas.keys[key], starts)
  @drawn[key] = start
  start
}

// Adds a key's own questions, given where each key that it links to starts.
fn Walk.draw(edit self, atlas: Atlas, key: LinkedKey, starts: Map<Text, Place>) -> Place {
  var place_of = Map<Int, Place>()
  for position in original.bottom_up(key.questions) catch _ { panic("a saved key has no flaw") } {
    question = key.questions[position]

    var branches = List<Branch>()
    for answer in question.answers {
      to: Place = match answer.to {
        :question(number) => place_of.get(number) else panic("it was drawn before this one")
        :species(name) => :species(atlas.spelling_of(name))
        :key(id) => starts.get(id) else {
          _ = @missing_keys.add(id)
          :nowhere
        }
      }

      branches.push(Branch { text: answer.text, to })
    }

    place_of[question.number] = :fork(@forks.size)
    source = Source { key: key.id, question: question.number }
    @forks.push(Fork { source, text: question.text, branches })
  }

  :fork(@forks.size - 1)
}
