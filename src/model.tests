// Tries the whole of following, pruning and numbering on made-up libraries, against a slow model
// that lists every route a reader could take.
import random { Rng }
import ./checklist { Checklist, OtherName }
import ./key_names { Entry }
import ./original { Answer, Link, LinkedKey }
import ./samples { keys_of }
import ./separate
import ./short_key { Next, ShortKey }
import ./reserve_key

// ## Made-up libraries
// There are few keys and species, so that circles, shared questions and repeated species are
// common. A library with more keys has smaller ones, so that its routes can still be listed.
const key_ids: List<Text> = ["a", "b", "c", "d", "e", "f", "g", "h", "i"]

// Each row has the ways to spell one name. Some rows differ only by a space or an accent, and some
// begin with another.
const spellings: List<List<Text>> = [
  ["Atta", "ATTA", " atta "],
  ["Inga alba", "inga  ALBA", "Inga\u{a0}alba"],
  ["Ingaalba", "IngaAlba"],
  ["Inga alba minor", "INGA alba  Minor"],
  ["Inga alba minor L.", "inga alba\u{2003}minor l."],
  ["Inga albana", "INGA ALBANA"],
  ["Atta sexdens", "atta Sexdens"],
  ["Atta alba", "Atta Alba"],
  ["Isoëtes", "Isoe\u{308}tes", "ISOËTES"],
  ["Isoetes", "isoetes"],
]

data World { keys: List<LinkedKey>, local: List<Text>, other_names: List<OtherName> }

fn make_world(edit rng: Rng) -> World {
  ids = key_ids[..2 + rng.below(key_ids.size - 1)]
  var lines = List<Text>()
  for id in ids {
    if id == "a" or rng.below(8) > 0 { lines.push("{id} = {make_questions(edit rng, ids)}") }
  }

  rng.shuffle(edit lines)

  var local = List<Text>(), unlisted = List<Text>()
  for ways in spellings {
    name = ways[rng.below(ways.size)]
    if rng.below(2) == 0 { local.push(name) } else { unlisted.push(name) }
  }

  var other_names = List<OtherName>()
  for name in unlisted {
    if local.size > 0 and rng.below(3) == 0 {
      other_names.push(OtherName { name, species: local[rng.below(local.size)] })
    }
  }

  World { keys: keys_of(lines.map(line => line[..])), local, other_names }
}

// The numbers have gaps and are in no order, and nor are the questions after the first.
fn make_questions(edit rng: Rng, ids: [Text]) -> Text {
  count = 1 + rng.below(if ids.size <= 4 { 4 } else { 2 })
  var numbers = [1, 2, 3, 5, 40]
  rng.shuffle(edit numbers)

  var places = List<List<Text>>()
  for at in 0..count {
    places.push([])
    if at > 0 { places[rng.below(at)].push("{numbers[at]}") }
  }

  var questions = List<Text>()
  for at in 0..count {
    edit own = places[at]
    while own.size < 2 or rng.below(6) == 0 {
      ways = spellings[rng.below(spellings.size)]
      own.push(match rng.below(6) {
        0 if at < count - 1 => "{numbers[at + 1 + rng.below(count - 1 - at)]}"
        1 | 2 => "@{ids[rng.below(ids.size)]}"
        3 if ids.size > 4 => "@{ids[rng.below(ids.size)]}"
        else => ways[rng.below(ways.size)]
      })
    }

    rng.shuffle(edit own)
    questions.push("{numbers[at]}: {own.join(" | ")}")
  }

  rng.shuffle(edit questions[1..])
  questions.join("; ")
}

fn World.checklist(self) -> Checklist { Checklist.of(@local, @other_names) }

// The shorthand trims a key's names.
fn words_of(name: Str) -> List<Text> {
  row = spellings.first_where(ways => ways.any(way => way.trim() == name.trim()))
    else panic("no such species")
  row[0].split(' ').map(word => copy word)
}

// The species that a name stands for, as the reserve's list spells it.
fn World.listed(self, name: Str) -> Text? {
  words = words_of(name)
  known = @local.map(species => OtherName { name: species, species }) + @other_names
  if known.first_where(each => words_of(each.name) == words) is some(same) { return same.species }

  beginnings = known.filter(each => {
    own = words_of(each.name)
    own.size >= 2 and words.first_items(own.size) == own
  })

  beginnings.max_by(each => words_of(each.name).size)?.species
}

// ## Routes
// The answers that a reader gives, and the species that they come to. No two answers read the same.
data Route { answers: List<Text>, species: Text }

// Every route through the original keys that asks no question twice and ends at a local species.
fn original_routes(world: World, id: Str, number: Int?, asked: List<(Text, Int)>) -> List<Route> {
  key = world.keys.first_where(each => each.id == id) else return []
  question =
    key.questions.first_where(each => number is none or each.number == number) else return []
  here = (copy id, Int(question.number))
  if asked.has(here) { return [] }

  question.answers.flat_map(answer => {
    onward: List<Route> = match answer.to {
      :question(next) => original_routes(world, id, next, asked + [here])
      :key(next) => original_routes(world, next, none, asked + [here])
      :species(name) => if world.listed(name) is some(species) {
        [Route { answers: [], species }]
      } else {
        []
      }
    }

    onward.map(route => Route { ..route, answers: [copy answer.text] + route.answers })
  })
}

fn short_routes(key: ShortKey, from: Next?) -> List<Route> {
  match from else return [] {
    :species(name) => [Route { answers: [], species: name }]
    :question(number) => key.questions[number - 1].answers.flat_map(answer => {
      short_routes(key, answer.to)
        .map(route => Route { ..route, answers: [copy answer.text] + route.answers })
    })
  }
}

// Whether `short` is `long` with some of its answers left out.
fn is_shortcut(short: Route, long: Route) -> Bool {
  short.species == long.species
    and long.answers.filter(answer => short.answers.has(answer)) == short.answers
}

// Each of these links leads to a key that isn't there instead.
fn World.without(self, links: [Link]) -> World {
  var world = copy self
  for edit key in world.keys {
    for edit question in key.questions {
      for edit answer in question.answers {
        if answer.to is :key(to) and links.has(Link { from: key.id, to }) {
          answer.to = :key("cut")
        }
      }
    }
  }

  world
}

// ## The spec's rules
fn expect_species_accounted_for(world: World, key: ShortKey, originals: [Route]) {
  reached = Set.of(originals.map(route => copy route.species))
  expect Set.of(short_routes(key, key.start).map(route => copy route.species)) == reached
  expect key.unreachable == world.local.filter(name => not reached.has(name))
}

fn expect_well_formed(world: World, key: ShortKey) {
  expect (key.start == some(:question(1))) == (key.questions.size > 0)
  for at, question in key.questions {
    expect question.number == at + 1
    expect question.answers.any(answer => answer.to != question.answers[0].to)
    expect question.answers.all(
      answer => answer.to is not :question(next) or next > question.number
    )
    expect at == 0
      or key.questions.any(other => other.answers.any(answer => answer.to == :question(at + 1)))
    expect not key.questions[..at].any(other => other.answers == question.answers)

    source =
      world.keys.first_where(each => each.id == question.source.key) else panic("no such key")
    written = source.questions.first_where(each => each.number == question.source.question)
      else panic("no such question")
    texts = question.answers.map(answer => copy answer.text)
    expect question.text == written.text
    expect texts == written.answers.map(answer => copy answer.text).filter(text => texts.has(text))
  }
}

// The ids that links can take a reader to from this key, with its own. None follows a link to "a".
fn World.reached_from(self, start: Text) -> List<Text> {
  var reached: List<Text> = [start]
  for _ in @keys {
    for key in @keys.filter(each => reached.has(each.id)) {
      for answer in key.questions.flat_map(question => copy question.answers) {
        if answer.to is :key(id) and id != "a" { _ = reached.push_unique(id) }
      }
    }
  }

  reached
}

// A key that isn't there is reported if a key that the reader can come to links to it.
fn missing_keys(world: World) -> List<Text> {
  world.reached_from("a").filter(id => not world.keys.any(key => key.id == id)).sorted()
}

fn World.circle_of(self, id: Text) -> List<Text> {
  @reached_from(id).filter(other => @reached_from(other).has(id))
}

fn World.leads_to_local_species(self, id: Text) -> Bool {
  reached = @reached_from(id)
  @keys.filter(key => reached.has(key.id)).any(key => key.questions.any(question => {
    question.answers.any(answer => answer.to is :species(name) and @listed(name) is not none)
  }))
}

fn expect_cut_within_live_circles(world: World, cut_links: [Link]) {
  for link in cut_links {
    circle = world.circle_of(link.from)
    expect circle.size > 1 and circle.has(link.to)
    expect world.leads_to_local_species(link.from)
  }
}

// Each link between keys that a reader can come to, once.
fn World.links(self) -> List<Link> {
  reached = @reached_from("a")
  var links = List<Link>()
  for key in @keys.filter(each => reached.has(each.id)) {
    for answer in key.questions.flat_map(question => copy question.answers) {
      if answer.to is :key(to) { _ = links.push_unique(Link { from: key.id, to }) }
    }
  }

  links
}

// The fewest links from "a" to each key.
fn World.distances(self) -> Map<Text, Int> {
  links = @links()
  var distances = Map.of_pairs([(copy "a", 0)])
  for distance in 0..@keys.size {
    for link in links {
      if distances.get(link.from) == distance { _ = distances.get_or_insert(link.to, distance + 1) }
    }
  }

  distances
}

// A circle that loses any link loses just those that don't lead to a later key.
fn expect_cut_in_order(world: World, cut_links: [Link]) {
  distances = world.distances()
  tangles = Set.of(cut_links.map(link => copy link.from)).map(id => world.circle_of(id))
  expected = world.links().filter(link => {
    tangles.any(tangle => tangle.has(link.from) and tangle.has(link.to))
      and (distances[link.to], link.to[..]) <= (distances[link.from], link.from[..])
  })

  expect cut_links.size == expected.size and Set.of(cut_links) == Set.of(expected)
}

// The routes whose every link leads further from the start.
fn outward_routes(world: World) -> List<Route> {
  distances = world.distances()
  others = world.links().filter(link => distances[link.to] <= distances[link.from])
  original_routes(world.without(others), "a", none, [])
}

// The budget is usually ample. When it isn't, only the rule about specimens may give way.
test "a short key agrees with the routes through the original keys" (seed: u64) {
  var rng = random.new(seed)
  for budget in [1_000_000, 1_000_000, 1_000_000, 3_000, 1_000, 0] {
    world = make_world(edit rng)
    made = reserve_key.of(world.keys, "a", world.checklist(), budget)
    key = made.short
    (originals, shorts) = (original_routes(world, "a", none, []), short_routes(key, key.start))

    expect_well_formed(world, key)
    expect_species_accounted_for(world, key, originals)
    expect made.warnings.missing_keys == missing_keys(world)

    // It makes up no route, and so asks no question twice.
    expect shorts.all(short => originals.any(long => is_shortcut(short, long)))

    // Each specimen keeps its name, unless it needs a link that's reported as cut.
    expect budget < 1_000_000 or made.warnings.cut_links.is_empty()
    uncut = original_routes(world.without(made.warnings.cut_links), "a", none, [])
    expect uncut.all(long => shorts.any(short => is_shortcut(short, long)))
    expect outward_routes(world).all(long => shorts.any(short => is_shortcut(short, long)))
    expect_cut_within_live_circles(world, made.warnings.cut_links)
    expect_cut_in_order(world, made.warnings.cut_links)
  }
}

// ## Tangles
// Adds ten keys that all link to each other. A link to them and one from them go anywhere, so they
// may come before other circles, after them or beside them, or be joined with some.
fn World.add_tangle(edit self, edit rng: Rng) {
  entry = rng.below(@keys.size)
  @keys[entry].questions[0].answers.push(Answer { text: "tangle", to: :key("t0") })

  links = List.filled_by(10, i => "@t{i}").join(" | ")
  (species, exit) = (spellings[rng.below(spellings.size)][0], key_ids[rng.below(key_ids.size)])
  lines = List.filled_by(10, i => "t{i} = 1: {links} | {species} | @{exit}")
  @keys += keys_of(lines.map(line => line[..]))
}

test "a tangle costs no other circle a link, wherever it is" (seed: u64) {
  var rng = random.new(seed)
  var world = make_world(edit rng)
  world.add_tangle(edit rng)
  cut_links =
    reserve_key.of(world.keys, "a", world.checklist(), budget: 1_250_000).warnings.cut_links

  tangle = world.circle_of("t0")
  expect cut_links.all(link => tangle.has(link.from) and tangle.has(link.to))
  expect (cut_links.size > 0)
    == (world.reached_from("a").has("t0") and world.leads_to_local_species("t0"))
  expect_cut_in_order(world, cut_links)
}

// ## Chosen species
// A second reserve, with a copy of part of the list.
fn World.with_only(self, chosen: Set<Text>) -> World {
  World {
    keys: @keys,
    local: @local.filter(species => chosen.has(species)),
    other_names: @other_names.filter(pair => chosen.has(pair.species)),
  }
}

// Its keys, with a stranger in place of each name that the other reserve takes for another species.
fn World.keys_agreed_with(self, other: World) -> List<LinkedKey> {
  var keys = copy @keys
  for edit key in keys {
    for edit question in key.questions {
      for edit answer in question.answers {
        if answer.to is :species(name)
            and other.listed(name) is some(species)
            and @listed(name) != species {
          answer.to = :species("Stranger")
        }
      }
    }
  }

  keys
}

test "chosen species get the key of a reserve with just those, but no other's names" (seed: u64) {
  var rng = random.new(seed)
  for budget in [1_000_000, 1_000_000, 3_000, 1_000, 0] {
    world = make_world(edit rng)
    chosen = Set.of(world.local.filter(_ => rng.below(2) == 0))
    made = reserve_key.of(world.keys, "a", world.checklist().narrowed_to(chosen), budget)

    second = world.with_only(chosen)
    expect made == reserve_key.of(world.keys_agreed_with(second), "a", second.checklist(), budget)

    originals = original_routes(world, "a", none, []).filter(route => chosen.has(route.species))
    expect_species_accounted_for(second, made.short, originals)
    expect short_routes(made.short, made.short.start)
      .all(short => originals.any(long => is_shortcut(short, long)))
  }
}

// A reader who chooses a species means whatever a reserve with only that one would take for it.
test "a specimen keeps its name if a chosen species' name covers it, and no other is chosen" (
  seed: u64,
) {
  var rng = random.new(seed)
  world = make_world(edit rng)
  wanted = spellings
    .map(ways => copy ways[rng.below(ways.size)])
    .filter(name => world.listed(name) is not none and rng.below(3) == 0)
  named = World { keys: [], local: wanted.filter_map(name => world.listed(name)), other_names: [] }
  meant = world.local.filter(species => named.listed(species) is not none)

  whole = world.checklist()
  list = whole.narrowed_to(whole.chosen_by(wanted))
  key = reserve_key.of(world.keys, "a", list).short
  shorts = short_routes(key, key.start)
  originals = original_routes(world, "a", none, []).filter(route => meant.has(route.species))
  expect originals.all(long => shorts.any(short => is_shortcut(short, long)))
  expect list.included == meant
}

// ## The names that matched
// Each name in the keys that a reader can come to, with its key, in the order of the keys' ids.
fn World.uses(self) -> List<(Text, Text)> {
  var uses = List<(Text, Text)>()
  for id in @reached_from("a").sorted() {
    key = @keys.first_where(each => each.id == id) else continue
    for answer in key.questions.flat_map(question => copy question.answers) {
      if answer.to is :species(name) { uses.push((name, id)) }
    }
  }

  uses
}

test "the names that matched agree with the original keys, and with the short key" (seed: u64) {
  var rng = random.new(seed)
  world = make_world(edit rng)
  found = key_names.of(world.keys, "a", world.checklist())
  unreachable = reserve_key.of(world.keys, "a", world.checklist()).short.unreachable
  expect found.missing_keys == missing_keys(world)
  expect unreachable
    == world.local.filter(species => not found.names.any(entry => entry.species == species))

  var expected = List<Entry>()
  for ways in spellings.sorted_by(row => row[0].lower_ascii()) {
    words = words_of(ways[0])
    uses = world.uses().filter(use => words_of(use.0) == words)
    name = uses.first()?.0 else continue
    species = world.listed(name)
    perhaps = unreachable.filter(other => {
      species is none and words.size > 1 and words_of(other).get(1) == words[1]
    })

    keys = Set.of(uses.map(use => copy use.1)).keys()
    expected.push(Entry { name, keys, species, perhaps: perhaps.first_items(5) })
  }

  expect found.names == expected
}

// ## Two species
// The answers of a question that are on some route to this species.
fn answers_toward(name: Str, key: ShortKey, number: Int) -> List<Text> {
  key.questions[number - 1].answers
    .filter(answer => short_routes(key, answer.to).any(route => route.species == name))
    .map(answer => copy answer.text)
}

fn distance_to(key: ShortKey, number: Int) -> Int {
  before =
    key.questions.filter(other => other.answers.any(answer => answer.to == :question(number)))
  before.map(other => distance_to(key, other.number) + 1).min() else 0
}

// Has some answers read like their question's first, as they may in an older key.
fn repeat_wording(edit keys: List<LinkedKey>, edit rng: Rng) {
  for edit key in keys {
    for edit question in key.questions {
      for at in 1..question.answers.size {
        first = copy question.answers[0].text
        if rng.below(3) > 0 { continue }
        question.answers[at].text = if rng.below(2) == 0 { first } else { first.upper_ascii() }
      }
    }
  }
}

test "two species get the nearest question that tells them apart" (seed: u64, is_ambiguous: Bool) {
  var rng = random.new(seed)
  var world = make_world(edit rng)
  if is_ambiguous { repeat_wording(edit world.keys, edit rng) }
  key = reserve_key.of(world.keys, "a", world.checklist()).short

  for first in world.local {
    for second in world.local {
      separating = key.questions.map(question => question.number).filter(number => {
        (ones, others) = (answers_toward(first, key, number), answers_toward(second, key, number))
        ones.size > 0
          and others.size > 0
          and not ones.any(one => others.any(other => one.equals_no_case_ascii(other)))
      })

      found = separate.best(key, first, second)
      expect found?.question.number
        == separating.min_by(number => (distance_to(key, number), number))
      is_hopeless = first == second or key.unreachable.has(first) or key.unreachable.has(second)
      expect (found is none) == is_hopeless or (is_ambiguous and found is none)

      separation = found else continue
      number = separation.question.number
      expect separation.answers_for_first == answers_toward(first, key, number)
      expect separation.answers_for_second == answers_toward(second, key, number)

      stops = separation.route.map(step => step.question) + [number]
      expect key.start == some(:question(stops[0]))
      expect separation.route.size == distance_to(key, number)
      for at, step in separation.route {
        expect key.questions[step.question - 1].answers.any(
          answer => answer.text == step.answer and answer.to == :question(stops[at + 1])
        )
      }
    }
  }
}
