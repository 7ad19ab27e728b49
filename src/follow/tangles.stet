// Decides which circles are too tangled to draw for each route, and which links those lose.
// README.md gives the rules.
part of follow

// The copies that a circle needs can double with each key in it. This is roughly the bytes that may
// go into finding and making them, for all circles together.
pub const default_budget = 40_000_000
const cost_of_a_link = 8
const cost_of_a_line = 100

// A costlier circle has to be counted as far as a cheaper one, to see that it is costlier. Counting
// draws nothing, so it's charged at a fraction. That bounds it too, at this many budgets.
const counting_discount = 4

// Returns their levels. The circles are counted side by side, always the one that has cost least so
// far, so they finish cheapest first, and none is counted much further than the last that's kept.
fn too_tangled(atlas: Atlas, budget: Int) -> Set<u32> {
  var tallies = Heap.of(new_tallies(atlas), is_cheaper), left = budget

  // No two circles have a key in common, so they can share this.
  var is_on_path = List.filled(atlas.keys.size, false)
  while tallies.peek()?.cost is some(cost)
      and cost + cost * (tallies.size - 1) / counting_discount <= left {
    var tally = tallies.pop(is_cheaper) else panic("it was just seen")
    if tally.moves.pop() is some(move) {
      tally.count(move, atlas, edit is_on_path)
      tallies.push(tally, is_cheaper)
    } else {
      left -= cost
    }
  }

  Set.of(tallies.unordered().map(tally => tally.level))
}

// A walk through one circle that counts its copies without drawing them, and can stop after any
// move.
type Tally {
  level: u32,
  lowest_id: Text,
  moves: List<Move>,                         // The next is last.
  copies: Map<Int, Set<List<Int>>> = Map(),  // For each key, the keys in the way of each copy.
  cost: Int = 0,
}

type Move = enter(Int) | go_on_to(Int) | leave(Int)

// The keys come from the database in any order, so their positions mustn't break a tie.
fn is_cheaper(one: Tally, other: Tally) -> Bool {
  one.cost < other.cost or (one.cost == other.cost and one.lowest_id < other.lowest_id)
}

// One for each circle that a reader can come to, and that leads to a local species.
fn new_tallies(atlas: Atlas) -> List<Tally> {
  var is_entry = List.filled(atlas.keys.size, false), circles = Map<u32, List<Int>>()
  for key, links in atlas.links {
    if not atlas.distances.has(key) or atlas.is_barren[key] { continue }

    circles.get_or_insert(atlas.levels[key], []).push(key)
    for linked in links {
      if atlas.levels[linked] != atlas.levels[key] { is_entry[linked] = true }
    }
  }

  circles.filter_map((level, keys) => {
    if keys.size == 1 { return none }

    lowest_id = keys.map(key => copy atlas.keys[key].id).min() else panic("it has keys")
    Tally { level, lowest_id, moves: keys.filter(key => is_entry[key]).map(key => Move.enter(key)) }
  })
}

// This goes where Walk.visit would. A key's first copy is free, since even a tangle has that one.
fn Tally.count(edit self, move: Move, atlas: Atlas, edit is_on_path: List<Bool>) {
  key = match move {
    :enter(key) | :go_on_to(key) => key
    :leave(key) => {
      is_on_path[key] = false
      return
    }
  }

  (in_the_way, links_searched) = keys_in_the_way(atlas, key, move is :enter(_), is_on_path)
  @cost += links_searched * cost_of_a_link

  edit copies = @copies.get_or_insert(key, Set())
  if not copies.add(in_the_way) { return }
  if copies.size > 1 { @cost += cost_of_a_copy(atlas.keys[key]) }

  is_on_path[key] = true
  @moves.push(:leave(key))
  for linked in atlas.links[key] {
    if atlas.levels[linked] == @level and not is_on_path[linked] { @moves.push(:go_on_to(linked)) }
  }
}

fn cost_of_a_copy(key: LinkedKey) -> Int {
  key.questions.sum(question => {
    answers = question.answers.sum(answer => cost_of_a_line + answer.text.size)
    cost_of_a_line + (question.text?.size else 0) + answers
  })
}

// Whether a link is within a tangle, and doesn't lead to a later key. A tangle's keys are in order
// of their distance from the start, and then of their ids.
fn Atlas.cuts(self, from: Int, to: Int) -> Bool {
  @tangled.has(@levels[from])
    and @levels[to] == @levels[from]
    and (@distances[to], @keys[to].id[..]) <= (@distances[from], @keys[from].id[..])
}
