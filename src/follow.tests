import random
import ./samples { keys_of, outline, questions_of }

fn from_a(lines: [Str], local: [Text] = []) -> Followed {
  through(Reach.of(keys_of(lines), "a"), Checklist.of(local))
}

test "an answer that names a key leads to that key's first question" {
  followed = from_a(["b = 5: Hyla | 2; 2: Rana | Bufo", "a = 1: @b | Boa", "c = 1: Atta | Inga"])
  expect outline(followed.chart) == "a1(b5(Hyla, b2(Rana, Bufo)), Boa)"
  expect followed.chart.forks.size == 3
}

test "a key that two answers lead to is drawn once" {
  followed = from_a(["a = 1: @b | @c", "b = 1: @c | Boa", "c = 1: Hyla | Rana"])
  expect outline(followed.chart) == "a1(b1(c1(Hyla, Rana), Boa), c1(Hyla, Rana))"
  expect followed.chart.forks.size == 3
}

test "a link to a key that nobody has added leads nowhere, and is reported" {
  keys = keys_of(["a = 1: @y | @x | Boa | @y"])
  reached = Reach.of(keys, "a")
  expect outline(through(reached, Checklist.of([])).chart) == "a1(-, -, Boa, -)"
  expect reached.missing_keys == ["x", "y"]
}

test "a local species is spelled as its reserve's list has it" {
  followed = from_a(["a = 1: inga  ALBA | boa"], local: ["Inga alba"])
  expect outline(followed.chart) == "a1(Inga alba, boa)"
}

test "a link back to a key that the reader has come through leads nowhere" {
  followed = from_a(["a = 1: @b | Boa | @a", "b = 1: Hyla | @a"])
  expect outline(followed.chart) == "a1(b1(Hyla, -), Boa, -)"
}

const mutual: List<Str> = ["a = 1: @b | @c", "b = 1: Boa | @c", "c = 1: Hyla | @b"]

test "keys that link to each other keep each link for the readers who need it" {
  followed = from_a(mutual, local: ["Boa"])
  expect outline(followed.chart) == "a1(b1(Boa, c1(Hyla, -)), c1(Hyla, b1(Boa, -)))"
  expect followed.cut_links.is_empty()
}

test "links back to the first key need no copies" {
  followed = from_a(["a = 1: @b | @c", "b = 1: @c | @a", "c = 1: Hyla | @a"], local: ["Hyla"])
  expect followed.chart.forks.size == 3
}

test "past the budget, a circle's keys are drawn once and the links that were cut are reported" {
  followed = through(Reach.of(keys_of(mutual), "a"), Checklist.of(["Boa"]), budget: 100)
  expect outline(followed.chart) == "a1(b1(Boa, c1(Hyla, -)), c1(Hyla, -))"
  expect followed.cut_links == [Link { from: "c", to: "b" }]
}

test "keys with no circle need no budget" {
  keys = keys_of(["a = 1: @b | @c", "b = 1: @c | Boa", "c = 1: Hyla | Rana"])
  expect through(Reach.of(keys, "a"), Checklist.of(["Hyla"]), budget: 0)
    == through(Reach.of(keys, "a"), Checklist.of(["Hyla"]))
}

test "a circle that only leads to a local species by way of the first key is drawn once" {
  followed = from_a(["a = 1: @b | @c | Boa", "b = 1: @a | @c", "c = 1: Hyla | @b"], local: ["Boa"])
  expect followed.chart.forks.size == 3 and followed.cut_links.is_empty()
}

test "a circle that no reader comes to takes none of the budget" {
  keys = keys_of(mutual + ["x = 1: @y | @z", "y = 1: Boa | @z", "z = 1: Boa | @y"])
  expect through(Reach.of(keys, "a"), Checklist.of(["Boa"]), budget: 700).cut_links.is_empty()
}

// Two keys that link to each other, and are both entered. So each is searched once, over its one
// link, and has one more copy, of three lines.
data Pair { id: Text, text_size: Size }

fn Pair.cost(self) -> Int { 2 * (8 + 3 * 100 + @text_size + "k1a".size + "k1b".size) }

fn Pair.key(self, side: Str, other_side: Str) -> LinkedKey {
  var questions = questions_of("k", "1: Boa | @{@id}{other_side}")
  questions[0].text = "?".repeat(@text_size)
  LinkedKey { id: "{@id}{side}", questions }
}

test "circles give way by README's rule, in whatever order the keys come" (seed: u64) {
  var rng = random.new(seed), pairs = List<Pair>()
  for n in 0..=rng.below(8) {
    pairs.push(Pair { id: "p{n}", text_size: [1, 2, 300, 1_000, 5_000][rng.below(5)] })
  }

  rng.shuffle(edit pairs)
  entries = pairs.map(pair => "@{pair.id}x | @{pair.id}y").join(" | ")
  var keys = keys_of(["a = 1: {entries}"])
  for pair in pairs { keys += [pair.key("x", "y"), pair.key("y", "x")] }
  rng.shuffle(edit keys)

  // Try just the budget that each circle needs, and a byte less.
  pairs.sort_by(pair => (pair.cost(), pair.id[..]))
  for at, pair in pairs {
    needed = pairs[..=at].sum(each => each.cost()) + pair.cost() * pairs[at + 1..].size / 4
    for (budget, kept) in [(needed, at + 1), (needed - 1, at)] {
      cut = through(Reach.of(keys, "a"), Checklist.of(["Boa"]), budget).cut_links
        .map(link => copy link.from[..2])
      expect cut.sorted() == pairs[kept..].map(each => copy each.id).sorted()
    }
  }
}
