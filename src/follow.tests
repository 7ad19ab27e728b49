import ./samples { keys_of, outline }

fn from_a(lines: [Str], local: [Text] = []) -> Followed { from_key(keys_of(lines), "a", local) }

test "an answer that names a key leads to that key's first question" {
  followed = from_a(["b = 5: Hyla | 2; 2: Rana | Bufo", "a = 1: @b | Boa", "c = 1: Atta | Inga"])
  expect outline(followed.chart) == "a1(b5(Hyla, b2(Rana, Bufo)), Boa)"
  expect followed.chart.forks.size == 3
}

test "a key that two answers lead to is drawn once" {
  followed = from_a(["a = 1: @b | @c", "b = 1: @c | Boa", "c = 1: Hyla | Rana"])
  expect outline(followed.chart) == "a1(b1(c1(Hyla, Rana), Boa), c1(Hyla, Rana))"
  expect followed.chart.forks.size == 3
}

test "a link to a key that nobody has added leads nowhere, and is reported" {
  followed = from_a(["a = 1: @y | @x | Boa | @y"])
  expect outline(followed.chart) == "a1(-, -, Boa, -)"
  expect followed.missing_keys == ["x", "y"]
}

test "a local species is spelled as its reserve's list has it" {
  followed = from_a(["a = 1: inga  ALBA | boa"], local: ["Inga alba"])
  expect outline(followed.chart) == "a1(Inga alba, boa)"
}

test "a link back to a key that the reader has come through leads nowhere" {
  followed = from_a(["a = 1: @b | Boa | @a", "b = 1: Hyla | @a"])
  expect outline(followed.chart) == "a1(b1(Hyla, -), Boa, -)"
}

const mutual: List<Str> = ["a = 1: @b | @c", "b = 1: Boa | @c", "c = 1: Hyla | @b"]

test "keys that link to each other keep each link for the readers who need it" {
  followed = from_a(mutual)
  expect outline(followed.chart) == "a1(b1(Boa, c1(Hyla, -)), c1(Hyla, b1(Boa, -)))"
  expect followed.cut_links.is_empty()
}

test "links back to the first key need no copies" {
  followed = from_a(["a = 1: @b | @c", "b = 1: @c | @a", "c = 1: Hyla | @a"])
  expect followed.chart.forks.size == 3
}

test "past the budget, each key is drawn once and the links that were cut are reported" {
  followed = from_key(keys_of(mutual), "a", [], budget: 100)
  expect outline(followed.chart) == "a1(b1(Boa, -), c1(Hyla, b1(Boa, -)))"
  expect followed.cut_links == [Link { from: "b", to: "c" }]
}

test "keys with no circle need no budget" {
  keys = keys_of(["a = 1: @b | @c", "b = 1: @c | Boa", "c = 1: Hyla | Rana"])
  expect from_key(keys, "a", [], budget: 0) == from_key(keys, "a", [])
}
