import ./checklist { Checklist }
import ./follow
import ./reach { Reach }
import ./samples { keys_of, outline }

fn pruned(lines: [Str], local: [Text]) -> Text {
  followed = follow.through(Reach.of(keys_of(lines), "a"), Checklist.of(local))
  outline(to_local(followed.chart, Set.of(local)))
}

test "a branch with no local species goes, and so does a question with one answer left" {
  keys = ["a = 1: @b | 2 | Atta; 2: Boa | Inga", "b = 1: Hyla | 2; 2: Rana | Bufo"]
  expect pruned(keys, ["Atta", "Boa", "Bufo", "Hyla", "Inga", "Rana"])
    == "a1(b1(Hyla, b2(Rana, Bufo)), a2(Boa, Inga), Atta)"
  expect pruned(keys, ["Boa", "Bufo", "Hyla"]) == "a1(b1(Hyla, Bufo), Boa)"
  expect pruned(keys, ["Bufo", "Rana"]) == "b2(Rana, Bufo)"
}

test "one species needs no question, and none leaves nothing" {
  expect pruned(["a = 1: 2 | Atta; 2: Boa | Inga"], ["Boa"]) == "Boa"
  expect pruned(["a = 1: 2 | Atta; 2: Boa | Inga"], ["Rana"]) == "-"
  expect pruned(["a = 1: 2 | Atta; 2: Boa | Inga"], []) == "-"
}

test "a question whose answers all end up in one place goes" {
  expect pruned(["a = 1: 2 | 3; 2: Boa | Inga; 3: Atta | Boa"], ["Boa"]) == "Boa"
  expect pruned(["a = 1: 2 | @b; 2: @b | Inga", "b = 1: Hyla | Rana"], ["Hyla", "Rana"])
    == "b1(Hyla, Rana)"
}

test "two answers that lead to one species both stay, if a third leads elsewhere" {
  expect pruned(["a = 1: Boa | Atta | Boa"], ["Atta", "Boa"]) == "a1(Boa, Atta, Boa)"
}
