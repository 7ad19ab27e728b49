// Why pruning makes up no route.
part of prune

// The place is the fork itself, or where all of its branches lead, or nowhere if it has none.
spec fn stands_in(kept: [Fork], place: Place, fork: Fork) -> Bool {
  if fork.branches.is_empty() { return place is :nowhere }
  (place is :fork(at) and at < kept.size and kept[at] == fork)
    or every branch in fork.branches { branch.to == place }
}

// Each route from the first place is one from the second, perhaps with some choices left out.
spec fn invents_nothing(kept: [Fork], stand_in: Place, forks: [Fork], place: Place) -> Bool {
  every choices: List<Choice> {
    every species: Text {
      if has_route(kept, stand_in, choices, species) { has_route(forks, place, choices, species) }
    }
  }
}

// One turn of the loop in `to_local`, which takes the kept forks from `before` to `kept`.
proof fn pruning_invents_nothing(
  whole: Chart,
  stand_ins: [Place],
  local: Set<Text>,
  before: [Fork],
  kept: [Fork],
  pruned: Fork,
  stand_in: Place,
) {
  require stand_ins.size < whole.forks.size, before.is_prefix_of(kept)
  require every place in stand_ins { place.is_below(before.size) }
  require every i, place in stand_ins { invents_nothing(before, place, whole.forks, :fork(i)) }
  require pruned.source == whole.forks[stand_ins.size].source, stands_in(kept, stand_in, pruned)
  require every live in pruned.branches {
    any branch in whole.forks[stand_ins.size].branches {
      live.text == branch.text and live.to == redirect(branch.to, stand_ins, local)
    }
  }

  claim every i, place in stand_ins { invents_nothing(kept, place, whole.forks, :fork(i)) }
  claim invents_nothing(kept, stand_in, whole.forks, :fork(stand_ins.size))

  at = stand_ins.size
  prove every branch in whole.forks[at].branches {
    invents_nothing(kept, redirect(branch.to, stand_ins, local), whole.forks[..at], branch.to)
  }
}
