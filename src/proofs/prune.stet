// Why pruning makes up no route, and leaves no stray fork.
part of prune

// The place is the fork itself, or where all of its branches lead, or nowhere if it has none.
spec fn stands_in(kept: [Fork], place: Place, fork: Fork) -> Bool {
  if fork.branches.is_empty() { return place is :nowhere }
  (place is :fork(at) and at < kept.size and kept[at] == fork)
    or every branch in fork.branches { branch.to == place }
}

// Each route from the first place is one from the second, perhaps with some choices left out.
spec fn invents_nothing(kept: [Fork], stand_in: Place, forks: [Fork], place: Place) -> Bool {
  opaque
  every choices: List<Choice> {
    every species: Text {
      if has_route(kept, stand_in, choices, species) { has_route(forks, place, choices, species) }
    }
  }
}

// One turn of the loop in `to_local`, which takes the kept forks from `before` to `kept`.
proof fn pruning_invents_nothing(
  whole: Chart,
  stand_ins: [Place],
  local: Set<Text>,
  before: [Fork],
  kept: [Fork],
  pruned: Fork,
  stand_in: Place,
) {
  require stand_ins.size < whole.forks.size, before.is_prefix_of(kept)
  require every place in stand_ins { place.is_below(before.size) }
  require every i, place in stand_ins { invents_nothing(before, place, whole.forks, :fork(i)) }
  require pruned.source == whole.forks[stand_ins.size].source, stands_in(kept, stand_in, pruned)
  require every live in pruned.branches {
    any branch in whole.forks[stand_ins.size].branches {
      live.text == branch.text and live.to == redirect(branch.to, stand_ins, local)
    }
  }

  claim every i, place in stand_ins { invents_nothing(kept, place, whole.forks, :fork(i)) }
  claim invents_nothing(kept, stand_in, whole.forks, :fork(stand_ins.size))

  at = stand_ins.size
  prove every branch in whole.forks[at].branches {
    invents_nothing(kept, redirect(branch.to, stand_ins, local), whole.forks[..at], branch.to)
  }
}

// The fork at `i` is the start, or one from `at` on leads to it.
spec fn is_awaited(whole: Chart, i: Int, at: Int) -> Bool {
  (whole.start is :fork(start) and start == i)
    or any later in at..whole.forks.size { whole.forks[later].leads_to(i) }
}

// Each kept fork has a branch that leads to it, or stands in for one that's still awaited.
spec fn is_none_stranded(whole: Chart, stand_ins: [Place], kept: [Fork]) -> Bool {
  opaque
  every at in 0..kept.size {
    chart.is_led_to(kept, at) or any i, place in stand_ins {
      place is :fork(same) and same == at and is_awaited(whole, i, stand_ins.size)
    }
  }
}

// One turn of the loop again.
proof fn pruning_strands_nothing(
  whole: Chart,
  stand_ins: [Place],
  local: Set<Text>,
  before: [Fork],
  kept: [Fork],
  pruned: Fork,
  stand_in: Place,
) {
  require whole.has_no_stray(), stand_ins.size < whole.forks.size
  require is_none_stranded(whole, stand_ins, before), stands_in(kept, stand_in, pruned)
  require kept == before
    or (kept == before + [pruned] and stand_in is :fork(at) and at == before.size)
  require every branch in whole.forks[stand_ins.size].branches {
    to = redirect(branch.to, stand_ins, local)
    to is :nowhere or any live in pruned.branches { live.to == to }
  }

  claim is_none_stranded(whole, stand_ins + [stand_in], kept)
}
