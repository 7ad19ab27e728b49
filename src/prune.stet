// Cuts a chart down to what one reserve needs.
part proofs/prune

import ./chart { Branch, Chart, Choice, Fork, Place, Specimen, has_route, identifies }

// A chart whose every branch is live has no loop, so each of them ends at a local species.
pub spec fn is_live(place: Place, local: Set<Text>) -> Bool {
  match place {
    :fork(_) => true
    :species(name) => local.has(name)
    :nowhere => false
  }
}

// It has at least two answers, all live, and they don't all lead to one place.
pub spec fn is_useful(fork: Fork, local: Set<Text>) -> Bool {
  fork.branches.size >= 2
    and every branch in fork.branches { is_live(branch.to, local) }
    and any branch in fork.branches { branch.to != fork.branches[0].to }
}

pub spec fn is_worded_as(fork: Fork, written: Fork) -> Bool {
  fork.source == written.source
    and fork.text == written.text
    and every branch in fork.branches {
      any other in written.branches { other.text == branch.text }
    }
    and are_in_order(fork.branches, written.branches)
}

// Any two of the branches read as two written ones do, in the same order. So none is an extra.
pub spec fn are_in_order(branches: [Branch], written: [Branch]) -> Bool {
  every i, branch in branches {
    every earlier in 0..i { has_pair(written, branches[earlier].text, branch.text) }
  }
}

pub spec fn has_pair(written: [Branch], first: Text, second: Text) -> Bool {
  any i, branch in written {
    branch.text == second and any earlier in 0..i { written[earlier].text == first }
  }
}

// Removes the branches that lead to no local species, and the forks that then separate nothing.
pub fn to_local(whole: Chart, local: Set<Text>) -> Chart {
  proved require whole.has_no_stray()
  claim result.has_no_stray()
  claim every specimen: Specimen {
    if local.has(specimen.species) and identifies(whole.forks, whole.start, specimen) {
      identifies(result.forks, result.start, specimen)
    }
  }

  // No route is made up.
  claim every choices: List<Choice> {
    every species: Text {
      if has_route(result.forks, result.start, choices, species) {
        has_route(whole.forks, whole.start, choices, species)
      }
    }
  }

  claim result.start is :nowhere or is_live(result.start, local)
  claim every fork in result.forks { is_useful(fork, local) }
  claim every fork in result.forks {
    any written in whole.forks { is_worded_as(fork, written) }
  }

  var kept = Kept {}

  // For each fork so far, where a branch that led to it now leads.
  var stand_ins = List<Place>()
  for at, fork in whole.forks {
    invariant stand_ins.size == at
    invariant every place in stand_ins { place.is_below(kept.forks.size) }
    invariant every place in stand_ins { place is :nowhere or is_live(place, local) }
    invariant every each in kept.forks { is_useful(each, local) }

    // Pruning changes no wording.
    invariant every each in kept.forks {
      any written in whole.forks { is_worded_as(each, written) }
    }

    invariant every i in 0..at {
      every specimen: Specimen {
        if local.has(specimen.species) and identifies(whole.forks, :fork(i), specimen) {
          identifies(kept.forks, stand_ins[i], specimen)
        }
      }
    }

    // So far no route has been made up.
    invariant every i in 0..at {
      invents_nothing(kept.forks, stand_ins[i], whole.forks, :fork(i))
    }

    // Each kept fork can still be reached from the start.
    invariant is_none_stranded(whole, stand_ins, kept.forks)

    live = live_branches(fork.branches, stand_ins, local)
    pruned = Fork { source: fork.source, text: fork.text, branches: live }
    spec before = kept.forks
    stand_in = kept.place_for(pruned)
    prove every specimen: Specimen {
      if local.has(specimen.species) and identifies(whole.forks, :fork(at), specimen) {
        identifies(kept.forks, stand_in, specimen)
      }
    }

    prove every place in stand_ins {
      every specimen: Specimen {
        identifies(kept.forks, place, specimen) == identifies(before, place, specimen)
      }
    }

    proof pruning_invents_nothing(whole, stand_ins, local, before, kept.forks, pruned, stand_in)
    proof pruning_strands_nothing(whole, stand_ins, local, before, kept.forks, pruned, stand_in)
    stand_ins.push(stand_in)
  }

  Chart { forks: take kept.forks, start: redirect(whole.start, stand_ins, local) }
}

fn redirect(place: Place, stand_ins: [Place], local: Set<Text>) -> Place {
  match place {
    :fork(at) => stand_ins[at]
    :species(name) => if local.has(name) { place } else { :nowhere }
    :nowhere => :nowhere
  }
}

fn live_branches(branches: [Branch], stand_ins: [Place], local: Set<Text>) -> List<Branch> {
  claim every branch in branches {
    to = redirect(branch.to, stand_ins, local)
    to is :nowhere or any kept in result { kept.text == branch.text and kept.to == to }
  }

  claim every kept in result {
    kept.to is not :nowhere and any branch in branches {
      kept.text == branch.text and kept.to == redirect(branch.to, stand_ins, local)
    }
  }

  claim are_in_order(result, branches)

  var live = List<Branch>()
  for branch in branches {
    to = redirect(branch.to, stand_ins, local)
    if to is not :nowhere { live.push(Branch { text: branch.text, to }) }
  }

  live
}

// Copies of one question can turn out the same once they're pruned, and are then kept once.
type Kept { forks: List<Fork> = [], position_of: Map<Fork, Size> = Map() }
  claim every fork, at in @position_of { at < @forks.size and @forks[at] == fork }
  claim every at, fork in @forks {
    every branch in fork.branches { branch.to.is_below(at) }
  }

// Keeps a fork if it separates anything. Returns where the branches that led to it should lead.
fn Kept.place_for(edit self, fork: Fork) -> Place {
  proved require every branch in fork.branches { branch.to.is_below(@forks.size) }
  claim @forks == old @forks
    or (@forks == old @forks + [fork]
      and result == :fork((old @forks).size)
      and any branch in fork.branches { branch.to != fork.branches[0].to })
  claim result.is_below(@forks.size) and stands_in(@forks, result, fork)
  claim every specimen: Specimen {
    every branch in fork.branches {
      if specimen.fits(fork.source, branch.text) and identifies(old @forks, branch.to, specimen) {
        identifies(@forks, result, specimen)
      }
    }
  }

  first = fork.branches.first() else return :nowhere
  if fork.branches.all(branch => branch.to == first.to) { return first.to }
  if @position_of.get(fork) is some(at) { return :fork(at) }

  at = @forks.size
  @position_of[fork] = at
  @forks.push(fork)
  :fork(at)
}
