// Cuts a chart down to what one reserve needs.
import ./chart { Branch, Chart, Fork, Place }

// Removes the branches that lead to no local species, and the forks that then separate nothing.
pub fn to_local(whole: Chart, local: Set<Text>) -> Chart {
  var kept = Kept {}

  // For each fork so far, where a branch that led to it now leads.
  var stand_ins = List<Place>()
  for fork in whole.forks {
    live = live_branches(fork.branches, stand_ins, local)
    stand_ins.push(kept.place_for(Fork { source: fork.source, text: fork.text, branches: live }))
  }

  Chart { forks: take kept.forks, start: redirect(whole.start, stand_ins, local) }
}

fn redirect(place: Place, stand_ins: [Place], local: Set<Text>) -> Place {
  match place {
    :fork(at) => stand_ins[at]
    :species(name) => if local.has(name) { place } else { :nowhere }
    :nowhere => :nowhere
  }
}

fn live_branches(branches: [Branch], stand_ins: [Place], local: Set<Text>) -> List<Branch> {
  var live = List<Branch>()
  for branch in branches {
    to = redirect(branch.to, stand_ins, local)
    if to is not :nowhere { live.push(Branch { text: branch.text, to }) }
  }

  live
}

// Copies of one question can turn out the same once they're pruned, and are then kept once.
type Kept { forks: List<Fork> = [], position_of: Map<Fork, Size> = Map() }

// Keeps a fork if it separates anything. Returns where the branches that led to it should lead.
fn Kept.place_for(edit self, take fork: Fork) -> Place {
  first = fork.branches.first() else return :nowhere
  if fork.branches.all(branch => branch.to == first.to) { return first.to }
  if @position_of.get(fork) is some(at) { return :fork(at) }

  at = @forks.size
  @position_of[fork] = at
  @forks.push(fork)
  :fork(at)
}
