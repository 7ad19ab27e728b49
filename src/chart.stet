// Linked keys joined into one, with no loops. This is what gets pruned.
import json { Json }

// Where an answer leads: a fork of the same chart by its position, a species, or nothing at all.
pub type Place = fork(Size) | species(Text) | nowhere

// Which question of which original key a fork is.
pub data Source is Json { key: Text, question: Int }

pub data Branch { text: Text, to: Place }
pub data Fork { source: Source, text: Text?, branches: List<Branch> }

pub fn Place.is_below(self, limit: Int) -> Bool {
  if self is :fork(at) { at < limit } else { true }
}

// Each fork comes after all those that it leads to, which rules out a loop.
pub data Chart { forks: List<Fork>, start: Place }
  where start.is_below(forks.size),
    every at, fork in forks {
      every branch in fork.branches { branch.to.is_below(at) }
    }
