// Linked keys joined into one, with no loops. This is what gets pruned.
import json { Json }

// Where an answer leads: a fork of the same chart by its position, a species, or nothing at all.
pub type Place = fork(Size) | species(Text) | nowhere

// Which question of which original key a fork is.
pub data Source is Json { key: Text, question: Int }

pub data Branch { text: Text, to: Place }
pub data Fork { source: Source, text: Text?, branches: List<Branch> }

pub fn Place.is_below(self, limit: Int) -> Bool {
  if self is :fork(at) { at < limit } else { true }
}

// Each fork comes after all those that it leads to, which rules out a loop.
pub data Chart { forks: List<Fork>, start: Place }
  where start.is_below(forks.size),
    every at, fork in forks {
      every branch in fork.branches { branch.to.is_below(at) }
    }

// ## Terms for claims
pub spec fn Fork.leads_to(self, at: Int) -> Bool {
  any branch in @branches { branch.to is :fork(next) and next == at }
}

pub spec fn is_led_to(forks: [Fork], at: Int) -> Bool {
  any fork in forks { fork.leads_to(at) }
}

// Each fork but the start has a branch that leads to it. There's no loop, so all can be reached.
pub spec fn Chart.has_no_stray(self) -> Bool {
  every at in 0..@forks.size {
    (@start is :fork(first) and first == at) or is_led_to(@forks, at)
  }
}

// Something that a reader has in hand: what it really is, and the answers that aren't true of it.
// With no such answers, it can take any route.
pub data Specimen { species: Text, false_answers: List<(Source, Text)> }

pub spec fn Specimen.fits(self, source: Source, answer: Text) -> Bool {
  not @false_answers.has((source, answer))
}

// Whether true answers can take the reader from this place to the specimen's name.
pub spec fn identifies(forks: [Fork], place: Place, specimen: Specimen) -> Bool {
  match place {
    :nowhere => false
    :species(name) => name == specimen.species
    :fork(at) => at < forks.size and any branch in forks[at].branches {
      specimen.fits(forks[at].source, branch.text) and identifies(forks[..at], branch.to, specimen)
    }
  }
}

// An answer that a reader gives, and the question that it's given to.
pub data Choice { source: Source, answer: Text }

// Whether some route from this place to the species makes these choices in this order. It may make
// others between them.
pub spec fn has_route(forks: [Fork], place: Place, choices: [Choice], species: Text) -> Bool {
  match place {
    :nowhere => false
    :species(name) => choices.is_empty() and name == species
    :fork(at) => at < forks.size and any branch in forks[at].branches {
      has_route(forks[..at], branch.to, choices, species)
        or (begins_with(choices, forks[at].source, branch.text)
          and has_route(forks[..at], branch.to, choices[1..], species))
    }
  }
}

pub spec fn begins_with(choices: [Choice], source: Source, answer: Text) -> Bool {
  choices.size > 0 and choices[0].source == source and choices[0].answer == answer
}
