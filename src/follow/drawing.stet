// Turns one copy of a key into forks of the chart.
part of follow

// Adds a key's own questions, given where each key that it links to starts. Its start comes last.
fn draw(atlas: Atlas, key: Int, starts: Map<Text, Place>, edit forks: List<Fork>) {
  claim (old forks).is_prefix_of(forks) and is_drawing(atlas, key, starts, (old forks).size, forks)
  claim is_whole_key(atlas.keys[key], (old forks).size, forks)

  LinkedKey { id, questions } = atlas.keys[key]
  order = original.bottom_up(questions) catch _ { panic("a saved key has no flaw") }
  prove every question in questions {
    keying.question_at(atlas.keys, Source { key: id, question: question.number }) == some(question)
  }

  spec base = forks.size
  var fork_of = Map<Int, Size>()
  for done, position in order {
    invariant (old forks).is_prefix_of(forks) and forks.size == base + done
    invariant every i in 0..done {
      0 <= order[i] < questions.size
        and forks[base + i].source == Source { key: id, question: questions[order[i]].number }
    }

    invariant every number, at in fork_of {
      base <= at < forks.size and forks[at].source == Source { key: id, question: number }
    }

    invariant every at in base..forks.size {
      forks[at].source.key == id and is_drawn(atlas, starts, base, forks[..at], forks[at])
    }

    question = questions[position]
    branches = branches_of(question, atlas, fork_of, starts)
    fork = Fork {
      source: Source { key: id, question: question.number },
      text: question.text,
      branches,
    }

    prove is_drawn(atlas, starts, base, forks, fork)
    fork_of[question.number] = forks.size
    forks.push(fork)
  }
}

fn branches_of(
  question: Question,
  atlas: Atlas,
  fork_of: Map<Int, Size>,
  starts: Map<Text, Place>,
) -> List<Branch> {
  claim result.size == question.answers.size
  claim every i, answer in question.answers {
    result[i].text == answer.text and is_looked_up(atlas, fork_of, starts, answer.to, result[i].to)
  }

  var branches = List<Branch>()
  for done, answer in question.answers {
    // Each answer so far has its branch.
    invariant branches.size == done and every i in 0..done {
      branches[i].text == question.answers[i].text
        and is_looked_up(atlas, fork_of, starts, question.answers[i].to, branches[i].to)
    }

    to: Place = match answer.to {
      :question(number) => :fork(fork_of.get(number) else panic("it was drawn before this one"))
      :species(name) => :species(atlas.spelling_of(name))
      :key(id) => starts.get(id) else :nowhere  // Nobody has added that key.
    }

    branches.push(Branch { text: answer.text, to })
  }

  branches
}

fn Atlas.spelling_of(self, species: Text) -> Text {
  claim @spells(species, result)

  @list.species_for(species) else species
}
