// Why the chart says what the original keys do.
part of follow

// ## Each fork is a copy of a question
// A name that stands for a local species is spelled as that's listed.
spec fn Atlas.spells(self, written: Text, spelled: Text) -> Bool {
  keying.is_name_of(@list, written, spelled) and every species in @list.included {
    if @list.stands_for(written, species) { spelled == species }
  }
}

// Whether this place in the chart is that spot in the keys.
spec fn is_place_of(atlas: Atlas, forks: [Fork], place: Place, spot: Spot) -> Bool {
  match spot {
    :question(source) => place is :fork(at) and at < forks.size and forks[at].source == source
    :species(written) => place is :species(spelled) and atlas.spells(written, spelled)
    :lost => place is :nowhere
  }
}

// Each branch leads where its answer does, unless it's a link that has been cut.
spec fn is_copy(atlas: Atlas, earlier: [Fork], fork: Fork) -> Bool {
  keying.question_at(atlas.keys, fork.source) is some(question)
    and keying.is_only_question(atlas.keys, fork.source)
    and fork.text == question.text
    and fork.branches.size == question.answers.size
    and every i, answer in question.answers {
      to = fork.branches[i].to
      fork.branches[i].text == answer.text
        and (is_place_of(atlas, earlier, to, keying.spot_of(atlas.keys, fork.source.key, answer.to))
          or (answer.to is :key(_) and to is :nowhere))
    }
}

spec fn are_copies(atlas: Atlas, forks: [Fork]) -> Bool {
  every at, fork in forks { is_copy(atlas, forks[..at], fork) }
}

// Each link leads to the start of a copy of its key, or has been cut.
spec fn are_starts(atlas: Atlas, forks: [Fork], starts: Map<Text, Place>) -> Bool {
  every id, place in starts {
    place is :nowhere or is_place_of(atlas, forks, place, keying.start_of(atlas.keys, id))
  }
}

spec fn is_start(atlas: Atlas, forks: [Fork], at: Int, key: Int) -> Bool {
  0 <= key < atlas.keys.size
    and 0 <= at < forks.size
    and forks[at].source == keying.first_question(atlas.keys[key])
}

spec fn Walk.is_faithful(self, atlas: Atlas) -> Bool {
  are_copies(atlas, @forks) and every key, copies in @copies {
    every _, at in copies { is_start(atlas, @forks, at, key) }
  }
}

spec fn is_looked_up(
  atlas: Atlas,
  fork_of: Map<Int, Size>,
  starts: Map<Text, Place>,
  to: Destination,
  place: Place,
) -> Bool {
  match to {
    :question(number) => place is :fork(at) and fork_of.get(number) == some(at)
    :species(written) => place is :species(spelled) and atlas.spells(written, spelled)
    :key(id) => place == (starts.get(id) else :nowhere)
  }
}

// What `draw` makes of one question, in a copy of its key that begins at `base`.
spec fn is_drawn(
  atlas: Atlas,
  starts: Map<Text, Place>,
  base: Int,
  earlier: [Fork],
  fork: Fork,
) -> Bool {
  keying.question_at(atlas.keys, fork.source) is some(question)
    and keying.is_only_question(atlas.keys, fork.source)
    and fork.text == question.text
    and fork.branches.size == question.answers.size
    and every i, answer in question.answers {
      to = fork.branches[i].to
      fork.branches[i].text == answer.text and match answer.to {
        :question(number) => to is :fork(at)
          and base <= at < earlier.size
          and earlier[at].source == Source { key: fork.source.key, question: number }
        :species(written) => to is :species(spelled) and atlas.spells(written, spelled)
        :key(id) => to == (starts.get(id) else :nowhere)
      }
    }
}

// The forks from `base` on are one copy of this key, and its start is the last.
spec fn is_drawing(
  atlas: Atlas,
  key: Int,
  starts: Map<Text, Place>,
  base: Int,
  forks: [Fork],
) -> Bool {
  0 <= base < forks.size
    and is_start(atlas, forks, forks.size - 1, key)
    and every at in base..forks.size {
      forks[at].source.key == atlas.keys[key].id
        and is_drawn(atlas, starts, base, forks[..at], forks[at])
    }
}

proof fn drawing_makes_copies(
  atlas: Atlas,
  key: Int,
  starts: Map<Text, Place>,
  before: [Fork],
  forks: [Fork],
) {
  require before.is_prefix_of(forks), is_drawing(atlas, key, starts, before.size, forks)
  require are_copies(atlas, before), are_starts(atlas, before, starts)
  claim are_copies(atlas, forks)

  prove every at in 0..before.size { forks[..at] == before[..at] and forks[at] == before[at] }
}

// ## No route is made up
proof fn routes_are_real(atlas: Atlas, whole: Chart, start: Spot) {
  require are_copies(atlas, whole.forks), is_place_of(atlas, whole.forks, whole.start, start)
  claim every choices: List<Choice> {
    every species: Text {
      if chart.has_route(whole.forks, whole.start, choices, species) {
        keying.has_route(atlas.keys, atlas.list, start, choices, species, whole.forks.size)
      }
    }
  } by {
    route_is_real(atlas, whole.forks, whole.start, start, choices, species, whole.forks.size)
  }
}

proof fn route_is_real(
  atlas: Atlas,
  forks: [Fork],
  place: Place,
  spot: Spot,
  choices: [Choice],
  species: Text,
  limit: Int,
) {
  require are_copies(atlas, forks), is_place_of(atlas, forks, place, spot), forks.size <= limit
  decreases forks.size
  claim if chart.has_route(forks, place, choices, species) {
    keying.has_route(atlas.keys, atlas.list, spot, choices, species, limit)
  }

  if place is :fork(at) and keying.question_at(atlas.keys, forks[at].source) is some(question) {
    earlier = forks[..at]
    prove every i, branch in forks[at].branches {
      next = keying.spot_of(atlas.keys, forks[at].source.key, question.answers[i].to)
      (not chart.has_route(earlier, branch.to, choices, species)
          or keying.has_route(atlas.keys, atlas.list, next, choices, species, limit - 1))
        and (choices.is_empty()
          or not chart.has_route(earlier, branch.to, choices[1..], species)
          or keying.has_route(atlas.keys, atlas.list, next, choices[1..], species, limit - 1))
    } by {
      onward = keying.spot_of(atlas.keys, forks[at].source.key, question.answers[i].to)
      if branch.to is not :nowhere {
        route_is_real(atlas, earlier, branch.to, onward, choices, species, limit - 1)
        if choices.size > 0 {
          route_is_real(atlas, earlier, branch.to, onward, choices[1..], species, limit - 1)
        }
      }
    }
  }
}

// ## No fork is a stray
// One of the key's links will lead to this fork.
spec fn is_linked_start(key: LinkedKey, starts: Map<Text, Place>, at: Int) -> Bool {
  any id, place in starts {
    place is :fork(start) and start == at and original.links_to(key.questions, id)
  }
}

// The forks from `base` on have each of the key's questions once, and the key has no flaw.
spec fn is_whole_key(key: LinkedKey, base: Int, forks: [Fork]) -> Bool {
  0 <= base
    and key.questions.all_distinct(question => question.number)
    and every position in 1..key.questions.size {
      original.has_answer_to(key.questions, :question(key.questions[position].number))
    }
    and every question in key.questions {
      any at in base..forks.size { forks[at].source.question == question.number }
    }
    and every at in base..forks.size {
      every other in base..at { forks[other].source != forks[at].source }
    }
}

proof fn drawing_has_no_stray(
  atlas: Atlas,
  key: Int,
  starts: Map<Text, Place>,
  before: [Fork],
  forks: [Fork],
) {
  require before.is_prefix_of(forks), is_drawing(atlas, key, starts, before.size, forks)
  require is_whole_key(atlas.keys[key], before.size, forks)
  claim every at in before.size..forks.size - 1 { chart.is_led_to(forks, at) }
  claim every at in 0..before.size {
    if chart.is_led_to(before, at) or is_linked_start(atlas.keys[key], starts, at) {
      chart.is_led_to(forks, at)
    }
  }

  LinkedKey { id, questions } = atlas.keys[key]
  prove every question in questions {
    keying.question_at(atlas.keys, Source { key: id, question: question.number }) == some(question)
  }

  prove every at in before.size..forks.size - 1 { chart.is_led_to(forks, at) } by {
    number = forks[at].source.question
    prove any position in 1..questions.size { questions[position].number == number }
    prove every question in questions {
      every i, answer in question.answers {
        if answer.to is :question(to) and to == number { chart.is_led_to(forks, at) }
      }
    } by {
      prove every from in before.size..forks.size {
        if forks[from].source.question == question.number {
          forks[from].branches[i].to is :fork(next) and next == at
        }
      }
    }
  }
}

// ## Each species is reached
spec fn Atlas.lists(self, name: Text) -> Bool { @list.included.has(name) }

spec fn has_start(atlas: Atlas, forks: [Fork], key: Int) -> Bool {
  any at in 0..forks.size { is_start(atlas, forks, at, key) }
}

// The key has been drawn, or will be when the walk comes back to it.
spec fn is_begun(atlas: Atlas, forks: [Fork], is_on_path: [Bool], key: Int) -> Bool {
  (0 <= key < is_on_path.size and is_on_path[key]) or has_start(atlas, forks, key)
}

// So has each key that a drawn one links to, if it's further from the start.
spec fn is_closed(atlas: Atlas, forks: [Fork], is_on_path: [Bool]) -> Bool {
  every fork in forks {
    if keying.position_of(atlas.keys, fork.source.key) is some(key) {
      every linked in atlas.links[key] {
        is_begun(atlas, forks, is_on_path, linked) or atlas.is_no_further(key, linked)
      }
    }
  }
}

// Once the walk is over, each key that a drawn one links to has been drawn, even if that link was
// cut.
spec fn has_linked_keys(atlas: Atlas, forks: [Fork]) -> Bool {
  every fork in forks {
    if keying.position_of(atlas.keys, fork.source.key) is some(key) {
      every linked in atlas.links[key] { has_start(atlas, forks, linked) }
    }
  }
}

proof fn drawing_stays_closed(
  atlas: Atlas,
  key: Int,
  starts: Map<Text, Place>,
  before: [Fork],
  forks: [Fork],
  with_key: [Bool],
  without_key: [Bool],
) {
  require before.is_prefix_of(forks), is_drawing(atlas, key, starts, before.size, forks)
  require with_key.size == atlas.keys.size, without_key == with_key.with_item_at(key, false)
  require is_closed(atlas, before, with_key)
  require every linked in atlas.links[key] {
    is_begun(atlas, before, with_key, linked) or atlas.is_no_further(key, linked)
  }

  claim is_closed(atlas, forks, without_key)
}

proof fn stays_reached(atlas: Atlas, whole: Chart, start: Text, specimen: Specimen) {
  require are_copies(atlas, whole.forks), has_linked_keys(atlas, whole.forks), whole.has_no_stray()
  require is_place_of(atlas, whole.forks, whole.start, keying.start_of(atlas.keys, start))
  require atlas.lists(specimen.species), specimen.false_answers.is_empty()
  require keying.reaches(atlas.keys, atlas.list, start, specimen.species)
  claim chart.identifies(whole.forks, whole.start, specimen)

  prove every limit: Int {
    if keying.has_route(
      atlas.keys,
      atlas.list,
      keying.start_of(atlas.keys, start),
      [],
      specimen.species,
      limit,
    ) {
      chart.identifies(whole.forks, whole.start, specimen)
    }
  } by {
    if whole.start is :fork(at) { species_is_reached(atlas, whole, at, specimen, limit) }
  }
}

// Follow the route through the keys. Each of its questions is somewhere in the chart, so the last
// one is, and there's a way to that from the start.
proof fn species_is_reached(atlas: Atlas, whole: Chart, at: Size, specimen: Specimen, limit: Int) {
  require are_copies(atlas, whole.forks), has_linked_keys(atlas, whole.forks), whole.has_no_stray()
  require atlas.lists(specimen.species), specimen.false_answers.is_empty(), at < whole.forks.size
  decreases max(limit, 0)
  claim if keying.has_route(
    atlas.keys,
    atlas.list,
    :question(whole.forks[at].source),
    [],
    specimen.species,
    limit,
  ) {
    chart.identifies(whole.forks, whole.start, specimen)
  }

  (keys, fork, species) = (atlas.keys, whole.forks[at], specimen.species)
  if limit > 0 and keying.question_at(keys, fork.source) is some(question) {
    prove every i, answer in question.answers {
      if keying.has_route(
        keys,
        atlas.list,
        keying.spot_of(keys, fork.source.key, answer.to),
        [],
        species,
        limit - 1,
      ) {
        chart.identifies(whole.forks, whole.start, specimen)
      }
    } by {
      match keying.spot_of(keys, fork.source.key, answer.to) {
        :lost => {}
        :species(_) => { route_goes_back_to_start(whole, at, specimen) }
        :question(source) => {
          next_is_drawn(atlas, whole.forks, at, question, i, source)
          if whole.forks.find_where(other => other.source == source) is some(next) {
            species_is_reached(atlas, whole, next, specimen, limit - 1)
          }
        }
      }
    }
  }
}

proof fn next_is_drawn(
  atlas: Atlas,
  forks: [Fork],
  at: Size,
  question: Question,
  i: Int,
  next: Source,
) {
  require at < forks.size, is_copy(atlas, forks[..at], forks[at]), has_linked_keys(atlas, forks)
  require keying.question_at(atlas.keys, forks[at].source) == some(question),
    0 <= i < question.answers.size
  require keying.spot_of(atlas.keys, forks[at].source.key, question.answers[i].to)
    == :question(next)
  claim any fork in forks { fork.source == next }

  if question.answers[i].to is :key(id)
      and keying.position_of(atlas.keys, id) is some(linked)
      and keying.position_of(atlas.keys, forks[at].source.key) is some(key) {
    prove atlas.links[key].has(linked)
  }
}

proof fn route_goes_back_to_start(whole: Chart, at: Size, specimen: Specimen) {
  require whole.has_no_stray(), specimen.false_answers.is_empty(), at < whole.forks.size
  require chart.identifies(whole.forks, :fork(at), specimen)
  decreases whole.forks.size - at
  claim chart.identifies(whole.forks, whole.start, specimen)

  if whole.forks.find_where(fork => fork.leads_to(at)) is some(from) {
    route_goes_back_to_start(whole, from, specimen)
  }
}

// ## The chart's questions name just the species that are reached
spec fn is_named(atlas: Atlas, forks: [Fork], species: Text) -> Bool {
  any fork in forks {
    keying.names_species(atlas.keys, atlas.list, fork.source, species)
  }
}

proof fn reached_is_named(atlas: Atlas, whole: Chart, start: Text, species: Text) {
  require are_copies(atlas, whole.forks), has_linked_keys(atlas, whole.forks), whole.has_no_stray()
  require whole.start is :fork(_), atlas.lists(species)
  require is_place_of(atlas, whole.forks, whole.start, keying.start_of(atlas.keys, start))
  claim keying.reaches(atlas.keys, atlas.list, start, species)
    == is_named(atlas, whole.forks, species)

  specimen = Specimen { species, false_answers: [] }
  if keying.reaches(atlas.keys, atlas.list, start, species) {
    stays_reached(atlas, whole, start, specimen)
    if whole.start is :fork(first) { last_fork_names(atlas, whole.forks, first, specimen) }
  }

  if whole.forks.find_where(
    fork => keying.names_species(atlas.keys, atlas.list, fork.source, species)
  ) is some(at) {
    route_goes_back_to_start(whole, at, specimen)
    identified_has_route(whole.forks, whole.start, specimen)
    routes_are_real(atlas, whole, keying.start_of(atlas.keys, start))
  }
}

proof fn last_fork_names(atlas: Atlas, forks: [Fork], at: Size, specimen: Specimen) {
  require are_copies(atlas, forks), atlas.lists(specimen.species)
  require chart.identifies(forks, :fork(at), specimen)
  decreases forks.size
  claim is_named(atlas, forks, specimen.species)

  if forks[at].branches.first_where(branch => chart.identifies(forks[..at], branch.to, specimen))
        is some(branch)
      and branch.to is :fork(next) {
    last_fork_names(atlas, forks[..at], next, specimen)
  }
}

proof fn identified_has_route(forks: [Fork], place: Place, specimen: Specimen) {
  require chart.identifies(forks, place, specimen)
  decreases forks.size
  claim chart.has_route(forks, place, [], specimen.species)

  if place is :fork(at)
      and forks[at].branches.first_where(
        branch => chart.identifies(forks[..at], branch.to, specimen)
      ) is some(branch) {
    identified_has_route(forks[..at], branch.to, specimen)
  }
}
