// A reserve's short key, from the original keys and its list. The claims here are the spec's
// promises, and don't mention the chart that's made on the way.
part proofs/reserve_key

import json { Json }
import ./chart { Choice, Specimen }
import ./checklist { Checklist }
import ./follow
import ./keying
import ./original { Link, LinkedKey }
import ./reach { Reach }
import ./short_key { Question, ShortKey }
import ./undecided

pub data ReserveKey { short: ShortKey, warnings: Warnings }

// Why a specimen may get the wrong name. Every reply that's taken from a short key has all of
// these.
pub data Warnings is Json { undecided: List<Text>, missing_keys: List<Text>, cut_links: List<Link> }

// ## Terms for claims
// It has the text of the question that it came from, and some of that one's answers, in their
// order.
spec fn reads_as(question: Question, written: original.Question) -> Bool {
  question.text == written.text and every i, answer in question.answers {
    any same in written.answers { same.text == answer.text } and every earlier in 0..i {
      any at, same in written.answers {
        same.text == answer.text and any before in 0..at {
          written.answers[before].text == question.answers[earlier].text
        }
      }
    }
  }
}

spec fn is_rightly_named(
  keys: [LinkedKey],
  cut: [Link],
  start: Text,
  list: Checklist,
  specimen: Specimen,
) -> Bool {
  list.included.has(specimen.species) and keying.keys_out(keys, list, cut, start, specimen)
}

// ## Making one
pub fn of(
  keys: [LinkedKey],
  start: Text,
  list: Checklist,
  budget: Size = follow.default_budget,
) -> ReserveKey {
  // A local species is called unreachable just if the original keys reach no name that stands for
  // it. Otherwise the short key reaches it, even if links were cut.
  claim every species in list.included {
    result.short.unreachable.has(species) != keying.reaches(keys, list, start, species)
      and result.short.unreachable.has(species) != result.short.reaches(species)
  }

  claim every species in result.short.unreachable { list.included.has(species) }

  // A specimen of a local species keeps its name, unless its own route needs a link that was cut.
  claim every specimen: Specimen {
    if is_rightly_named(keys, result.warnings.cut_links, start, list, specimen) {
      result.short.names(specimen)
    }
  }

  // So it keeps its name, however tangled the keys are, if each link on its route leads further
  // from the start.
  claim every link in result.warnings.cut_links { not keying.leads_further(keys, start, link) }

  // It isn't given another name too, unless two answers of an original question are true of it.
  claim every specimen: Specimen {
    every mistaken: Specimen {
      if is_rightly_named(keys, result.warnings.cut_links, start, list, specimen)
          and keying.has_one_true_answer(keys, specimen)
          and mistaken.false_answers == specimen.false_answers
          and result.short.names(mistaken) {
        mistaken.species == specimen.species
      }
    }
  }

  // No route is made up: each is one through the original keys, with some questions left out.
  claim every choices: List<Choice> {
    every species: Text {
      if result.short.start is some(first)
          and short_key.has_route(result.short.questions, first, choices, species) {
        any limit: Int {
          keying.has_route(keys, list, keying.start_of(keys, start), choices, species, limit)
        }
      }
    }
  }

  // Each question reads as its specialist wrote it, and has no answer that they didn't write.
  claim every question in result.short.questions {
    keying.question_at(keys, question.source) is some(written) and reads_as(question, written)
  }

  claim result.short.is_well_formed(list.included)

  reached = Reach.of(keys, start)
  followed = follow.through(reached, list, budget)
  short = short_key.of(followed.chart, list.included)
  prove every question in short.questions {
    keying.question_at(keys, question.source) is some(written) and reads_as(question, written)
  }

  prove every specimen: Specimen {
    every mistaken: Specimen {
      if keying.has_one_true_answer(keys, specimen)
          and mistaken.false_answers == specimen.false_answers
          and short.names(specimen)
          and short.names(mistaken) {
        mistaken.species == specimen.species
      }
    }
  } by {
    if short.start is some(first) {
      has_one_name(keys, short.questions, first, specimen, mistaken)
    }
  }

  warnings = Warnings {
    undecided: undecided.names_in(reached, list),
    missing_keys: reached.missing_keys,
    cut_links: followed.cut_links,
  }

  ReserveKey { short, warnings }
}

// The key has each chosen species that the original keys reach, going by the whole reserve's names,
// and no other. The rest of the chosen species are called unreachable, and nothing else is.
pub proof fn has_just_the_chosen(
  keys: [LinkedKey],
  start: Text,
  whole: Checklist,
  chosen: Set<Text>,
) {
  spec wanted = whole.included.filter(species => chosen.has(species))
  claim if whole.narrowed_to(chosen) returns list {
    if of(keys, start, list) returns made {
      made.short.is_well_formed(wanted)
        and every species in made.short.unreachable { wanted.has(species) }
        and every species in wanted {
          made.short.reaches(species) == keying.reaches(keys, whole, start, species)
            and made.short.unreachable.has(species) != made.short.reaches(species)
        }
    }
  }

  if whole.narrowed_to(chosen) returns list { reaches_the_same(keys, start, list, whole) }
}
