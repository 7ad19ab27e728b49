// Follows every branch from one key through the keys that it links to, and draws them as one chart.
//
// Keys may link in a circle. A link is cut where the reader has already come through the key that
// it leads to, and that depends on their route. Say that A and B each link to the other. Someone
// who enters at A needs the link to B, and someone who enters at B needs the link to A. So each is
// drawn twice, once with its link and once without.
//
// A circle is a largest group of keys that can each reach the others. No reader follows a link to
// the key that they started from, so those don't count.
//
// In follow/, the atlas finds the circles, tangles picks those that are too costly to draw for each
// route, the walk goes from key to key, and the drawing turns each copy of a key into forks.
part follow/atlas, follow/tangles, follow/walk, follow/drawing
part proofs/follow, proofs/circles, proofs/tangles

import graph { Graph }
import ./chart { Branch, Chart, Choice, Fork, Place, Source, Specimen }
import ./checklist { Checklist }
import ./keying { Spot }
import ./original { Destination, Link, LinkedKey, Question, Questions }
import ./reach { Reach }

pub data Followed {
  chart: Chart,

  // Usually empty. If a circle is too tangled to draw for each route, each of its keys is drawn
  // once, and these links within it are cut for every reader. None leads further from the start, so
  // all species are still reached, but not by all of their routes.
  cut_links: List<Link>,
}

// A name that stands for a local species is spelled in the chart as that's listed.
pub fn through(reached: Reach, list: Checklist, budget: Size = default_budget) -> Followed {
  spec keys = reached.keys
  spec start = reached.start

  // Each fork is one of the keys' questions, with all of its answers, and reads as it does.
  claim every fork in result.chart.forks {
    keying.question_at(keys, fork.source) is some(written)
      and fork.text == written.text
      and fork.branches.size == written.answers.size
      and every i, answer in written.answers { fork.branches[i].text == answer.text }
  }

  claim every fork in result.chart.forks { keying.is_only_question(keys, fork.source) }
  claim result.chart.has_no_stray()

  // A specimen of a local species keeps its name, unless its own route needs a link that was cut.
  claim every specimen: Specimen {
    if list.included.has(specimen.species)
        and keying.keys_out(keys, list, result.cut_links, start, specimen) {
      chart.identifies(result.chart.forks, result.chart.start, specimen)
    }
  }

  claim every link in result.cut_links { not keying.leads_further(keys, start, link) }

  // Each local species that the keys reach is reached, even if links were cut.
  claim every species in list.included {
    if keying.reaches(keys, list, start, species) {
      chart.identifies(result.chart.forks, result.chart.start, Specimen {
        species,
        false_answers: [],
      })
    }
  }

  // The keys reach a local species just if one of the chart's questions has a name for it.
  claim every species in list.included {
    keying.reaches(keys, list, start, species)
      == any fork in result.chart.forks { keying.names_species(keys, list, fork.source, species) }
  }

  // No route is made up.
  claim every choices: List<Choice> {
    every species: Text {
      if chart.has_route(result.chart.forks, result.chart.start, choices, species) {
        keying.has_route(
          keys,
          list,
          keying.start_of(keys, start),
          choices,
          species,
          result.chart.forks.size,
        )
      }
    }
  }

  atlas = Atlas.of(reached, list, budget)
  followed = walk_through(atlas)
  proof cut_links_lead_no_further(atlas, start, followed.cut_links)
  proof routes_are_real(atlas, followed.chart, keying.start_of(keys, start))
  prove every specimen: Specimen {
    if list.included.has(specimen.species)
        and keying.keys_out(keys, list, followed.cut_links, start, specimen) {
      chart.identifies(followed.chart.forks, followed.chart.start, specimen)
    }
  } by {
    keeps_its_name(atlas, followed.cut_links, followed.chart, start, specimen)
  }

  prove every species in list.included {
    if keying.reaches(keys, list, start, species) {
      chart.identifies(followed.chart.forks, followed.chart.start, Specimen {
        species,
        false_answers: [],
      })
    }
  } by {
    stays_reached(atlas, followed.chart, start, Specimen { species, false_answers: [] })
  }

  prove every species in list.included {
    keying.reaches(keys, list, start, species)
      == any fork in followed.chart.forks { keying.names_species(keys, list, fork.source, species) }
  } by {
    reached_is_named(atlas, followed.chart, start, species)
  }

  followed
}
