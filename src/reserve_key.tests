// A circle of two frog keys, in a library that also has tangled keys to grasses.
import ./samples { grass_species, grass_tangle, keys_of }
import ./separate { Step }
import ./short_key { Next }

const frogs: List<Text> = ["Craugastor mimus", "Smilisca baudinii"]

// `life` has the answers of the first key, and `also` any more answers of the others, by key.
fn library(life: Str, grass_count: Int, also: fn(Str) -> Text) -> List<LinkedKey> {
  var lines: List<Text> = [
    "life = 1: {life}",
    "frogs = 1: @tree-frogs | @ground-frogs",
    "tree-frogs = 1: Smilisca baudinii | @ground-frogs{also("tree-frogs")}",
    "ground-frogs = 1: Craugastor mimus | @tree-frogs{also("ground-frogs")}",
  ]

  for (id, shorthand) in grass_tangle(grass_count) { lines.push("{id} = {shorthand}{also(id)}") }
  keys_of(lines.map(line => line[..]))
}

fn only_at_grass_7(id: Str, answer: Str) -> Text {
  if id == "grass-7" { answer } else { "" }
}

fn expect_frog_questions(short: ShortKey, at: Next) {
  :question(first) = at else panic("it leads to a question")
  (mimus, baudinii) = (Next.species(frogs[0]), Next.species(frogs[1]))
  found = short.questions[first - 1..first + 2].map(question => {
    (copy question.source.key, question.answers.map(answer => copy answer.to))
  })

  expect found[0] == ("frogs", [:question(first + 1), :question(first + 2)])
  expect found[1] == ("tree-frogs", [baudinii, mimus])
  expect found[2] == ("ground-frogs", [mimus, baudinii])
}

test "tangled keys with no local species change nothing, but for the keys that they miss" {
  (count, sedge) = each((12, ""), (20, " | @sedges"))
  made = of(
    library("@frogs | @grass-1", count, id => only_at_grass_7(id, sedge)),
    "life",
    Checklist.of(frogs),
  )

  expect made.short.questions.size == 3
  expect_frog_questions(made.short, :question(1))
  expect made.short.unreachable.is_empty() and made.warnings.cut_links.is_empty()
  expect made.warnings.missing_keys.join(" ") == if sedge == "" { "" } else { "sedges" }

  found = separate.best(made.short, frogs[0], frogs[1]) else panic("a question separates them")
  expect found.question.number == 2 and found.route == [Step { question: 1, answer: "frogs1a" }]
}

test "a tangle whose species aren't chosen loses no links" {
  keys = library("@frogs | @grass-1", 13, _ => "")
  list = Checklist.of(frogs + grass_species(13))
  expect of(keys, "life", list).warnings.cut_links.size > 0

  made = of(keys, "life", list.narrowed_to(Set.of(frogs)))
  expect made.warnings.cut_links.is_empty() and made == of(keys, "life", Checklist.of(frogs))
}

// With 20 grasses, all local, only they lose links. Returns the short key.
fn expect_only_grasses_cut(is_animal_first: Bool, also: fn(Str) -> Text) -> ShortKey {
  life = if is_animal_first { "@frogs | @grass-1" } else { "@grass-1 | @frogs" }
  local = frogs + grass_species(20)
  made = of(library(life, 20, also), "life", Checklist.of(local))

  first = made.short.questions[0]
  expect first.source.key == "life" and made.short.unreachable.is_empty()
  expect_frog_questions(made.short, first.answers[if is_animal_first { 0 } else { 1 }].to)
  expect made.warnings.cut_links.size > 0
  expect made.warnings.cut_links.all(
    link => link.from.starts_with("grass") and link.to.starts_with("grass")
  )
  made.short
}

test "a circle beside a tangle keeps its links" {
  _ = expect_only_grasses_cut(each(true, false), _ => "")
}

test "links back to the start don't join a circle to a tangle, and aren't reported" {
  is_animal_first = each(true, false)
  expect expect_only_grasses_cut(is_animal_first, _ => " | @life")
    == expect_only_grasses_cut(is_animal_first, _ => "")
}

test "a circle after a tangle keeps its links" {
  short = expect_only_grasses_cut(each(true, false), id => only_at_grass_7(id, " | @frogs"))
  grass = short.questions.first_where(question => question.source.key == "grass-7")
    else panic("it separates a grass from the frogs")
  expect_frog_questions(short, grass.answers[grass.answers.size - 1].to)
}

const families: List<Text> = ["f1", "f2", "f3", "f4"]

fn genera_of(family: Text) -> List<Text> { List.filled_by(4, i => "{family}-g{i + 1}") }
fn links_to(ids: [Text]) -> Text { ids.map(id => "@{id}").join(" | ") }

// Each family links back to the grasses, and each genus to its family and to every other genus.
fn cross_referenced_grasses() -> List<LinkedKey> {
  genera = families.flat_map(genera_of)
  var lines: List<Text> = ["plants = 1: Inga alba | @grasses", "grasses = 1: {links_to(families)}"]
  for family in families {
    lines.push("{family} = 1: {links_to(genera_of(family))} | @grasses")
    for genus in genera_of(family) {
      others = links_to(genera.filter(other => other != genus))
      lines.push("{genus} = 1: {genus} a | {genus} b | @{family} | {others}")
    }
  }

  keys_of(lines.map(line => line[..]))
}

// Where these answers lead from question 1, if each is there to be given.
fn end_of(short: ShortKey, answers: [Text]) -> Next? {
  var next = try short.start
  for text in answers {
    :question(number) = next else return none
    next = try short.questions[number - 1].answers.first_where(answer => answer.text == text)?.to
  }

  next
}

test "in a tangle of cross-references, each grass keys out through its own family and genus" {
  genera = families.flat_map(genera_of)
  local = genera.flat_map(genus => [copy "{genus} a", copy "{genus} b"]) + ["Inga alba"]
  made = of(cross_referenced_grasses(), "plants", Checklist.of(local))

  letters = ["a", "b", "c", "d"]
  for f, family in families {
    for g, genus in genera_of(family) {
      for s in letters[..2] {
        answers: List<Text> = [
          "plants1b",
          "grasses1{letters[f]}",
          "{family}1{letters[g]}",
          "{genus}1{s}",
        ]
        expect end_of(made.short, answers) == some(:species("{genus} {s}"))
      }
    }
  }

  expect made.short.questions.size == 22 and made.short.unreachable.is_empty()

  var cut = families.map(family => Link { from: family, to: "grasses" })
  for at, genus in genera {
    cut.push(Link { from: genus, to: genus[..2] })
    cut += genera[..at].map(lower => Link { from: genus, to: lower })
  }

  expect made.warnings.cut_links.size == 140 and Set.of(made.warnings.cut_links) == Set.of(cut)
}
