// Keys that can't tell which species of a genus a specimen is.
import json
import random { Rng }
import server/scenarios { Reply, anonymous }
import /src/key_names
import /src/main { with_server }
import /src/names
import /src/reserves { SpeciesList }
import /src/samples { pick }
import ./client { admin, change_list, names_at, put_key, put_reserve, separate_at, short_key_at }

with main

const two_oophaga: List<Text> = ["Oophaga pumilio", "Oophaga granulifera"]

// The key only tells males apart, by their throats. The rest are females, tadpoles and eggs.
fn set_up_throats() {
  _ = put_key(
    admin(),
    "frogs",
    "1: 2 | Oophaga spp. | Dendrobates | Atelopus sp.; 2: {two_oophaga.join(" | ")}",
  )
  _ = put_reserve(admin(), "la-selva", [])
  _ = change_list(admin(), "la-selva", add: two_oophaga + ["Smilisca puma"])
}

fn name_dendrobates() {
  _ = change_list(admin(), "la-selva", add_names: [("Dendrobates pumilio", "Oophaga pumilio")])
}

test "a short key warns of each removed answer that only gives a local species' genus" {
  with_server(() => {
    set_up_throats()
    key = short_key_at("la-selva", "frogs")
    expect key.int_at("questions.size") == 1 and key.text_at("questions.0.text") == "frogs2?"
    expect key.json_at("undecided") == `["Oophaga spp."]`
    expect separate_at("la-selva", "frogs", two_oophaga[0], two_oophaga[1]).json_at("undecided")
      == `["Oophaga spp."]`

    name_dendrobates()
    expect short_key_at("la-selva", "frogs").json_at("undecided")
      == `["Dendrobates","Oophaga spp."]`
    expect short_key_at("la-selva", "frogs", only: ["Oophaga granulifera"]).json_at("undecided")
      == `["Oophaga spp."]`
    expect short_key_at("la-selva", "frogs", only: ["Smilisca puma"]).json_at("undecided") == "[]"
  })
}

test "an answer that only gives a genus is kept if its name is listed, and chosen too" {
  with_server(() => {
    set_up_throats()
    name_dendrobates()
    _ = change_list(admin(), "la-selva", add: ["Oophaga spp."])
    key = short_key_at("la-selva", "frogs")
    expect key.int_at("questions.size") == 2
    expect key.json_at("questions.0.answers.1")
      == `{"text":"frogs1b","to":{"species":"Oophaga spp."}}`
    expect key.json_at("undecided") == `["Dendrobates"]`
    expect separate_at("la-selva", "frogs", two_oophaga[0], two_oophaga[1]).json_at("route")
      == `[{"question":1,"answer":"frogs1a"}]`

    expect short_key_at("la-selva", "frogs", only: two_oophaga).int_at("questions.size") == 1
    expect short_key_at("la-selva", "frogs", only: two_oophaga).json_at("undecided")
      == `["Dendrobates","Oophaga spp."]`
    expect separate_at("la-selva", "frogs", two_oophaga[0], two_oophaga[1], only: two_oophaga)
        .json_at("undecided")
      == `["Dendrobates","Oophaga spp."]`
    expect short_key_at("la-selva", "frogs", only: two_oophaga + ["Oophaga spp."])
        .json_at("questions")
      == key.json_at("questions")
  })
}

test "undecided names from several keys are spelled and ordered as `names` has them" {
  with_server(() => {
    _ = put_key(admin(), "frogs", "1: @adults | Oophaga spp. | Oophaga sp.")
    _ = put_key(admin(), "adults", "1: Oophaga pumilio | Oophaga granulifera | OOPHAGA SPP.")
    _ = put_reserve(admin(), "la-selva", [])
    _ = change_list(admin(), "la-selva", add: two_oophaga)

    both = `["Oophaga sp.","OOPHAGA SPP."]`
    before = short_key_at("la-selva", "frogs")
    expect before.int_at("questions.size") == 1 and before.json_at("undecided") == both
    entries = json.decode<key_names.KeyNames>(names_at("la-selva", "frogs").body).names
    expect json.encode(entries[2..].map(entry => copy entry.name)) == both

    _ = change_list(admin(), "la-selva", add_names: [("Oophaga sp.", "Oophaga pumilio")])
    after = short_key_at("la-selva", "frogs")
    expect after.int_at("questions.size") == 2 and after.json_at("undecided") == `["OOPHAGA SPP."]`
    expect after.json_at("questions.0.answers.1")
      == `{"text":"frogs1c","to":{"species":"Oophaga pumilio"}}`

    chosen = short_key_at("la-selva", "frogs", only: ["Oophaga granulifera"])
    expect chosen.json_at("start") == `{"species":"Oophaga granulifera"}`
    expect chosen.json_at("undecided") == both
  })
}

// One of a few genera, alone or with more words, in any case and spacing.
fn name_in_a_genus(edit rng: Rng) -> Text {
  genus =
    pick(edit rng, ["Inga", "INGA", "In\u{ad}ga", "Ingas", "Isoëtes", "isoe\u{308}tes", "Sp."])
  space = pick(edit rng, [" ", "  ", "\u{a0}", " \u{200b} "])
  rest = [
    "",
    "",
    "sp.",
    "SP.",
    "spp.",
    "s\u{ad}pp.",
    "sp",
    "sppp.",
    "sp. B",
    "alba",
    "alba sp.",
    "L.",
  ]
  genus + space + rest[rng.below(rest.size)]
}

fn words_in(name: Str) -> List<Text> { names.reading(name).split(' ').map(word => copy word) }

// The entries of `names` that a short key has to warn of, in the words of README.md.
fn expected_undecided(reserve: Str, start: Str, key: Reply) -> List<Text> {
  saved = json.decode<SpeciesList>(anonymous().get("/reserves/{reserve}/species").body)
  local = saved.species.filter(species => key.body.contains("\{\"species\":{json.quote(species)}}"))
    + json.decode<List<Text>>(key.json_at("unreachable"))
  known =
    local + saved.other_names.filter(pair => local.has(pair.species)).map(pair => copy pair.name)

  json.decode<key_names.KeyNames>(names_at(reserve, start).body).names
    .filter(entry => {
      words = words_in(entry.name)
      words[1..].join(" ") is "" | "sp." | "spp."
        and known.any(name => words_in(name)[0] == words[0])
        and not local.any(species => entry.species == species)
    })
    .map(entry => copy entry.name)
}

test "each name that may be a local species, but gives no more than its genus, is undecided" (
  seed: u64,
) {
  set_time_limit(120s)
  with_server(() => {
    var rng = random.new(seed)
    _ = put_reserve(admin(), "la-selva", [])
    for id in ["frogs", "a", "z", "unlinked"] {
      var places = List.filled_by(6, _ => name_in_a_genus(edit rng))
      for _ in 0..2 {
        places.push(pick(edit rng, ["@frogs", "@a", "@z", "@absent"]))
      }

      _ = put_key(admin(), id, "1: 2 | {places[..3].join(" | ")}; 2: {places[3..].join(" | ")}")
    }

    var listed = List<Text>()
    for _ in 0..4 {
      species = name_in_a_genus(edit rng)
      if change_list(admin(), "la-selva", add: [species]).status() != 200 { continue }
      listed.push(species)
      if rng.below(2) == 0 {
        _ = change_list(admin(), "la-selva", add_names: [(name_in_a_genus(edit rng), species)])
      }

      key = short_key_at("la-selva", "frogs", only: listed.filter(_ => rng.below(2) == 0))
      expect key.json_at("undecided") == json.encode(expected_undecided("la-selva", "frogs", key))
    }
  })
}
