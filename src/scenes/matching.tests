// Which species the names in keys stand for, and what `names` says of them.
import json
import server/scenarios { anonymous }
import /src/main { with_server }
import /src/samples { questions_of }
import ./client { admin, change_list, names_at, put_key, put_reserve, separate_at, short_key_at }
import ./set_up { listed_frogs, older_frogs, older_names, set_up_frog_lists }

with main

// A spreadsheet's export begins with a byte order mark, and text from a PDF has soft hyphens.
test "a species stays in the short key if its name has a character that nobody can see" {
  with_server(() => {
    _ = put_key(admin(), "animals", "1: Boa | Hy\u{ad}la | Rana")
    _ = put_reserve(admin(), "selva", [])
    _ = change_list(admin(), "selva", add: ["\u{feff}Boa", "Hyla", "Rana"])
    expect short_key_at("selva", "animals").json_at("unreachable") == "[]"
    expect short_key_at("selva", "animals").int_at("questions.0.answers.size") == 3
  })
}

test "a subspecies stands for its species until it's listed, but a species never for its genus" {
  with_server(() => {
    snakes =
      "1: Imantodes cenchoa cenchoa | Imantodes cenchoa semifasciatus Cope | Imantodes cenchoana"
    _ = put_key(admin(), "snakes", snakes)
    _ = put_reserve(admin(), "selva", [])
    _ = change_list(admin(), "selva", add: ["Imantodes", "Imantodes cenchoa"])
    before = short_key_at("selva", "snakes")
    expect before.json_at("start") == `{"species":"Imantodes cenchoa"}`
    expect before.json_at("unreachable") == `["Imantodes"]`

    _ = change_list(admin(), "selva", add: ["Imantodes cenchoa semifasciatus"])
    after = short_key_at("selva", "snakes")
    expect after.int_at("questions.size") == 1
    expect after.json_at("questions.0.answers")
      == `[{"text":"snakes1a","to":{"species":"Imantodes cenchoa"}},`
        + `{"text":"snakes1b","to":{"species":"Imantodes cenchoa semifasciatus"}}]`
    expect anonymous().get("/keys/snakes").json_at("questions")
      == json.encode(questions_of("snakes", snakes))
  })
}

test "a key with older names reaches the species that a reserve has given those names" {
  with_server(() => {
    (rafa, _) = set_up_frog_lists()
    _ = put_key(admin(), "frogs", older_frogs)
    before = short_key_at("la-selva", "frogs")
    expect before.json_at("start") == `{"species":"Dendrobates auratus"}`
    expect before.json_at("unreachable") == json.encode(listed_frogs[1..])

    _ = change_list(rafa, "la-selva", add_names: older_names)
    after = short_key_at("la-selva", "frogs")
    expect after.int_at("questions.size") == 3 and after.json_at("unreachable") == "[]"
    expect after.text_at("questions.1.answers.0.to.species") == "Rhinella horribilis"
    expect short_key_at("tirimbina", "frogs").body == before.body

    found = separate_at("la-selva", "frogs", "bufo marinus L.", "Incilius coniferus")
    expect found.text_at("question.text") == "frogs2?"
    expect found.json_at("route") == `[{"question":1,"answer":"frogs1a"}]`

    same = separate_at("la-selva", "frogs", "Bufo marinus", "Rhinella horribilis")
    expect same.status() == 400 and same.text_at("code") == "same_species"
  })
}

// A circle of two keys, whose species the list has under newer names.
fn set_up_anura(loquax: Str, loquax_again: Str, mimus: Str) {
  _ = put_key(admin(), "anura", "1: @tree | @ground")
  _ = put_key(admin(), "tree", "1: {loquax} | @ground")
  _ = put_key(admin(), "ground", "1: {mimus} | @tree | {loquax_again}")
  _ = put_reserve(admin(), "selva", [])
  _ = change_list(admin(), "selva", add: ["Tlalocohyla loquax", "Craugastor mimus"], add_names: [
    ("Hyla loquax", "Tlalocohyla loquax"),
    ("Eleutherodactylus mimus", "Craugastor mimus"),
  ])
}

test "a circle that only has other names is followed as if it had the listed ones" {
  with_server(() => {
    set_up_anura("Tlalocohyla loquax", "Tlalocohyla loquax", "Craugastor mimus")
    as_listed = short_key_at("selva", "anura")
    expect as_listed.int_at("questions.size") == 4 and as_listed.json_at("cut_links") == "[]"

    set_up_anura("Hyla loquax", "hyla LOQUAX", "Eleutherodactylus mimus")
    expect short_key_at("selva", "anura").body == as_listed.body
  })
}

test "anyone can see which names matched, and which species the others may be" {
  with_server(() => {
    (rafa, _) = set_up_frog_lists()
    _ = put_key(admin(), "frogs", older_frogs)
    before = names_at("la-selva", "frogs").body
    expect before
      == [
        `{"names":[`,
        `{"name":"Bufo coniferus","keys":["frogs"],"species":null,"perhaps":["Incilius coniferus"]},`,
        `{"name":"Bufo marinus (Linnaeus, 1758)","keys":["frogs"],"species":null,"perhaps":[]},`,
        `{"name":"Dendrobates auratus (Girard, 1855)","keys":["frogs"],`,
        `"species":"Dendrobates auratus","perhaps":[]},`,
        `{"name":"Dendrobates pumilio","keys":["frogs"],"species":null,"perhaps":["Oophaga pumilio"]}`,
        `],"missing_keys":[]}`,
      ].join("")

    _ = change_list(rafa, "la-selva", add_names: older_names)
    expect names_at("la-selva", "frogs").text_at("names.1.species") == "Rhinella horribilis"
    expect names_at("tirimbina", "frogs").body == before

    for (reserve, key) in [("mars", "frogs"), ("la-selva", "toads")] {
      refused = names_at(reserve, key)
      expect refused.status() == 404 and refused.body == short_key_at(reserve, key).body
    }
  })
}

test "a name that several linked keys use has one entry" {
  with_server(() => {
    set_up_anura("Hyla loquax", "hyla LOQUAX", "Eleutherodactylus mimus")
    found = names_at("selva", "anura")
    expect found.json_at("names")
      == [
        `[{"name":"Eleutherodactylus mimus","keys":["ground"],`,
        `"species":"Craugastor mimus","perhaps":[]},`,
        `{"name":"hyla LOQUAX","keys":["ground","tree"],"species":"Tlalocohyla loquax","perhaps":[]}]`,
      ].join("")

    _ = admin().delete("/keys/tree")
    expect names_at("selva", "anura").json_at("missing_keys") == `["tree"]`
  })
}

test "a name may have one of Unicode's own line breaks, which matches as a space" {
  name = "Inga{each("\u{85}", "\u{2028}", "\u{2029}")}alba"
  with_server(() => {
    _ = put_reserve(admin(), "selva", [])
    expect put_key(admin(), "inga", "1: {name} | Inga vera").status() == 201
    expect change_list(admin(), "selva", add: ["Inga alba", name]).int_at("species_count") == 1
    expect short_key_at("selva", "inga").text_at("start.species") == name
  })
}
