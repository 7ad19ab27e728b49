// Choosing some of a reserve's species with `only`.
import random { Rng }
import tasks
import server/scenarios { anonymous }
import /src/main { with_server }
import /src/samples { grass_species, grass_tangle, pick }
import ./client {
  admin, ask_at, change_list, names_at, put_key, put_reserve, separate_at, short_key_at,
}
import ./set_up { listed_frogs }

with main

const warty_frogs: Str = "1: 2 | 3; 2: Bufo marinus (Linnaeus, 1758) | Incilius coniferus; 3: Oophaga pumilio | Dendrobates auratus | @glass-frogs"

// No key reaches Smilisca puma, and there's no key to glass frogs.
fn set_up_walk() {
  _ = put_key(admin(), "frogs", warty_frogs)
  _ = put_reserve(admin(), "la-selva", [])
  _ = change_list(admin(), "la-selva", add: listed_frogs + ["Smilisca puma"], add_names: [
    ("Bufo marinus", "Rhinella horribilis"),
  ])
}

const on_the_trail: List<Text> = ["Rhinella horribilis", "Oophaga pumilio", "Dendrobates auratus"]

test "anyone gets a key to just the species that they choose, in any order, and nothing is saved" {
  with_server(() => {
    set_up_walk()
    (whole, list) =
      (short_key_at("la-selva", "frogs").body, anonymous().get("/reserves/la-selva/species").body)

    for order in [[0, 1, 2], [0, 2, 1], [1, 0, 2], [1, 2, 0], [2, 0, 1], [2, 1, 0]] {
      expect short_key_at("la-selva", "frogs", only: order.map(at => copy on_the_trail[at])).body
        == [
          `{"start":{"question":1},"questions":[`,
          `{"number":1,"text":"frogs1?","source":{"key":"frogs","question":1},"answers":[`,
          `{"text":"frogs1a","to":{"species":"Rhinella horribilis"}},`,
          `{"text":"frogs1b","to":{"question":2}}]},`,
          `{"number":2,"text":"frogs3?","source":{"key":"frogs","question":3},"answers":[`,
          `{"text":"frogs3a","to":{"species":"Oophaga pumilio"}},`,
          `{"text":"frogs3b","to":{"species":"Dendrobates auratus"}}]}],`,
          `"unreachable":[],"undecided":[],"missing_keys":["glass-frogs"],"cut_links":[]}`,
        ].join("")
    }

    after = short_key_at("la-selva", "frogs")
    expect after.int_at("questions.size") == 3
    expect after.json_at("unreachable") == `["Smilisca puma"]`
    expect after.body == whole
      and short_key_at("la-selva", "frogs", only: listed_frogs + ["Smilisca puma"]).body == whole
    expect anonymous().get("/reserves/la-selva/species").body == list
  })
}

test "a species is chosen by any name that stands for it, and counts once" {
  with_server(() => {
    set_up_walk()
    key = short_key_at("la-selva", "frogs", only: [
      "bufo marinus L.",
      "RHINELLA horribilis",
      "Incilius coniferus (Cope, 1862)",
    ])
    expect key.int_at("questions.size") == 1
    expect key.json_at("questions.0.answers")
      == `[{"text":"frogs2a","to":{"species":"Rhinella horribilis"}},`
        + `{"text":"frogs2b","to":{"species":"Incilius coniferus"}}]`
    expect short_key_at("la-selva", "frogs", only: ["Smilisca puma", "smilisca PUMA"])
        .json_at("unreachable")
      == `["Smilisca puma"]`
  })
}

test "a key to one reachable species, or to none, has no questions" {
  with_server(() => {
    set_up_walk()
    rest = `"questions":[],"unreachable":["Smilisca puma"],"undecided":[],"missing_keys":["glass-frogs"],"cut_links":[]}`
    expect short_key_at("la-selva", "frogs", only: ["Smilisca puma", "Oophaga pumilio"]).body
      == `{"start":{"species":"Oophaga pumilio"},` + rest
    expect short_key_at("la-selva", "frogs", only: ["Smilisca puma"]).body
      == `{"start":null,` + rest
  })
}

test "a choice that isn't local is refused, and the reply quotes the first" {
  with_server(() => {
    set_up_walk()
    chosen: List<Text> = ["Oophaga pumilio", "Oophaga granulifera", "Atta cephalotes"]
    refused = short_key_at("la-selva", "frogs", only: chosen)
    expect refused.status() == 422
    expect refused.body
      == `{"error":"Oophaga granulifera isn't on the reserve's list","code":"not_local","field":"only[1]"}`
    expect short_key_at("la-selva", "frogs", only: [`"{name}"  &ñ`]).text_at("error")
      == `"{name}"  &ñ isn't on the reserve's list`

    for (reserve, key) in [("la-selva", "toads"), ("mars", "frogs")] {
      expect short_key_at(reserve, key, only: chosen).status() == 404
    }
  })
}

test "a choice gets 400 just as `first` would, even after one that isn't local" {
  with_server(() => {
    set_up_walk()
    for value in ["", "+", "%C2%A0", "Oophaga%0Apumilio", "%00", "%FF", "%zz", "x".repeat(301)] {
      expect ask_at("la-selva", "frogs", "/separate?first={value}&second=Smilisca+puma").status()
        == 400
      expect ask_at("la-selva", "frogs", "?only={value}").status() == 400
      expect ask_at("la-selva", "frogs", "?only=Atta&only={value}&only=Smilisca+puma").status()
        == 400
    }

    expect ask_at("la-selva", "frogs", "?only").status() == 400
    expect short_key_at("la-selva", "frogs", only: ["Oophaga pumilio ".pad_end(300, 'x')]).status()
      == 200
  })
}

test "`names` ignores a choice, and a short key ignores the rest of its query" {
  with_server(() => {
    set_up_walk()
    for query in ["only=Oophaga+pumilio", "only=Atta", "only="] {
      expect ask_at("la-selva", "frogs", "/names?{query}").body
        == names_at("la-selva", "frogs").body
    }

    for query in [
      "", "&", "=", "from=poster", "a=1&a=2", "first=", "a=%zz", "a=%FF", "%zz=1", "%FF",
    ] {
      expect ask_at("la-selva", "frogs", "?{query}").body == short_key_at("la-selva", "frogs").body
    }
  })
}

test "a listed subspecies is never taken for its chosen species" {
  with_server(() => {
    set_up_walk()
    _ = put_key(admin(), "frogs", "1: Oophaga pumilio typographa | Dendrobates auratus")
    _ = change_list(admin(), "la-selva", add: ["Oophaga pumilio typographa"])

    key = short_key_at("la-selva", "frogs", only: ["Oophaga pumilio", "Dendrobates auratus"])
    expect key.text_at("questions.0.answers.0.to.species") == "Oophaga pumilio typographa"
    expect key.json_at("unreachable") == `["Oophaga pumilio"]`
    expect names_at("la-selva", "frogs").text_at("names.1.species") == "Oophaga pumilio typographa"
  })
}

test "a tangle of grasses costs a key to frogs no links" {
  with_server(() => {
    set_up_walk()
    _ = put_key(admin(), "life", "1: @frogs | @grass-1")
    for (id, shorthand) in grass_tangle(13) { _ = put_key(admin(), id, shorthand) }
    _ = change_list(admin(), "la-selva", add: grass_species(13))

    expect short_key_at("la-selva", "life").int_at("cut_links.size") > 0
    expect short_key_at("la-selva", "life", only: on_the_trail).body
      == short_key_at("la-selva", "frogs", only: on_the_trail).body
  })
}

test "the question for two chosen species is numbered as in their key" {
  with_server(() => {
    set_up_walk()
    found =
      separate_at("la-selva", "frogs", "Oophaga pumilio", "Dendrobates auratus", only: on_the_trail)
    expect found.int_at("question.number") == 2
    expect found.json_at("question")
      == short_key_at("la-selva", "frogs", only: on_the_trail).json_at("questions.1")
    expect found.json_at("route") == `[{"question":1,"answer":"frogs1b"}]`
    expect separate_at("la-selva", "frogs", "Oophaga pumilio", "Dendrobates auratus")
        .int_at("question.number")
      == 3

    by_older_name =
      separate_at("la-selva", "frogs", "Bufo marinus L.", "Oophaga pumilio", only: on_the_trail)
    expect by_older_name.json_at("answers_for_first") == `["frogs1a"]`
  })
}

test "two species are only separated if both are chosen and reached" {
  with_server(() => {
    set_up_walk()
    _ = change_list(admin(), "la-selva", add_names: [("Oophaga pumilio auct.", "Smilisca puma")])
    for (first, second, which) in [
      ("Oophaga pumilio", "Incilius coniferus", "second"),
      ("Smilisca puma", "Oophaga pumilio", "first"),
      ("Incilius coniferus", "Incilius coniferus", "first"),
      ("Oophaga pumilio auct.", "Dendrobates auratus", "first"),
    ] {
      refused = separate_at("la-selva", "frogs", first, second, only: on_the_trail)
      expect refused.status() == 422 and refused.text_at("code") == "not_local"
      expect refused.text_at("error") == "the {which} species isn't among those chosen"
    }

    unreached = separate_at(
      "la-selva",
      "frogs",
      "Smilisca puma",
      "Oophaga pumilio",
      only: on_the_trail + ["Smilisca puma"],
    )
    expect unreached.status() == 422 and unreached.text_at("code") == "unreachable"

    expect separate_at("la-selva", "frogs", "Boa", "Hyla", only: ["Atta"]).body
      == short_key_at("la-selva", "frogs", only: ["Atta"]).body
    expect separate_at("la-selva", "frogs", "Oophaga pumilio", "Dendrobates auratus", only: [""])
        .status()
      == 400
    expect ask_at("la-selva", "toads", "/separate?first=a&second=b&only=c").status() == 404
  })
}

const two_ingas: List<Text> = ["Inga alba", "Inga vera"]

// The key parts plants in flower by their spikes, and those in fruit by their pods.
fn set_up_ingas() {
  _ = put_key(
    admin(),
    "ingas",
    "1: 2 | 3; 2: Inga alba | Inga vera; 3: Inga alba minor | Inga vera",
  )
  _ = put_reserve(admin(), "la-selva", [])
  others: List<Text> = ["Inga alba minor", "Inga alba (Sw.) Willd.", "Inga albatrina"]
  _ = change_list(admin(), "la-selva", add: two_ingas + others)
}

test "choosing a species chooses its listed subspecies too, each under its own name" {
  with_server(() => {
    set_up_ingas()
    key = short_key_at("la-selva", "ingas", only: two_ingas)
    expect key.int_at("questions.size") == 3
    expect key.json_at("questions.2.answers.0")
      == `{"text":"ingas3a","to":{"species":"Inga alba minor"}}`
    expect key.json_at("unreachable") == `["Inga alba (Sw.) Willd."]`

    found = separate_at("la-selva", "ingas", "Inga alba minor", "Inga vera", only: two_ingas)
    expect found.int_at("question.number") == 3
    expect found.json_at("question") == key.json_at("questions.2")
  })
}

test "choosing a subspecies doesn't choose its species" {
  with_server(() => {
    set_up_ingas()
    key = ask_at("la-selva", "ingas", "?only=Inga+alba+minor&only=Inga+vera")
    expect key.int_at("questions.size") == 2 and key.json_at("unreachable") == "[]"
    expect key.json_at("questions.0.answers.0") == `{"text":"ingas1a","to":{"species":"Inga vera"}}`
  })
}

const repeat_only: Str = "repeat `only` for each species, with no brackets"

test "a choice that's sent with brackets is refused, and doesn't get the whole reserve's key" {
  with_server(() => {
    set_up_ingas()
    for rest in [
      "?only[]=Inga+alba",
      "?only%5B0%5D=Inga+alba&only=Inga+vera",
      "/separate?first=Inga+alba&second=Inga+vera&only[]=Inga+alba",
    ] {
      refused = ask_at("la-selva", "ingas", rest)
      expect refused.status() == 400
      expect refused.text_at("error") == repeat_only
    }

    expect ask_at("la-selva", "ingas", "/names?only[]=x").body == names_at("la-selva", "ingas").body
    expect ask_at("la-selva", "ingas", "?utm_source=x").body
      == short_key_at("la-selva", "ingas").body
  })
}

test "brackets are blamed after a bad value, but before a stranger or a key that isn't there" {
  with_server(() => {
    set_up_ingas()
    empty = ask_at("la-selva", "ingas", "?only[]=x&only=")
    expect empty.status() == 400 and empty.text_at("field") == "only"

    for (key, query) in [("ingas", "?only[]=x&only=Atta"), ("toads", "?only[]=x")] {
      refused = ask_at("la-selva", key, query)
      expect refused.status() == 400 and refused.text_at("error") == repeat_only
    }
  })
}

fn partly_escaped(text: Str, edit rng: Rng) -> Text {
  text.bytes
    .map(byte => match rng.below(4) {
      0 => "%{Int(byte).hex(2).upper_ascii()}"
      1 => "%{Int(byte).hex(2).lower_ascii()}"
      else => "{Char(byte)}"
    })
    .join("")
}

test "a parameter is refused just if its name begins with only[, however it's sent" (seed: u64) {
  set_time_limit(120s)
  with_server(() => {
    var rng = random.new(seed)
    set_up_ingas()
    for start in [
      "only[", "only[", "only[", "only]", "only_[", "Only[", "lonly[", "a=only[", "a?only[",
    ] {
      parameter = partly_escaped(start, edit rng)
        + pick(edit rng, ["", "]", "0]", "%5D", "a][b]", "%zz", "%FF]"])
        + pick(edit rng, ["", "=", "=Inga+alba", "=%zz"])

      for path in [
        "?a=1", "?only=Inga+vera", "/separate?first=Inga+alba&second=Inga+vera", "/names?",
      ] {
        (route, query) = path.cut('?')
        reply = ask_at("la-selva", "ingas", pick(edit rng, [
          "{path}&{parameter}",
          "{route}?{parameter}&{query else ""}",
        ]))
        if start == "only[" and route != "/names" {
          expect reply.status() == 400
          expect reply.text_at("error") == repeat_only
        } else {
          expect reply.status() == 200 and reply.body == ask_at("la-selva", "ingas", path).body
        }
      }
    }
  })
}

test "classes that choose at once each get their own key" {
  with_server(() => {
    set_up_walk()
    alone = List.filled_by(
      5,
      count => short_key_at("la-selva", "frogs", only: listed_frogs[..count]).body,
    )
    expect Set.of(alone).size == 5
    expect tasks
      .map_index(
        20,
        i => short_key_at("la-selva", "frogs", only: listed_frogs[..i % 5]).body == alone[i % 5],
      )
      .all(is_own => is_own)
  })
}
