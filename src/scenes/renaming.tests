// Renaming a species: removing it, and keeping its old name as an other name.
import tasks
import server/scenarios { Reply, TestClient }
import /src/main { with_server }
import ./client {
  add_account, admin, change_list, list_at, other_names_at, put_key, put_reserve, short_key_at,
}
import ./set_up { older_frogs, older_names, set_up_frog_lists, set_up_two_toads }

with main

// Rhinella marina has two other names. Returns the ranger.
fn set_up_toads() -> TestClient {
  rafa = add_account("rafa", "ranger")
  _ = put_reserve(admin(), "la-selva", ["rafa"])
  _ = change_list(rafa, "la-selva", add: ["Incilius coniferus", "Rhinella marina"], add_names: [
    ("Bufo agua", "Rhinella marina"),
    ("Bufo marinus", "Rhinella marina"),
  ])
  rafa
}

// Renames Rhinella marina and keeps its old name. The request may change other names too.
fn rename_marina(
  client: TestClient,
  to: Text,
  add_names: List<(Text, Text)> = [],
  remove_names: List<Text> = [],
) -> Reply {
  kept: (Text, Text) = ("Rhinella marina", to)
  change_list(client, "la-selva", [to], ["Rhinella marina"], [kept] + add_names, remove_names)
}

fn other_names_for(reserve: Str, species: Text) -> List<Text> {
  other_names_at(reserve).filter(pair => pair.1 == species).map(pair => copy pair.0)
}

test "a species that's renamed and keeps its old name keeps its other names too" {
  with_server(() => {
    rafa = set_up_toads()
    _ = put_key(admin(), "frogs", "1: Bufo marinus | Incilius coniferus")

    // The second time, it's a retry.
    for _ in 0..2 {
      renamed = rename_marina(rafa, "Rhinella horribilis")
      expect renamed.status() == 200 and renamed.int_at("species_count") == 2
      expect other_names_for("la-selva", "Rhinella horribilis")
        == ["Bufo agua", "Bufo marinus", "Rhinella marina"]
      expect short_key_at("la-selva", "frogs").json_at("questions.0.answers.0.to")
        == `{"species":"Rhinella horribilis"}`
    }
  })
}

test "a name that's removed while its species is renamed doesn't pass on" {
  with_server(() => {
    expect rename_marina(set_up_toads(), "Rhinella horribilis", remove_names: ["Bufo agua"])
        .status()
      == 200
    expect other_names_at("la-selva")
      == [("Bufo marinus", "Rhinella horribilis"), ("Rhinella marina", "Rhinella horribilis")]
  })
}

test "a name that's given to another species while its own is renamed goes to the other" {
  with_server(() => {
    moved: (Text, Text) = ("Bufo agua", "Incilius coniferus")
    expect rename_marina(set_up_toads(), "Rhinella horribilis", add_names: [moved]).status() == 200
    expect other_names_for("la-selva", "Incilius coniferus") == ["Bufo agua"]
    expect other_names_for("la-selva", "Rhinella horribilis") == ["Bufo marinus", "Rhinella marina"]
  })
}

test "a species that's renamed to one of its other names keeps the rest" {
  with_server(() => {
    expect rename_marina(set_up_toads(), "Bufo marinus").status() == 200
    expect other_names_at("la-selva")
      == [("Bufo agua", "Bufo marinus"), ("Rhinella marina", "Bufo marinus")]
  })
}

test "a species that's merged with another passes on its names, even one that's in `remove`" {
  also_removed: List<Text> = if each(false, true) { ["Bufo marinus"] } else { [] }
  with_server(() => {
    set_up_two_toads()
    merged = change_list(
      admin(),
      "la-selva",
      remove: also_removed + ["Rhinella marina"],
      add_names: [("Rhinella marina", "Rhinella horribilis")],
    )

    expect merged.status() == 200 and merged.body == `{"species_count":1}`
    expect list_at("la-selva") == `["Rhinella horribilis"]`
    expect other_names_at("la-selva") == [
      ("Bufo horribilis", "Rhinella horribilis"),
      ("Bufo marinus", "Rhinella horribilis"),
      ("Rhinella marina", "Rhinella horribilis"),
    ]
  })
}

test "a species that's replaced without keeping its old name loses its other names" {
  with_server(() => {
    replaced =
      change_list(set_up_toads(), "la-selva", ["Rhinella horribilis"], remove: ["Rhinella marina"])
    expect replaced.status() == 200 and other_names_at("la-selva").is_empty()
  })
}

test "one request can move a name, respell one, or swap it with its species" {
  with_server(() => {
    (rafa, _) = set_up_frog_lists()
    _ = change_list(rafa, "la-selva", add_names: older_names)
    _ = change_list(
      rafa,
      "la-selva",
      add: ["Dendrobates pumilio"],
      remove: ["Oophaga pumilio", "Bufo coniferus"],
      add_names: [
        ("Bufo marinus", "Incilius coniferus"),
        ("bufo CONIFERUS", "Incilius coniferus"),
        ("Oophaga pumilio", "Dendrobates pumilio"),
      ],
      remove_names: ["BUFO marinus", "Rhinella horribilis", "Rana marina"],
    )

    expect list_at("la-selva")
      == `["Dendrobates auratus","Dendrobates pumilio","Incilius coniferus","Rhinella horribilis"]`
    expect other_names_at("la-selva") == [
      ("bufo CONIFERUS", "Incilius coniferus"),
      ("Bufo marinus", "Incilius coniferus"),
      ("Oophaga pumilio", "Dendrobates pumilio"),
    ]
  })
}

test "other names follow a species that's respelled or renamed, and go when it's removed" {
  with_server(() => {
    (rafa, _) = set_up_frog_lists()
    _ = put_key(admin(), "frogs", older_frogs)
    _ = change_list(rafa, "la-selva", add_names: older_names)

    _ = change_list(rafa, "la-selva", add: ["OOPHAGA pumilio"])
    expect other_names_at("la-selva")[2] == ("Dendrobates pumilio", "OOPHAGA pumilio")
    expect short_key_at("la-selva", "frogs").text_at("questions.2.answers.0.to.species")
      == "OOPHAGA pumilio"

    _ = change_list(
      rafa,
      "la-selva",
      add: ["Rhinella marina"],
      remove: ["Rhinella horribilis"],
      add_names: [("Bufo marinus", "Rhinella marina"), ("Rhinella horribilis", "Rhinella marina")],
    )
    expect short_key_at("la-selva", "frogs").text_at("questions.1.answers.0.to.species")
      == "Rhinella marina"

    _ = change_list(rafa, "la-selva", remove: ["Incilius coniferus"])
    expect other_names_at("la-selva").map(pair => copy pair.0)
      == ["Bufo marinus", "Dendrobates pumilio", "Rhinella horribilis"]
    expect short_key_at("la-selva", "frogs").int_at("questions.size") == 2
    expect short_key_at("la-selva", "frogs").text_at("questions.0.answers.0.to.species")
      == "Rhinella marina"

    _ = change_list(rafa, "la-selva", add: ["Incilius coniferus"])
    expect short_key_at("la-selva", "frogs").json_at("unreachable") == `["Incilius coniferus"]`
  })
}

test "a name that's added while its species is renamed is refused, or else passes on" {
  renamer = each(0, 1)
  with_server(() => {
    rafa = set_up_toads()
    statuses = tasks.map_index(2, i => {
      if i == renamer { return rename_marina(rafa, "Rhinella horribilis").status() }
      change_list(admin(), "la-selva", add_names: [("Rana marina", "Rhinella marina")]).status()
    })

    expect statuses[renamer] == 200 and statuses[1 - renamer] is 200 | 422
    added: List<Text> = if statuses[1 - renamer] == 200 { ["Rana marina"] } else { [] }
    expect other_names_for("la-selva", "Rhinella horribilis")
      == ["Bufo agua", "Bufo marinus"] + added + ["Rhinella marina"]
  })
}

fn swap_bufo_and_rhinella() -> Reply {
  change_list(admin(), "selva", ["Rhinella"], remove: ["Bufo"], add_names: [("Bufo", "Rhinella")])
}

test "a species is renamed whole or not at all, and that's safe to send again" {
  set_time_limit(120s)
  with_server(() => {
    _ = put_reserve(admin(), "selva", [])
    _ = change_list(admin(), "selva", add: ["Bufo"], add_names: [("Rhinella", "Bufo")])

    reply = simulate(() => swap_bufo_and_rhinella())
    saved = (list_at("selva"), other_names_at("selva"))
    expect saved == (`["Rhinella"]`, [("Bufo", "Rhinella")])
      or (saved == (`["Bufo"]`, [("Rhinella", "Bufo")]) and reply.end is not :status(200))

    expect swap_bufo_and_rhinella().status() == 200
    expect (list_at("selva"), other_names_at("selva")) == (`["Rhinella"]`, [("Bufo", "Rhinella")])
  })
}
