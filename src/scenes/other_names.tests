// The other names that rangers give their reserve's species.
import json
import sql
import tasks
import server/scenarios { anonymous }
import /src/main { with_saved, with_server }
import ./client {
  add_account, admin, change_list, list_at, other_names, other_names_at, put_reserve,
}
import ./set_up { listed_frogs, older_names, set_up_frog_lists, set_up_two_toads }

with main

test "a ranger gives species other names, for their own reserve alone" {
  with_server(() => {
    (rafa, _) = set_up_frog_lists()
    expect change_list(rafa, "la-selva", add_names: older_names).body == `{"species_count":4}`
    expect list_at("la-selva") == json.encode(listed_frogs)
    expect other_names_at("la-selva") == [
      ("Bufo coniferus", "Incilius coniferus"),
      ("Bufo marinus", "Rhinella horribilis"),
      ("Dendrobates pumilio", "Oophaga pumilio"),
    ]
    expect other_names_at("tirimbina").is_empty()

    _ = admin().delete("/reserves/la-selva")
    _ = put_reserve(admin(), "la-selva", [])
    expect anonymous().get("/reserves/la-selva/species").body == `{"species":[],"other_names":[]}`
  })
}

test "a refusal says which name is at fault, and changes nothing" {
  with_server(() => {
    (rafa, tina) = set_up_frog_lists()
    _ = change_list(rafa, "la-selva", add_names: older_names)
    before = anonymous().get("/reserves/la-selva/species").body
    puma: List<Text> = ["Smilisca puma"]

    for pair in [
      ("BUFO marinus", "Incilius coniferus"),
      ("Oophaga pumilio", "Oophaga pumilio"),
      ("Oophaga pumilio", "Smilisca puma"),
      ("smilisca puma", "Oophaga pumilio"),
      ("HYLA puma", "Oophaga pumilio"),
    ] {
      taken = change_list(rafa, "la-selva", add: puma, add_names: [("Hyla puma", puma[0]), pair])
      expect taken.status() == 409 and taken.text_at("code") == "name_taken"
      expect taken.text_at("error") == "{pair.0} already stands for a species"
      expect taken.text_at("field") == "add_names[1].name"
    }

    listed = change_list(rafa, "la-selva", add: puma + ["Bufo coniferus"])
    expect listed.status() == 409
      and listed.body
        == `{"error":"Bufo coniferus already stands for a species","code":"name_taken","field":"add[1]"}`

    for species in ["Bufo marinus", "Rhinella horribilis", "Oophaga pumilio L.", `{name}`] {
      absent = change_list(
        rafa,
        "la-selva",
        add: puma,
        remove: ["Rhinella horribilis"],
        add_names: [("Rana marina", species)],
      )
      expect absent.status() == 422 and absent.text_at("code") == "not_local"
      expect absent.text_at("error")
        == "{species} isn't a listed species, so Rana marina can't stand for it"
      expect absent.text_at("field") == "add_names[0].species"
    }

    chained = change_list(rafa, "la-selva", add: puma, add_names: [("Rana marina", "Bufo marinus")])
    expect chained.status() == 422 and chained.text_at("code") == "not_local"

    blank = change_list(rafa, "la-selva", add: puma, add_names: [("\u{200b}", "Oophaga pumilio")])
    expect blank.status() == 400 and blank.text_at("field") == "add_names[0].name"

    for client in [tina, add_account("sara", "specialist")] {
      expect change_list(client, "la-selva", add: puma, add_names: [("Hyla puma", puma[0])])
          .status()
        == 403
      expect change_list(client, "la-selva", remove_names: ["Bufo marinus"]).status() == 403
    }

    expect anonymous().get("/reserves/la-selva/species").body == before
  })
}

test "a species that isn't listed is blamed before a name that's taken" {
  with_server(() => {
    set_up_two_toads()
    before = anonymous().get("/reserves/la-selva/species").body

    both = change_list(admin(), "la-selva", add: ["Bufo marinus"], add_names: [
      ("Hyla puma", "Smilisca puma"),
    ])
    expect both.status() == 422 and both.text_at("code") == "not_local"
    expect both.text_at("field") == "add_names[0].species"

    taken = change_list(admin(), "la-selva", add: ["Bufo marinus"])
    expect taken.status() == 409 and taken.text_at("code") == "name_taken"
    expect taken.text_at("field") == "add[0]"
    expect anonymous().get("/reserves/la-selva/species").body == before
  })
}

test "when two rangers give one name to different species at once, only one of them does" {
  is_listed = each(false, true)
  with_server(() => {
    (rafa, tina) = set_up_frog_lists()
    _ = put_reserve(admin(), "la-selva", ["rafa", "tina"])
    statuses = tasks.map_index(2, i => {
      if i == 1 and is_listed {
        return change_list(tina, "la-selva", add: ["Bufo marinus"]).status()
      }

      change_list([rafa, tina][i], "la-selva", add_names: [("Bufo marinus", listed_frogs[i])])
        .status()
    })

    expect statuses.sorted() == [200, 409]
    winner = if statuses[0] == 200 { 0 } else { 1 }
    is_species = is_listed and winner == 1
    expect list_at("la-selva").contains("Bufo marinus") == is_species
    expect other_names_at("la-selva").map(pair => copy pair.1)
      == if is_species { [] } else { [listed_frogs[winner]] }
  })
}

test "a name that's added while its species is removed isn't left behind" {
  remover = each(0, 1)
  with_server(() => {
    (rafa, tina) = set_up_frog_lists()
    _ = put_reserve(admin(), "la-selva", ["rafa", "tina"])
    statuses = tasks.map_index(2, i => {
      if i == remover {
        return change_list(tina, "la-selva", remove: ["Oophaga pumilio"]).status()
      }

      change_list(rafa, "la-selva", add_names: [("Dendrobates pumilio", "Oophaga pumilio")])
        .status()
    })

    expect statuses[remover] == 200 and statuses[1 - remover] is 200 | 422
    expect other_names_at("la-selva").is_empty()
  })
}

test "an older list has no other names" {
  older: Sql = """
    insert into reserve values ('selva', 'Selva', array[]::text[]);
    insert into local_species values ('selva', 'boa', 'Boa')
    """
  with_saved(older, migrations: 5, () => {
    expect anonymous().get("/reserves/selva/species").body == `{"species":["Boa"],"other_names":[]}`
  })
}
