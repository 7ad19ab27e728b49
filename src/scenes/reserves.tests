// Setting up reserves, and keeping their lists of species.
import json
import sql
import tasks
import unicode
import server/scenarios { anonymous }
import server/test_db
import /src/database
import /src/main { with_saved, with_server }
import /src/names
import ./client { add_account, admin, change_list, list_at, put_reserve }

with main

test "only the admin sets up a reserve, and its rangers have to be rangers" {
  with_server(() => {
    (rafa, _) = (add_account("rafa", "ranger"), add_account("sara", "specialist"))
    expect put_reserve(rafa, "selva", ["rafa"]).status() == 403
    expect put_reserve(admin(), "selva", ["sara"]).status() == 400
    expect put_reserve(admin(), "selva", ["nobody"]).status() == 400
    expect put_reserve(admin(), "selva", ["rafa", "rafa"]).status() == 201
    expect anonymous().get("/reserves").json_at("items")
      == `[{"id":"selva","name":"The selva","rangers":["rafa"]}]`

    _ = change_list(rafa, "selva", add: ["Hyla"])
    expect rafa.delete("/reserves/selva").status() == 403
    expect admin().delete("/reserves/selva").status() == 204
    expect anonymous().get("/reserves/selva/species").status() == 404
    expect put_reserve(admin(), "selva", []).status() == 201
    expect list_at("selva") == "[]"
  })
}

test "a list has each species once, however it's typed" {
  with_server(() => {
    _ = put_reserve(admin(), "selva", [])
    added = change_list(admin(), "selva", add: ["Inga alba", "boa  Imperator", "INGA ALBA", "Atta"])
    expect added.int_at("species_count") == 3

    _ = change_list(admin(), "selva", add: ["Boa imperator", "Inga alba"], remove: [
      "atta ", "Rana",
    ])
    expect list_at("selva") == `["Boa imperator","Inga alba"]`
    expect change_list(admin(), "selva", add: ["Rana"], remove: ["rana"]).status() == 400
    expect change_list(admin(), "selva", add: [" "]).status() == 400
    expect change_list(admin(), "nowhere", add: ["Rana"]).status() == 404
  })
}

test "an older list's species get the ids that they'd have now, and each is listed once" {
  older: Sql = """
    insert into reserve values ('selva', 'Selva', array[]::text[]), ('osa', 'Osa', array[]::text[]);
    insert into local_species values
      ('osa', '\u{feff}boa', '\u{feff}Boa'),
      ('selva', '\u{feff}boa', '\u{feff}Boa'),
      ('selva', 'boa', 'BOA'),
      ('selva', 'hy\u{ad}la', 'Hy\u{ad}la'),
      ('selva', 'hyla\u{200b}', 'Hyla\u{200b}'),
      ('selva', '\u{200b} inga \u{200b} alba', '\u{200b} Inga \u{200b} alba'),
      ('selva', 'isoe\u{ad}\u{308}tes', 'Isoe\u{ad}\u{308}tes')
    """
  with_saved(older, migrations: 4, () => {
    for row in test_db.rows("select id, name from local_species") {
      expect row[0] == row[1].map(name => names.species_id(name))
    }

    expect list_at("osa") == json.encode(["\u{feff}Boa"])
    expect change_list(admin(), "selva", remove: ["Hyla", "Isoëtes"]).status() == 200
    expect list_at("selva") == json.encode(["BOA", "\u{200b} Inga \u{200b} alba"])

    matched = test_db.rows("""
      select code from generate_series(1, 1114111) code
      where code not between 55296 and 57343 and chr(code) ~ {database.invisible} order by code
      """)
    var ignored = List<List<Text?>>()
    for code in 1..=1_114_111 {
      if Char.of(u32(code)) is some(char) and unicode.is_default_ignorable(char) {
        ignored.push(["{code}"])
      }
    }

    expect matched == ignored
  })
}

test "a ranger changes only their own reserve's list, and only while they're posted there" {
  with_server(() => {
    (rafa, rita) = (add_account("rafa", "ranger"), add_account("rita", "ranger"))
    _ = (put_reserve(admin(), "selva", ["rafa"]), put_reserve(admin(), "cahuita", ["rita"]))
    _ = change_list(rafa, "selva", add: ["Hyla"])

    expect change_list(rita, "cahuita", remove: ["Hyla"]).status() == 200
    expect change_list(rita, "selva", remove: ["Hyla"]).status() == 403
    expect change_list(add_account("sara", "specialist"), "selva", remove: ["Hyla"]).status() == 403
    expect change_list(anonymous(), "selva", remove: ["Hyla"]).status() == 401

    expect put_reserve(admin(), "selva", ["rita"]).status() == 200
    expect change_list(rafa, "selva", remove: ["Hyla"]).status() == 403
    expect list_at("selva") == `["Hyla"]`
  })
}

test "rangers who add species at once lose none of them" {
  with_server(() => {
    rangers = [add_account("rafa", "ranger"), add_account("rita", "ranger")]
    _ = put_reserve(admin(), "selva", ["rafa", "rita"])
    statuses =
      tasks.map_index(2, i => change_list(rangers[i], "selva", add: ["Boa", "Inga {i}"]).status())
    expect statuses == [200, 200]
    expect list_at("selva") == `["Boa","Inga 0","Inga 1"]`
  })
}

test "a change to a list is saved whole or not at all, and is safe to send again" {
  set_time_limit(120s)
  with_server(() => {
    _ = put_reserve(admin(), "selva", [])
    _ = change_list(admin(), "selva", add: ["Atta", "Boa"])

    reply = simulate(() => change_list(admin(), "selva", add: ["Boa", "Hyla"], remove: ["Atta"]))
    list = list_at("selva")
    expect list == `["Boa","Hyla"]` or (list == `["Atta","Boa"]` and reply.end is not :status(200))

    expect change_list(admin(), "selva", add: ["Boa", "Hyla"], remove: ["Atta"]).status() == 200
    expect list_at("selva") == `["Boa","Hyla"]`
  })
}
