// Asking for the question that separates two species.
import sql
import /src/main { with_saved, with_server }
import ./client { admin, ask_at, change_list, put_key, put_reserve, separate_at, short_key_at }
import ./set_up { set_up_selva }

with main

test "anyone gets the question that separates two species, numbered as in the short key" {
  with_server(() => {
    set_up_selva()
    found = separate_at("selva", "animals", "RANA", "hyla")
    expect found.json_at("question") == short_key_at("selva", "animals").json_at("questions.1")
    expect found.json_at("answers_for_first") == `["frogs2b"]`
    expect found.json_at("answers_for_second") == `["frogs2a"]`
    expect found.json_at("route") == `[{"question":1,"answer":"animals1a"}]`
    expect found.json_at("cut_links") == "[]"
  })
}

// Without the key to snakes, the first answer seems to rule out a boa.
test "the question for two species warns of a missing key, which could lead to either" {
  with_server(() => {
    set_up_selva()
    _ = put_key(admin(), "animals", "1: 2 | Boa; 2: Hyla | @snakes")
    _ = put_key(admin(), "snakes", "1: Boa | Bothrops")
    expect separate_at("selva", "animals", "Hyla", "Boa").int_at("question.source.question") == 2

    _ = admin().delete("/keys/snakes")
    found = separate_at("selva", "animals", "Hyla", "Boa")
    expect found.json_at("answers_for_first") == `["animals1a"]`
    expect found.json_at("missing_keys") == `["snakes"]`
  })
}

test "when no question separates two species, the reply says why" {
  with_server(() => {
    set_up_selva()
    expect ask_at("selva", "animals", "/separate?first=Boa").status() == 400
    expect separate_at("selva", "animals", "Boa", "boa").text_at("code") == "same_species"
    expect separate_at("selva", "animals", "Atta", "Boa").text_at("error")
      == "the first species isn't on the reserve's list"
    expect separate_at("selva", "animals", "Boa", "Bufo").text_at("error")
      == "this key doesn't reach the second species"
  })
}

test "an older key with the same words for two species is served, but doesn't separate them" {
  older: Sql = """
    insert into original_key (id, title, specialist, links, questions)
    values ('animals', 'Animals', 'admin', array[]::text[], '[\{"number":1,"answers":[
      \{"text":"Green","to":\{"species":"Hyla"}},
      \{"text":"Green","to":\{"species":"Rana"}},
      \{"text":"Brown","to":\{"species":"Bufo"}}]}]')
    """
  with_saved(older, () => {
    _ = put_reserve(admin(), "selva", [])
    _ = change_list(admin(), "selva", add: ["Bufo", "Hyla", "Rana"])
    expect short_key_at("selva", "animals").int_at("questions.0.answers.size") == 3

    refused = separate_at("selva", "animals", "Hyla", "Rana")
    expect refused.status() == 422 and refused.text_at("code") == "same_wording"
    expect separate_at("selva", "animals", "Hyla", "Bufo").json_at("answers_for_first")
      == `["Green"]`
  })
}
