// Asking for a reserve's short key.
import json
import tasks
import server/scenarios { becomes_true, kill, set_peer, start }
import /src/main { with_server }
import /src/samples { questions_of }
import ./client { admin, change_list, put_key, short_key_at }
import ./set_up { set_up_selva }

with main

test "anyone gets a reserve's short key" {
  with_server(() => {
    set_up_selva()
    expect short_key_at("selva", "animals").body
      == [
        `{"start":{"question":1},"questions":[`,
        `{"number":1,"text":"animals1?","source":{"key":"animals","question":1},"answers":[`,
        `{"text":"animals1a","to":{"question":2}},{"text":"animals1b","to":{"species":"Boa"}}]},`,
        `{"number":2,"text":"frogs2?","source":{"key":"frogs","question":2},"answers":[`,
        `{"text":"frogs2a","to":{"species":"Hyla"}},{"text":"frogs2b","to":{"species":"Rana"}}]}],`,
        `"unreachable":["Bufo"],"undecided":[],"missing_keys":["toads"],"cut_links":[]}`,
      ].join("")

    expect short_key_at("selva", "toads").text_at("error") == "there's no such key"
    expect short_key_at("mars", "frogs").text_at("error") == "there's no such reserve"
  })
}

test "a short key follows each change to the keys and the list, and outlasts a restart" {
  with_server(() => {
    set_up_selva()
    _ = put_key(admin(), "toads", "1: Bufo | Rhinella")
    kill()
    start([])
    expect short_key_at("selva", "animals").json_at("unreachable") == "[]"
    expect short_key_at("selva", "animals").int_at("questions.size") == 3

    _ = admin().delete("/keys/frogs")
    expect short_key_at("selva", "animals").json_at("start") == `{"species":"Boa"}`
    expect short_key_at("selva", "animals").json_at("missing_keys") == `["frogs"]`

    _ = change_list(admin(), "selva", remove: ["Boa"])
    expect short_key_at("selva", "animals").json_at("start") == "null"
  })
}

test "a class that asks while a ranger changes the list gets whole keys, from before or after" {
  with_server(() => {
    set_up_selva()
    before = short_key_at("selva", "animals").body
    replies = tasks.map_index(20, i => {
      if i == 10 {
        _ = change_list(admin(), "selva", add: ["Atta"], remove: ["Rana"])
      }

      short_key_at("selva", "animals").body
    })

    after = short_key_at("selva", "animals").body
    expect before != after and replies.all(body => body == before or body == after)
  })
}

test "wording comes back exactly as it was written" {
  with_server(() => {
    wording = " Hojas ≥ 5 cm,\n\"pecíolo\" \\ <b>\u{1} e\u{301} 🌿 "
    var questions = questions_of("animals", "1: Boa | Hyla")
    questions[0].text = wording
    questions[0].answers[1].text = wording

    set_up_selva()
    body = json.object().put("title", "Animales").put("questions", questions).finish()
    expect admin().put("/keys/animals", body).status() == 200
    expect short_key_at("selva", "animals").text_at("questions.0.text") == wording
    expect short_key_at("selva", "animals").text_at("questions.0.answers.1.text") == wording

    refused = admin().put("/keys/animals", body.replace(`\u0001`, `\u0000`))
    expect refused.status() == 400 and refused.contains("NUL character")
  })
}

test "short keys come back after the database has been down" {
  with_server(() => {
    set_up_selva()
    before = short_key_at("selva", "animals").body

    // That's more requests than there are turns, so none may keep its turn when it fails.
    set_peer("sql", :down)
    expect tasks
      .map_index(8, _ => short_key_at("selva", "animals").status())
      .all(status => status == 503)
    set_peer("sql", :ok)
    expect becomes_true(1m, () => short_key_at("selva", "animals").body == before)
  })
}
