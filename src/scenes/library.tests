// Saving and reading the original keys.
import json
import sql
import tasks
import server/scenarios { anonymous }
import /src/main { with_saved, with_server }
import /src/samples { questions_of }
import ./client { add_account, admin, put_key }

with main

test "a specialist adds, replaces and deletes a key, and anyone reads it" {
  with_server(() => {
    sara = add_account("sara", "specialist")
    expect put_key(sara, "frogs", "1: @toads | Hyla").status() == 201
    expect anonymous().get("/keys").json_at("items")
      == `[{"id":"frogs","title":"Key to frogs","specialist":"sara","links":["toads"]}]`

    expect put_key(sara, "frogs", "1: Rana | 2; 2: Hyla | Bufo").status() == 200
    expect anonymous().get("/keys/frogs").json_at("questions")
      == json.encode(questions_of("frogs", "1: Rana | 2; 2: Hyla | Bufo"))

    expect sara.delete("/keys/frogs").status() == 204
    expect sara.delete("/keys/frogs").status() == 404
    expect anonymous().get("/keys/frogs").status() == 404
  })
}

test "only a key's specialist or the admin changes it" {
  // The access test below only gets one of these kinds of answer through.
  other = each("1: Boa | Hyla", "1: @toads | Hyla", "1: 2 | Hyla; 2: Boa | Rana")
  with_server(() => {
    (sara, rafa) = (add_account("sara", "specialist"), add_account("rafa", "ranger"))
    _ = put_key(sara, "frogs", "1: Rana | Hyla")
    before = anonymous().get("/keys/frogs").body

    for (client, status) in [
      (anonymous(), 401),
      (rafa, 403),
      (add_account("sol", "specialist"), 403),
    ] {
      expect put_key(client, "frogs", other).status() == status
      expect client.delete("/keys/frogs").status() == status
    }

    expect put_key(rafa, "snakes", "1: Boa | Bothrops").status() == 403
    expect anonymous().get("/keys/frogs").body == before
    expect put_key(admin(), "frogs", "1: Bufo | Hyla").text_at("specialist") == "sara"
  })
}

test "when two specialists add the same key at once, only one gets it" {
  with_server(() => {
    clients = [add_account("sara", "specialist"), add_account("sol", "specialist")]
    statuses = tasks.map_index(2, i => put_key(clients[i], "frogs", "1: Rana | Hyla").status())
    expect statuses.sorted() == [201, 403]
  })
}

test "a flawed key is refused, and the reply says why" {
  with_server(() => {
    for (shorthand, reason) in [
      ("1: 7 | Hyla", "an answer leads to question 7, which isn't there"),
      ("1: Boa | Hyla; 1: Bufo | Rana", "two questions have the number 1"),
      ("1: Boa | Hyla; 2: Bufo | Rana", "question 2 can't be reached from the first"),
      ("1: 2 | Hyla; 2: 1 | Rana", "question 1 leads back to itself"),
    ] {
      refused = put_key(admin(), "frogs", shorthand)
      expect refused.status() == 400 and refused.text_at("code") == "flawed_key"
      expect refused.text_at("error") == reason
    }

    answer = `{"text":"green","to":{"species":"Hyla"}}`
    blank = `{"text":" ","to":{"species":"Rana"}}`
    for questions in [
      "",
      "\{\"number\":1,\"answers\":[{answer}]}",
      "\{\"number\":1,\"answers\":[{answer},{blank}]}",
    ] {
      body = `{"title":"Frogs","questions":[` + questions + "]}"
      expect admin().put("/keys/frogs", body).status() == 400
    }

    expect anonymous().get("/keys").int_at("items.size") == 0
  })
}

const hairy_twice: Str = """
  [\{"number":1,"answers":[
    \{"text":"Leaves hairy","to":\{"species":"Inga"}},
    \{"text":"Leaves hairy","to":\{"species":"Piper"}},
    \{"text":"Leaves smooth","to":\{"species":"Ficus"}}]}]
  """

test "a key is refused if two answers of a question read the same" {
  with_server(() => {
    refused = admin().put("/keys/trees", `{"title":"Trees","questions":` + hairy_twice + "}")
    expect refused.status() == 400
    expect refused.text_at("error") == "two answers of question 1 read the same"
    expect anonymous().get("/keys/trees").status() == 404
  })
}

test "a full library takes no more keys, but its keys can still be mended" {
  full: Sql = """
    insert into original_key (id, title, specialist, questions, links)
    select 'k' || n, 'K', 'admin', '[]', array[]::text[] from generate_series(1, 10000) n
    """
  with_saved(full, () => {
    expect put_key(admin(), "frogs", "1: Rana | Hyla").text_at("code") == "library_full"
    expect anonymous().get("/keys/frogs").status() == 404
    expect put_key(admin(), "k1", "1: Rana | Hyla").status() == 200
  })
}
