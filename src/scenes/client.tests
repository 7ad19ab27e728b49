// The requests that scenes send.
import json
import server/scenarios { Reply, TestClient, anonymous, as_user }
import /src/checklist { OtherName }
import /src/main { admin_token }
import /src/samples { questions_of }

// ## Accounts
pub fn with_token(id: Str, token: Str) -> TestClient {
  as_user(id).with_header("authorization", "Bearer {token}")
}

pub fn admin() -> TestClient { with_token("admin", admin_token) }

pub fn account_json(id: Str, role: Str) -> Text {
  json.object().put("id", id).put("role", role).finish()
}

pub fn add_account(id: Str, role: Str) -> TestClient {
  with_token(id, admin().post("/accounts", account_json(id, role)).text_at("token"))
}

// ## Keys
pub fn put_key(client: TestClient, id: Str, shorthand: Str) -> Reply {
  body = json.object().put("title", "Key to {id}").put("questions", questions_of(id, shorthand))
  client.put("/keys/{id}", body.finish())
}

// ## Reserves and their lists
pub fn put_reserve(client: TestClient, id: Str, rangers: List<Text>) -> Reply {
  client.put(
    "/reserves/{id}",
    json.object().put("name", "The {id}").put("rangers", rangers).finish(),
  )
}

pub fn change_list(
  client: TestClient,
  id: Str,
  add: List<Text> = [],
  remove: List<Text> = [],
  add_names: List<(Text, Text)> = [],
  remove_names: List<Text> = [],
) -> Reply {
  var body = json.object().put("add", add).put("remove", remove)
  if add_names.size > 0 { body = body.put("add_names", other_names(add_names)) }
  if remove_names.size > 0 { body = body.put("remove_names", remove_names) }
  client.patch("/reserves/{id}/species", body.finish())
}

// Each pair has a name and then its species.
pub fn other_names(pairs: [(Text, Text)]) -> List<OtherName> {
  pairs.map(((name, species)) => OtherName { name, species })
}

pub fn list_at(id: Str) -> Text { anonymous().get("/reserves/{id}/species").json_at("species") }

pub fn other_names_at(id: Str) -> List<(Text, Text)> {
  pairs = anonymous().get("/reserves/{id}/species").json_at("other_names")
  json.decode<List<OtherName>>(pairs).map(pair => (copy pair.name, copy pair.species))
}

// ## Keys at a reserve
// Asks about a key at a reserve. `rest` goes after the key's id in the URL, just as it is.
pub fn ask_at(reserve: Str, key: Str, rest: Str) -> Reply {
  anonymous().get("/reserves/{reserve}/keys/{key}{rest}")
}

pub fn short_key_at(reserve: Str, key: Str, only: [Text] = []) -> Reply {
  ask_at(reserve, key, query_of(parameters("only", only)))
}

pub fn separate_at(reserve: Str, key: Str, first: Text, second: Text, only: [Text] = []) -> Reply {
  confused = parameters("first", [first]) + parameters("second", [second])
  ask_at(reserve, key, "/separate" + query_of(confused + parameters("only", only)))
}

pub fn names_at(reserve: Str, key: Str) -> Reply { ask_at(reserve, key, "/names") }

fn parameters(name: Str, values: [Text]) -> List<Text> {
  values.map(value => "{name}={value.percent_encode()}")
}

fn query_of(parts: [Text]) -> Text {
  if parts.is_empty() { "" } else { "?{parts.join("&")}" }
}
