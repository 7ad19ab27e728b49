// Makes drawn requests of the server, and compares it with a model of what has been saved.
import json
import random { Rng }
import server/scenarios { TestClient, anonymous }
import /src/checklist { Checklist, OtherName }
import /src/key_names
import /src/main { with_server }
import /src/original { LinkedKey }
import /src/reserve_key
import /src/reserves { SpeciesList }
import /src/samples { pick, questions_of }
import /src/separate { Separation }
import /src/short_key { ShortKey }
import ./client {
  add_account, admin, change_list, names_at, put_key, put_reserve, separate_at, short_key_at,
}
import ./list_model { ModelChange, ModelList }

with main

// What has been saved so far. The proofs start from these, so this tests the way to and from them:
// who may save what, fetching the keys that a reader can come to, and the reply's JSON.
data Saved {
  specialist_of: Map<Text, Text> = Map(),  // By key.
  keys: Map<Text, LinkedKey> = Map(),
  ranger_at: Map<Text, Text> = Map(),   // By reserve.
  lists: Map<Text, ModelList> = Map(),  // By reserve.
}

const model_keys: List<Text> = ["a", "b", "c", "d"]
const model_reserves: List<Text> = ["selva", "cahuita"]

const model_species: List<Text> = [
  "Atta", "ATTA", "Boa", "boa", "Hyla", "Inga alba", "Inga Alba", "Inga alba L.",
]

fn Saved.save_key(edit self, edit rng: Rng, who: Str, client: TestClient) {
  id = pick(edit rng, model_keys)
  var places = List<Text>()
  for _ in 0..3 {
    is_link = rng.below(2) == 0
    places.push(
      if is_link { "@{pick(edit rng, model_keys)}" } else { pick(edit rng, model_species) }
    )
  }

  shorthand = "1: {places[0]} | 2; 2: {places[1]} | {places[2]}"
  status = put_key(client, id, shorthand).status()
  if not @may_change_key(who, id) {
    expect status == 403
    return
  }

  expect status == if @keys.has(id) { 200 } else { 201 }
  _ = @specialist_of.get_or_insert(id, who)
  @keys[id] = LinkedKey { id, questions: questions_of(id, shorthand) }
}

fn Saved.may_change_key(self, who: Str, id: Str) -> Bool {
  who == "admin" or (who is "sara" | "sol" and (@specialist_of.get(id) else who) == who)
}

fn Saved.delete_key(edit self, edit rng: Rng, who: Str, client: TestClient) {
  id = pick(edit rng, model_keys)
  status = client.delete("/keys/{id}").status()
  if not @may_change_key(who, id) {
    expect status == 403
    return
  }

  expect status == if @keys.has(id) { 204 } else { 404 }
  _ = (@keys.swap_remove(id), @specialist_of.swap_remove(id))
}

// Usually none or one.
fn some_names(edit rng: Rng, one_in: Int) -> List<Text> {
  var picked = List<Text>()
  while picked.size < 2 and rng.below(one_in) == 0 { picked.push(pick(edit rng, model_species)) }
  picked
}

// Each name that a reserve knows, and its species, in lower case.
fn meanings_at(reserve: Str) -> Map<Text, Text> {
  saved = json.decode<SpeciesList>(anonymous().get("/reserves/{reserve}/species").body)
  known = saved.species.map(species => OtherName { name: species, species }) + saved.other_names
  Map.of(known, pair => (pair.name.lower_ascii(), pair.species.lower_ascii()))
}

// This doesn't ask the model. A name that the change doesn't mention means what its species' old
// name now does, and so is only lost if that one is.
fn expect_no_name_lost(before: Map<Text, Text>, after: Map<Text, Text>, change: ModelChange) {
  for name, species in before {
    if not change.mentions(name) { expect after.get(name) == after.get(species) }
  }
}

fn Saved.change_species(edit self, edit rng: Rng, who: Str, client: TestClient) {
  reserve = pick(edit rng, model_reserves)
  var list = @lists[reserve]
  add = some_names(edit rng, one_in: 2)
  likely = list.species.values() + add + [pick(edit rng, model_species)]
  var change = ModelChange {
    add,
    remove: some_names(edit rng, one_in: 4),
    add_names: some_names(edit rng, one_in: 2).map(name => (copy name, pick(edit rng, likely))),
    remove_names: some_names(edit rng, one_in: 3),
  }

  // It may also rename a species that has other names, or merge it with another.
  for pair in list.other_names.values() {
    if rng.below(4) > 0 { continue }
    change.remove.push(pair.species)
    change.add_names.push((pair.species.upper_ascii(), pick(edit rng, likely)))
  }

  before = meanings_at(reserve)
  reply =
    change_list(client, reserve, change.add, change.remove, change.add_names, change.remove_names)
  expect_no_name_lost(before, meanings_at(reserve), change)

  is_allowed = who == "admin" or @ranger_at[reserve] == who
  expect reply.status() == if is_allowed { list.apply(change) } else { 403 }
  if reply.status() == 200 { @lists[reserve] = list }
  expect anonymous().get("/reserves/{reserve}/species").body
    == json.encode(@lists[reserve].served())
}

fn Saved.post_ranger(edit self, reserve: Text, ranger: Text) {
  expect put_reserve(admin(), reserve, [ranger]).status()
    == if @lists.has(reserve) { 200 } else { 201 }
  @ranger_at[reserve] = ranger
  _ = @lists.get_or_insert(reserve, ModelList {})
}

fn Saved.expect_short_key(self, reserve: Text, start: Text) {
  reply = short_key_at(reserve, start)
  if not @keys.has(start) {
    expect reply.status() == 404
    return
  }

  SpeciesList { species: local, other_names: pairs } = @lists[reserve].served()
  list = Checklist.of(local, pairs)
  expect names_at(reserve, start).body == json.encode(key_names.of(@keys.values(), start, list))

  made = reserve_key.of(@keys.values(), start, list)
  expect json.decode<ShortKey>(reply.body) == made.short
  expect reply.json_at("missing_keys") == json.encode(made.warnings.missing_keys)
  if local.size < 2 { return }

  (first, second) = (local[0], local[local.size - 1])
  advice = separate_at(reserve, start, first.upper_ascii(), second)
  if separate.best(made.short, first, second) is some(found) {
    expect json.decode<Separation>(advice.body) == found

    // Any other field of a short key is a warning, which applies to its questions too.
    for field in json.parse(reply.body).root().entries() {
      if field.name is "start" | "questions" | "unreachable" { continue }
      expect advice.json_at(field.name) == field.value.json()
    }
  } else {
    expect advice.text_at("code") == "unreachable"
  }
}

test "each short key is made from what those with the right have saved" (seed: u64) {
  set_time_limit(120s)
  with_server(() => {
    var rng = random.new(seed), saved = Saved {}, clients = Map.of_pairs([(copy "admin", admin())])
    for id in ["sara", "sol"] { clients[id] = add_account(id, "specialist") }
    for id in ["rafa", "rita"] { clients[id] = add_account(id, "ranger") }
    saved.post_ranger("selva", "rafa")
    saved.post_ranger("cahuita", "rita")

    for step in 1..=40 {
      who = pick(edit rng, clients.keys())
      match rng.below(12) {
        0 => saved.post_ranger(pick(edit rng, model_reserves), pick(edit rng, ["rafa", "rita"]))
        1 => saved.delete_key(edit rng, who, clients[who])
        2..=5 => saved.save_key(edit rng, who, clients[who])
        else => saved.change_species(edit rng, who, clients[who])
      }

      if step % 4 == 0 {
        saved.expect_short_key(pick(edit rng, model_reserves), pick(edit rng, model_keys))
      }
    }
  })
}

test "a list and its other names follow each change, or else stay as they were" (seed: u64) {
  set_time_limit(120s)
  with_server(() => {
    var rng = random.new(seed), saved = Saved {}
    _ = add_account("rafa", "ranger")
    for reserve in model_reserves { saved.post_ranger(reserve, "rafa") }
    for _ in 0..3 { saved.save_key(edit rng, "admin", admin()) }

    for step in 1..=40 {
      saved.change_species(edit rng, "admin", admin())
      if step % 10 == 0 {
        saved.expect_short_key(pick(edit rng, model_reserves), pick(edit rng, saved.keys.keys()))
      }
    }
  })
}
