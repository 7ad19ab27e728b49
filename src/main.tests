// These tests run the real server beside an empty database, on a simulated network and clock.
import json
import random { Rng }
import tasks
import server/access_test { Customer }
import server/scenarios { TestClient, anonymous, set_peer, wait }
import server/test_db
import ./checklist { Checklist, OtherName }
import ./follow { LinkedKey }
import ./key_names
import ./reserve_key
import ./reserves { SpeciesList }
import ./samples { pick, questions_of }
import ./separate { Separation }
import ./short_key { ShortKey }
import ./scenes/client {
  add_account, admin, change_list, names_at, other_names, put_key, put_reserve, separate_at,
  short_key_at,
}
import ./scenes/set_up { set_up_selva }

with main

// ## Crowds
fn from_address(address: Str) -> TestClient { anonymous().with_header("x-forwarded-for", address) }

// How long it takes to get a good reply from an address that has asked for nothing else.
fn time_to_get(path: Str) -> Duration {
  began = Clock.monotonic()
  expect from_address("203.0.113.1").get(path).status() == 200
  Clock.monotonic() - began
}

const public_reads: List<Text> = [
  "/keys",
  "/keys/frogs",
  "/reserves",
  "/reserves/selva/species",
  "/reserves/selva/keys/animals",
  "/reserves/selva/keys/animals/separate?first=Hyla&second=Rana",
  "/reserves/selva/keys/animals/names",
]

// Computing takes none of a scene's time, so a slow database stands in for a large library.
test "a crowd at one address is served, and doesn't hold up another, whatever either reads" {
  set_time_limit(120s)
  (crowded, wanted) = (each(public_reads), each(public_reads))
  with_server(behind_proxy: true, () => {
    set_up_selva()
    set_peer("sql", :slow(100ms))
    alone = time_to_get(wanted)

    _ = tasks.map_index(101, i => {
      if i < 100 {
        expect from_address("198.51.100.1").get(crowded).status() == 200
      } else {
        wait(500ms)
        expect time_to_get(wanted) <= alone + 1s
      }
    })
  })
}

// ## Who may change what, on every route
// A reserve and a key, and people who have no right to one or both of them.
fn set_up_reserve(name: Str) -> Customer {
  (author, keeper) =
    (add_account("{name}-author", "specialist"), add_account("{name}-keeper", "ranger"))
  (rival, visitor) =
    (add_account("{name}-rival", "specialist"), add_account("{name}-visitor", "ranger"))
  (key, reserve) = ("{name}-frogs", "{name}-selva")
  _ = put_key(author, key, "1: 2 | @toads; 2: Hyla | Rana")
  _ = put_reserve(admin(), reserve, ["{name}-keeper"])
  _ = put_reserve(admin(), "{name}-cahuita", ["{name}-visitor"])
  _ = change_list(keeper, reserve, add: ["Atta", "Hyla", "Rana"])
  _ = change_list(keeper, reserve, add: ["Boa"], remove: ["Atta"])
  _ = change_list(keeper, reserve, add_names: [("Lithobates", "Rana")], remove_names: ["Hylella"])
  _ = short_key_at(reserve, key, only: ["Hyla"])
  _ = separate_at(reserve, key, "Hyla", "Rana")

  Customer {
    people: [author, keeper, rival, visitor],
    staff: [admin()],
    staff_only: ["/accounts/*", "PUT DELETE /reserves/:id"],
    never_changes: [
      (
        [keeper, rival, visitor],
        "select id, title, specialist, questions::text, links from original_key where id = {key}",
      ),
      ([keeper, visitor], "select id, title, specialist, questions::text, links from original_key"),
      ([author, rival, visitor], "select * from local_species where reserve_id = {reserve}"),
      ([author, rival], "select * from local_species"),
      ([author, keeper, rival, visitor], "select * from reserve"),
      ([author, keeper, rival, visitor], "select id, role, token_hash::text from account"),
    ],
  }
}

test "no route lets anyone change a key, a list, a reserve or an account that isn't theirs" {
  set_time_limit(5m)

  // Everyone uses one library, and anyone may read the keys and the lists.
  access_test.run(
    scene => with_server(scene),
    set_up_reserve,
    [:shared("/*"), :shared_reply("GET /keys/*"), :shared_reply("GET /reserves/*")],
    read_rows: test_db.rows,
  )
}

// ## The server against a model
// What has been saved so far. The proofs start from these, so this tests the way to and from them:
// who may save what, fetching the keys that a reader can come to, and the reply's JSON.
data Saved {
  specialist_of: Map<Text, Text> = Map(),  // By key.
  keys: Map<Text, LinkedKey> = Map(),
  ranger_at: Map<Text, Text> = Map(),   // By reserve.
  lists: Map<Text, ModelList> = Map(),  // By reserve.
}

// Both are by the name in lower case.
data ModelList { species: Map<Text, Text> = Map(), other_names: Map<Text, OtherName> = Map() }

const model_keys: List<Text> = ["a", "b", "c", "d"]
const model_reserves: List<Text> = ["selva", "cahuita"]

const model_species: List<Text> = [
  "Atta", "ATTA", "Boa", "boa", "Hyla", "Inga alba", "Inga Alba", "Inga alba L.",
]

fn Saved.save_key(edit self, edit rng: Rng, who: Str, client: TestClient) {
  id = pick(edit rng, model_keys)
  var places = List<Text>()
  for _ in 0..3 {
    is_link = rng.below(2) == 0
    places.push(
      if is_link { "@{pick(edit rng, model_keys)}" } else { pick(edit rng, model_species) }
    )
  }

  shorthand = "1: {places[0]} | 2; 2: {places[1]} | {places[2]}"
  status = put_key(client, id, shorthand).status()
  if not @may_change_key(who, id) {
    expect status == 403
    return
  }

  expect status == if @keys.has(id) { 200 } else { 201 }
  _ = @specialist_of.get_or_insert(id, who)
  @keys[id] = LinkedKey { id, questions: questions_of(id, shorthand) }
}

fn Saved.may_change_key(self, who: Str, id: Str) -> Bool {
  who == "admin" or (who is "sara" | "sol" and (@specialist_of.get(id) else who) == who)
}

fn Saved.delete_key(edit self, edit rng: Rng, who: Str, client: TestClient) {
  id = pick(edit rng, model_keys)
  status = client.delete("/keys/{id}").status()
  if not @may_change_key(who, id) {
    expect status == 403
    return
  }

  expect status == if @keys.has(id) { 204 } else { 404 }
  _ = (@keys.swap_remove(id), @specialist_of.swap_remove(id))
}

data ModelChange {
  add: List<Text>,
  remove: List<Text>,
  add_names: List<(Text, Text)>,
  remove_names: List<Text>,
}

// Whether it says what becomes of this other name.
fn ModelChange.mentions(self, name: Str) -> Bool {
  said = @add + @remove_names + @add_names.map(pair => copy pair.0)
  said.any(each => each.equals_no_case_ascii(name))
}

// Returns the reply's status. Unless that's 200, the list may be half changed.
fn ModelList.apply(edit self, change: ModelChange) -> Int {
  if change.add.any(name => change.remove.any(gone => gone.equals_no_case_ascii(name))) {
    return 400
  }

  for name in change.remove_names { _ = @other_names.swap_remove(name.lower_ascii()) }
  for name in change.remove {
    _ = @species.swap_remove(name.lower_ascii())
    heir = change.add_names.first_where(pair => pair.0.equals_no_case_ascii(name))?.1
    for pair in @other_names.values().filter(each => each.species.equals_no_case_ascii(name)) {
      _ = @other_names.swap_remove(pair.name.lower_ascii())
      if heir is some(species) and not change.mentions(pair.name) {
        @other_names[pair.name.lower_ascii()] = OtherName { name: pair.name, species }
      }
    }
  }

  for name in change.add { @species[name.lower_ascii()] = name }
  pairs = @other_names.values() + other_names(change.add_names)
  if pairs.any(pair => not @species.has(pair.species.lower_ascii())) { return 422 }

  for pair in pairs {
    same = pairs.filter(other => other.name.equals_no_case_ascii(pair.name))
    if @species.has(pair.name.lower_ascii())
        or same.any(other => not other.species.equals_no_case_ascii(pair.species)) {
      return 409
    }

    species = @species[pair.species.lower_ascii()]
    @other_names[pair.name.lower_ascii()] = OtherName { name: pair.name, species }
  }

  200
}

fn ModelList.served(self) -> SpeciesList {
  SpeciesList {
    species: @species.values().sorted_by(name => name.lower_ascii()),
    other_names: @other_names.values().sorted_by(pair => pair.name.lower_ascii()),
  }
}

// Usually none or one.
fn some_names(edit rng: Rng, one_in: Int) -> List<Text> {
  var picked = List<Text>()
  while picked.size < 2 and rng.below(one_in) == 0 { picked.push(pick(edit rng, model_species)) }
  picked
}

// Each name that a reserve knows, and its species, in lower case.
fn meanings_at(reserve: Str) -> Map<Text, Text> {
  saved = json.decode<SpeciesList>(anonymous().get("/reserves/{reserve}/species").body)
  known = saved.species.map(species => OtherName { name: species, species }) + saved.other_names
  Map.of(known, pair => (pair.name.lower_ascii(), pair.species.lower_ascii()))
}

// This doesn't ask the model. A name that the change doesn't mention means what its species' old
// name now does, and so is only lost if that one is.
fn expect_no_name_lost(before: Map<Text, Text>, after: Map<Text, Text>, change: ModelChange) {
  for name, species in before {
    if not change.mentions(name) { expect after.get(name) == after.get(species) }
  }
}

fn Saved.change_species(edit self, edit rng: Rng, who: Str, client: TestClient) {
  reserve = pick(edit rng, model_reserves)
  var list = @lists[reserve]
  add = some_names(edit rng, one_in: 2)
  likely = list.species.values() + add + [pick(edit rng, model_species)]
  var change = ModelChange {
    add,
    remove: some_names(edit rng, one_in: 4),
    add_names: some_names(edit rng, one_in: 2).map(name => (copy name, pick(edit rng, likely))),
    remove_names: some_names(edit rng, one_in: 3),
  }

  // It may also rename a species that has other names, or merge it with another.
  for pair in list.other_names.values() {
    if rng.below(4) > 0 { continue }
    change.remove.push(pair.species)
    change.add_names.push((pair.species.upper_ascii(), pick(edit rng, likely)))
  }

  before = meanings_at(reserve)
  reply =
    change_list(client, reserve, change.add, change.remove, change.add_names, change.remove_names)
  expect_no_name_lost(before, meanings_at(reserve), change)

  is_allowed = who == "admin" or @ranger_at[reserve] == who
  expect reply.status() == if is_allowed { list.apply(change) } else { 403 }
  if reply.status() == 200 { @lists[reserve] = list }
  expect anonymous().get("/reserves/{reserve}/species").body
    == json.encode(@lists[reserve].served())
}

fn Saved.post_ranger(edit self, reserve: Text, ranger: Text) {
  expect put_reserve(admin(), reserve, [ranger]).status()
    == if @lists.has(reserve) { 200 } else { 201 }
  @ranger_at[reserve] = ranger
  _ = @lists.get_or_insert(reserve, ModelList {})
}

fn Saved.expect_short_key(self, reserve: Text, start: Text) {
  reply = short_key_at(reserve, start)
  if not @keys.has(start) {
    expect reply.status() == 404
    return
  }

  SpeciesList { species: local, other_names: pairs } = @lists[reserve].served()
  list = Checklist.of(local, pairs)
  expect names_at(reserve, start).body == json.encode(key_names.of(@keys.values(), start, list))

  made = reserve_key.of(@keys.values(), start, list)
  expect json.decode<ShortKey>(reply.body) == made.short
  expect reply.json_at("missing_keys") == json.encode(made.missing_keys)
  if local.size < 2 { return }

  (first, second) = (local[0], local[local.size - 1])
  advice = separate_at(reserve, start, first.upper_ascii(), second)
  if separate.best(made.short, first, second) is some(found) {
    expect json.decode<Separation>(advice.body) == found

    // Any other field of a short key is a warning, which applies to its questions too.
    for field in json.parse(reply.body).root().entries() {
      if field.name is "start" | "questions" | "unreachable" { continue }
      expect advice.json_at(field.name) == field.value.json()
    }
  } else {
    expect advice.text_at("code") == "unreachable"
  }
}

test "each short key is made from what those with the right have saved" (seed: u64) {
  set_time_limit(120s)
  with_server(() => {
    var rng = random.new(seed), saved = Saved {}, clients = Map.of_pairs([(copy "admin", admin())])
    for id in ["sara", "sol"] { clients[id] = add_account(id, "specialist") }
    for id in ["rafa", "rita"] { clients[id] = add_account(id, "ranger") }
    saved.post_ranger("selva", "rafa")
    saved.post_ranger("cahuita", "rita")

    for step in 1..=40 {
      who = pick(edit rng, clients.keys())
      match rng.below(12) {
        0 => saved.post_ranger(pick(edit rng, model_reserves), pick(edit rng, ["rafa", "rita"]))
        1 => saved.delete_key(edit rng, who, clients[who])
        2..=5 => saved.save_key(edit rng, who, clients[who])
        else => saved.change_species(edit rng, who, clients[who])
      }

      if step % 4 == 0 {
        saved.expect_short_key(pick(edit rng, model_reserves), pick(edit rng, model_keys))
      }
    }
  })
}

test "a list and its other names follow each change, or else stay as they were" (seed: u64) {
  set_time_limit(120s)
  with_server(() => {
    var rng = random.new(seed), saved = Saved {}
    _ = add_account("rafa", "ranger")
    for reserve in model_reserves { saved.post_ranger(reserve, "rafa") }
    for _ in 0..3 { saved.save_key(edit rng, "admin", admin()) }

    for step in 1..=40 {
      saved.change_species(edit rng, "admin", admin())
      if step % 10 == 0 {
        saved.expect_short_key(pick(edit rng, model_reserves), pick(edit rng, saved.keys.keys()))
      }
    }
  })
}
