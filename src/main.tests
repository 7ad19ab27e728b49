// What has to hold across the server's routes. The tests of each subject are in scenes/.
import json { Json }
import sql
import tasks
import server/access_test { Customer }
import server/scenarios { TestClient, anonymous, set_peer, wait }
import server/test_db
import ./scenes/client {
  add_account, admin, change_list, put_key, put_reserve, separate_at, short_key_at,
}
import ./scenes/set_up { set_up_selva }

with main

// ## Health and pages
test "anyone can see that the server is up" {
  with_server(() => { expect anonymous().get("/healthz").status() == 200 })
}

data Item is Json { id: Text }
data Page is Json { items: List<Item>, next: Text? }

test "the keys and the reserves come 100 to a page" {
  (path, letter) = each(("/keys", "k"), ("/reserves", "r"))
  rows: Sql = """
    insert into original_key (id, title, specialist, questions, links)
    select to_char(n, '"k"FM000'), 'K', 'admin', '[]', array[]::text[]
    from generate_series(1, 101) n;
    insert into reserve
    select to_char(n, '"r"FM000'), 'R', array[]::text[] from generate_series(1, 101) n
    """
  with_saved(rows, () => {
    items = List.filled_by(101, i => Item { id: "{letter}{(i + 1).zero_pad(3)}" })
    first = json.decode<Page>(anonymous().get(path).body)
    expect first.items == items[..100]

    after = first.next else panic("there's another page")
    last = json.decode<Page>(anonymous().get("{path}?after={after.percent_encode()}").body)
    expect last.items == items[100..] and last.next is none
  })
}

// ## Crowds
fn from_address(address: Str) -> TestClient { anonymous().with_header("x-forwarded-for", address) }

// How long it takes to get a good reply from an address that has asked for nothing else.
fn time_to_get(path: Str) -> Duration {
  began = Clock.monotonic()
  expect from_address("203.0.113.1").get(path).status() == 200
  Clock.monotonic() - began
}

const public_reads: List<Text> = [
  "/keys",
  "/keys/frogs",
  "/reserves",
  "/reserves/selva/species",
  "/reserves/selva/keys/animals",
  "/reserves/selva/keys/animals/separate?first=Hyla&second=Rana",
  "/reserves/selva/keys/animals/names",
]

// Computing takes none of a scene's time, so a slow database stands in for a large library.
test "a crowd at one address is served, and doesn't hold up another, whatever either reads" {
  set_time_limit(120s)
  (crowded, wanted) = (each(public_reads), each(public_reads))
  with_server(behind_proxy: true, () => {
    set_up_selva()
    set_peer("sql", :slow(100ms))
    alone = time_to_get(wanted)

    _ = tasks.map_index(101, i => {
      if i < 100 {
        expect from_address("198.51.100.1").get(crowded).status() == 200
      } else {
        wait(500ms)
        expect time_to_get(wanted) <= alone + 1s
      }
    })
  })
}

// ## Who may change what, on every route
// A reserve and a key, and people who have no right to one or both of them.
fn set_up_reserve(name: Str) -> Customer {
  (author, keeper) =
    (add_account("{name}-author", "specialist"), add_account("{name}-keeper", "ranger"))
  (rival, visitor) =
    (add_account("{name}-rival", "specialist"), add_account("{name}-visitor", "ranger"))
  (key, reserve) = ("{name}-frogs", "{name}-selva")
  _ = put_key(author, key, "1: 2 | @toads; 2: Hyla | Rana")
  _ = put_reserve(admin(), reserve, ["{name}-keeper"])
  _ = put_reserve(admin(), "{name}-cahuita", ["{name}-visitor"])
  _ = change_list(keeper, reserve, add: ["Atta", "Hyla", "Rana"])
  _ = change_list(keeper, reserve, add: ["Boa"], remove: ["Atta"])
  _ = change_list(keeper, reserve, add_names: [("Lithobates", "Rana")], remove_names: ["Hylella"])
  _ = short_key_at(reserve, key, only: ["Hyla"])
  _ = separate_at(reserve, key, "Hyla", "Rana")

  Customer {
    people: [author, keeper, rival, visitor],
    staff: [admin()],
    staff_only: ["/accounts/*", "PUT DELETE /reserves/:id"],
    never_changes: [
      (
        [keeper, rival, visitor],
        "select id, title, specialist, questions::text, links from original_key where id = {key}",
      ),
      ([keeper, visitor], "select id, title, specialist, questions::text, links from original_key"),
      ([author, rival, visitor], "select * from local_species where reserve_id = {reserve}"),
      ([author, rival], "select * from local_species"),
      ([author, keeper, rival, visitor], "select * from reserve"),
      ([author, keeper, rival, visitor], "select id, role, token_hash::text from account"),
    ],
  }
}

test "no route lets anyone change a key, a list, a reserve or an account that isn't theirs" {
  set_time_limit(5m)

  // Everyone uses one library, and anyone may read the keys and the lists.
  access_test.run(
    scene => with_server(scene),
    set_up_reserve,
    [:shared("/*"), :shared_reply("GET /keys/*"), :shared_reply("GET /reserves/*")],
    read_rows: test_db.rows,
  )
}
