// The routes that follow keys for a reserve. A short key is worked out for each request, so it's
// never out of date.
import error
import format
import json { Json }
import server/db
import server/http
import server/slots
import server/verbs { Verbs }
import ./access { Reader }
import ./checklist { Checklist }
import ./key_names
import ./library { SavedKey }
import ./names { Name, Slug }
import ./only { OnlyQuery, Wanted }
import ./original { LinkedKey }
import ./refusals
import ./reserve_key { ReserveKey, Warnings }
import ./reserves { SpeciesList }
import ./separate { Separation }

pub fn add_routes(edit router: http.Router<Text>) {
  // A request that holds a turn can't run past `cpu`, so that's as long as its time limit. The long
  // work is in `compute`, and doesn't hold up its core.
  router.with(http.Options { cpu: 30s, memory: 1 << 30 }, group => {
    group.with_errors(refusals.quote_names, quoting => {
      quoting.read("GET /reserves/:reserve/keys/:key", show_short_key)
      quoting.read("GET /reserves/:reserve/keys/:key/separate", show_separation)
    })

    group.read("GET /reserves/:reserve/keys/:key/names", show_names)
  })
}

// ## What each route works from
// The keys and the list as they were at one moment.
data Sources { start: Text, keys: List<SavedKey>, local: SpeciesList }

fn Sources.linked_keys(self) -> List<LinkedKey> { @keys.map(key => key.decoded()) }
fn Sources.checklist(self) -> Checklist { Checklist.of(@local.species, @local.other_names) }

fn Sources.reserve_key(self, list: Checklist) -> ReserveKey {
  reserve_key.of(@linked_keys(), @start, list)
}

// A request holds all of its keys in memory, so a crowd has to take turns before it reads them. One
// address can't have every turn, so its crowd doesn't keep the others waiting.
const max_turns = 8
const max_turns_per_address = 6

// Waits for a turn, until the request's own time limit. Then it reads the sources, and replies with
// what `work` makes of them.
fn reply_with<T: Json>(
  request: http.Request,
  reserve: Str,
  key: Str,
  work: pure fn(Sources) -> T fails error.Error,
) -> http.Response {
  body = slots.run_when_free("short_keys", () => max_turns, forever, max_turns_per_address, () => {
    sources = read_sources(reserve, key)
    request.compute(() => json.encode(work(sources)))
  })

  http.json(200, body else fail error.unavailable("too many short keys are waiting"))
}

fn read_sources(reserve: Str, key: Str) -> Sources {
  db.snapshot(tx => Sources {
    start: key,
    local: reserves.list_of(edit tx, reserve),
    keys: library.keys_reached_from(edit tx, key),
  })
}

// A reply that's taken from a short key, with that key's warnings after its own fields.
data Warned<T> { reply: format.Flat<T>, warnings: format.Flat<Warnings> }
Warned<T: Json> is Json

fn with_warnings<T>(take reply: T, take warnings: Warnings) -> Warned<T> {
  Warned { reply: format.Flat(reply), warnings: format.Flat(warnings) }
}

// ## The routes
fn show_short_key(
  _: Reader,
  request: http.Request,
  reserve: Slug,
  key: Slug,
  only: OnlyQuery,
) -> http.Response {
  wanted = only.checked(request)
  reply_with(request, reserve, key, sources => {
    ReserveKey { short, warnings } = take sources.reserve_key(wanted.narrow(sources.checklist()))
    with_warnings(short, warnings)
  })
}

fn show_names(_: Reader, request: http.Request, reserve: Slug, key: Slug) -> http.Response {
  reply_with(request, reserve, key, sources => {
    key_names.of(sources.linked_keys(), key, sources.checklist())
  })
}

data Confused is http.Query { first: Name, second: Name }

fn show_separation(
  _: Reader,
  request: http.Request,
  reserve: Slug,
  key: Slug,
  confused: Confused,
  only: OnlyQuery,
) -> http.Response {
  wanted = only.checked(request)
  reply_with(request, reserve, key, sources => sources.separation(confused, wanted))
}

fn Sources.separation(self, confused: Confused, wanted: Wanted) -> Warned<Separation> {
  list = wanted.narrow(@checklist())
  first = as_listed(list, confused.first, "first")
  second = as_listed(list, confused.second, "second")
  error.check(first != second, "those are the same species", code: "same_species")

  ReserveKey { short, warnings } = take @reserve_key(list)
  if short.unreachable.has(first) { fail unreachable("first") }
  if short.unreachable.has(second) { fail unreachable("second") }

  // The library refuses answers that read the same, but may have older keys with them.
  found = separate.best(short, first, second)
    else fail error.new(422, "this key has the same words for both", code: "same_wording")
  with_warnings(found, warnings)
}

fn as_listed(list: Checklist, name: Text, which: Literal) -> Text {
  species = list.species_for(name)
    else fail refusals.not_local("the {which} species isn't on the reserve's list")
  if list.left_out.has(species) {
    fail refusals.not_local("the {which} species isn't among those chosen")
  }

  species
}

fn unreachable(which: Literal) -> error.Error {
  error.new(422, "this key doesn't reach the {which} species", code: "unreachable")
}
