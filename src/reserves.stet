// The reserves, which the admin sets up, and their lists of species, which their rangers keep.
import error
import json { Json }
import sql { Row }
import server/db { Page, Tx }
import server/http { SignedIn, Staff }
import server/owned
import server/row
import server/verbs { Verbs }
import ./access { Reader, Reserve }
import ./names { Name, NewName, Slug }

const max_species = 50_000

pub fn add_routes(edit router: http.Router<Text>) {
  router.read("GET /reserves", list_reserves)
  router.change("PUT /reserves/:id", save_reserve)
  router.change("DELETE /reserves/:id", delete_reserve)
  router.query("GET /reserves/:id/species", list_species)
  router.with(http.Options { max_body: 2_000_000, cpu: 1s }, group => {
    group.change("PATCH /reserves/:id/species", change_species)
  })
}

fn list_reserves(_: Reader, paging: owned.Wanted<100>) -> Page<Reserve> {
  db.page<Reserve>(access.all_reserves(), "id", paging.page())
}

data NewReserve is Json { name: NewName, rangers: List<Slug> }

// Adds a reserve, or replaces its name and its rangers and keeps its list.
fn save_reserve(admin: Staff<Text>, edit tx: Tx, id: Slug, new: NewReserve) -> http.Response {
  rangers = tx.all<Text>("""
    select id from {access.accounts(admin)}
    where role = 'ranger' and id = any({new.rangers}) order by id
    """)
  error.check(
    rangers.size == Set.of(new.rangers).size,
    "each of the rangers needs a ranger's account",
  )

  is_new = tx.find<Reserve>(access.all_reserves(), id) is none
  tx.execute("""
    insert into {access.reserves_for_admin(admin)} (id, name, rangers)
    values ({id}, {new.name}, {rangers}::text[])
    on conflict (id) do update set name = excluded.name, rangers = excluded.rangers
    """)
  http.json(if is_new { 201 } else { 200 }, json.encode(Reserve { id, name: new.name, rangers }))
}

fn delete_reserve(admin: Staff<Text>, edit tx: Tx, id: Slug) {
  tx.must_change("delete from {access.reserves_for_admin(admin)} where id = {id}")
}

// A reserve's species in alphabetical order. It fails with 404 if there's no such reserve.
pub fn species_of(edit tx: Tx, reserve_id: Str) -> List<Text> {
  if tx.find<Reserve>(access.all_reserves(), reserve_id) is none {
    fail error.not_found("there's no such reserve")
  }

  tx.all<Text>("select name from {access.species_at(reserve_id)} order by id collate \"C\"")
}

data SpeciesList is Json { species: List<Text> }

fn list_species(_: Reader, edit tx: Tx, id: Slug) -> SpeciesList {
  SpeciesList { species: species_of(edit tx, id) }
}

data ListChange is Json { add: List<NewName> = [], remove: List<Name> = [] }
data ListSize is Json { species_count: Int }
data Listed is Row { reserve_id: Text, id: Text, name: Text }

// A ranger sends what has changed, and not the whole list, so as not to undo a colleague's work.
// Adding a species that's there already replaces its spelling.
fn change_species(caller: SignedIn<Text>, edit tx: Tx, id: Slug, change: ListChange) -> ListSize {
  list = access.species_kept_by(caller, edit tx, id)

  added = Map.of(change.add, name => (names.species_id(name), copy name))
  removed = change.remove.map(name => names.species_id(name))
  error.check(not removed.any(gone => added.has(gone)), "a species can't be both added and removed")

  tx.execute("delete from {list} where id = any({removed + added.keys()})")
  _ = tx.insert_all(list, added.map((species_id, name) => Listed {
    reserve_id: id,
    id: species_id,
    name,
  }))

  species_count = row.required(tx.one<Int>("select count(*) from {list}"))
  if species_count > max_species {
    fail error.conflict("a list holds up to {max_species} species", code: "list_full")
  }

  ListSize { species_count }
}
