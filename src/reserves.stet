// The reserves, which the admin sets up, and their lists of species, which their rangers keep.
import error
import json { Json }
import sql { Row }
import server/db { Page, Tx }
import server/http { SignedIn, Staff }
import server/owned
import server/row
import server/verbs { Verbs }
import ./access { Reader, Reserve }
import ./checklist { OtherName }
import ./known { SavedName }
import ./list_change { ListChange, Removals }
import ./names { NewName, Slug }
import ./refusals

const max_species = 50_000
const max_other_names = 50_000

pub fn add_routes(edit router: http.Router<Text>) {
  router.read("GET /reserves", list_reserves)
  router.change("PUT /reserves/:id", save_reserve)
  router.change("DELETE /reserves/:id", delete_reserve)

  // The fullest list is a reply of 45 MB.
  router.with(http.Options { cpu: 5s, memory: 1 << 30 }, group => {
    group.query("GET /reserves/:id/species", list_species)
  })

  router.with(http.Options { max_body: 2_000_000, cpu: 1s }, group => {
    group.with_errors(refusals.quote_names, quoting => {
      quoting.change("PATCH /reserves/:id/species", change_species)
    })
  })
}

// ## Reserves
fn list_reserves(_: Reader, paging: owned.Wanted<100>) -> Page<Reserve> {
  db.page<Reserve>(access.all_reserves(), "id", paging.page())
}

data NewReserve is Json { name: NewName, rangers: List<Slug> }

// Adds a reserve, or replaces its name and its rangers and keeps its list.
fn save_reserve(admin: Staff<Text>, edit tx: Tx, id: Slug, new: NewReserve) -> http.Response {
  rangers = tx.all<Text>("""
    select id from {access.accounts(admin)}
    where role = 'ranger' and id = any({new.rangers}) order by id
    """)
  error.check(
    rangers.size == Set.of(new.rangers).size,
    "each of the rangers needs a ranger's account",
  )

  is_new = tx.find<Reserve>(access.all_reserves(), id) is none
  tx.execute("""
    insert into {access.reserves_for_admin(admin)} (id, name, rangers)
    values ({id}, {new.name}, {rangers}::text[])
    on conflict (id) do update set name = excluded.name, rangers = excluded.rangers
    """)
  http.json(if is_new { 201 } else { 200 }, json.encode(Reserve { id, name: new.name, rangers }))
}

fn delete_reserve(admin: Staff<Text>, edit tx: Tx, id: Slug) {
  tx.must_change("delete from {access.reserves_for_admin(admin)} where id = {id}")
}

// ## Reading a list
pub data SpeciesList is Json { species: List<Text>, other_names: List<OtherName> }

// A reserve's names in alphabetical order. It fails with 404 if there's no such reserve.
pub fn list_of(edit tx: Tx, reserve_id: Str) -> SpeciesList {
  if tx.find<Reserve>(access.all_reserves(), reserve_id) is none {
    fail error.not_found("there's no such reserve")
  }

  rows =
    tx.all<SavedName>("select * from {access.species_at(reserve_id)} order by id collate \"C\"")
  var listed = Map<Text, Text>()
  for saved in rows {
    if saved.other_name_of is none { listed[saved.id] = saved.name }
  }

  other_names = rows.filter_map(saved => OtherName {
    name: saved.name,
    species: listed.get(try saved.other_name_of) else panic("a foreign key keeps its species"),
  })

  SpeciesList { species: listed.values(), other_names }
}

fn list_species(_: Reader, edit tx: Tx, id: Slug) -> SpeciesList { list_of(edit tx, id) }

// ## Changing a list
// One reserve's rows, from access.species_kept_by.
type KeptList = sql.Writable<access.LocalSpecies, sql.Everyone>

data ListSize is Json { species_count: Int }

// A refusal at any step rolls back those before it.
fn change_species(caller: SignedIn<Text>, edit tx: Tx, id: Slug, change: ListChange) -> ListSize {
  list = access.species_kept_by(caller, edit tx, id)
  added = change.additions()
  removed = change.removals(added)

  delete_names(edit tx, list, removed)
  kept = names_among(edit tx, list, added.mentioned_ids()).filter(name => not removed.frees(name))
  if known.fault_in(added, kept) is some(fault) { fail change.refusal_of(fault) }

  save_names(edit tx, list, added.rows_for(id))
  pass_on_names(edit tx, list, removed.heirs)
  ListSize { species_count: checked_counts(edit tx, list).species }
}

// A foreign key deletes a dropped species' other names with it.
fn delete_names(edit tx: Tx, list: KeptList, removed: Removals) {
  tx.execute("""
    delete from {list}
    where (other_name_of is null and {id_is_among(removed.dropped_species)})
      or (other_name_of is not null and {id_is_among(removed.other_names)})
    """)
}

fn names_among(edit tx: Tx, list: KeptList, ids: [Text]) -> List<SavedName> {
  tx.all<SavedName>("select * from {list} where {id_is_among(ids)}")
}

fn save_names(edit tx: Tx, list: KeptList, rows: [SavedName]) {
  _ = tx.insert_all(
    list,
    rows,
    "(reserve_id, id) do update set name = excluded.name, other_name_of = excluded.other_name_of",
  )
}

// Gives each renamed species' heir the other names that the species still has.
fn pass_on_names(edit tx: Tx, list: KeptList, heirs: Map<Text, Text>) {
  if heirs.is_empty() { return }

  heir_of = json.AsText(heirs)
  tx.execute("""
    update {list} set other_name_of = {heir_of}::jsonb ->> other_name_of
    where {heir_of}::jsonb ? other_name_of
    """)
}

data Counts is Row { species: Int, other_names: Int }

// Fails if the list is over either limit.
fn checked_counts(edit tx: Tx, list: KeptList) -> Counts {
  counts = row.required(tx.one<Counts>("""
    select count(*) - count(other_name_of) as species, count(other_name_of) as other_names
    from {list}
    """))
  if counts.species > max_species {
    fail error.conflict("a list holds up to {max_species} species", code: "list_full")
  }

  if counts.other_names > max_other_names {
    fail error.conflict("a list holds up to {max_other_names} other names", code: "list_full")
  }

  counts
}

// `= any` can use the index, but a plan that Postgres made while the table was small compares each
// row with each id. So more ids than this are sent as an object's keys, which are quick to search
// in any plan.
const max_ids_in_an_array = 100

fn id_is_among(ids: [Text]) -> sql.Fragment<SavedName> {
  if ids.size <= max_ids_in_an_array { return "id = any({ids})" }
  "{json.AsText(Map.of(ids, id => (copy id, true)))}::jsonb ? id"
}
