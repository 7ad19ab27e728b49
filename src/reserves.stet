// The reserves, which the admin sets up, and their lists of species, which their rangers keep.
import error
import json { Json }
import sql { Row }
import server/db { Page, Tx }
import server/http { SignedIn, Staff }
import server/owned
import server/row
import server/verbs { Verbs }
import ./access { Reader, Reserve }
import ./checklist { OtherName }
import ./known { Fault, SavedName }
import ./names { Name, NewName, Slug }
import ./refusals

const max_species = 50_000
const max_other_names = 50_000

pub fn add_routes(edit router: http.Router<Text>) {
  router.read("GET /reserves", list_reserves)
  router.change("PUT /reserves/:id", save_reserve)
  router.change("DELETE /reserves/:id", delete_reserve)

  // The fullest list is a reply of 45 MB.
  router.with(http.Options { cpu: 5s, memory: 1 << 30 }, group => {
    group.query("GET /reserves/:id/species", list_species)
  })

  router.with(http.Options { max_body: 2_000_000, cpu: 1s }, group => {
    group.with_errors(refusals.quote_names, quoting => {
      quoting.change("PATCH /reserves/:id/species", change_species)
    })
  })
}

fn list_reserves(_: Reader, paging: owned.Wanted<100>) -> Page<Reserve> {
  db.page<Reserve>(access.all_reserves(), "id", paging.page())
}

data NewReserve is Json { name: NewName, rangers: List<Slug> }

// Adds a reserve, or replaces its name and its rangers and keeps its list.
fn save_reserve(admin: Staff<Text>, edit tx: Tx, id: Slug, new: NewReserve) -> http.Response {
  rangers = tx.all<Text>("""
    select id from {access.accounts(admin)}
    where role = 'ranger' and id = any({new.rangers}) order by id
    """)
  error.check(
    rangers.size == Set.of(new.rangers).size,
    "each of the rangers needs a ranger's account",
  )

  is_new = tx.find<Reserve>(access.all_reserves(), id) is none
  tx.execute("""
    insert into {access.reserves_for_admin(admin)} (id, name, rangers)
    values ({id}, {new.name}, {rangers}::text[])
    on conflict (id) do update set name = excluded.name, rangers = excluded.rangers
    """)
  http.json(if is_new { 201 } else { 200 }, json.encode(Reserve { id, name: new.name, rangers }))
}

fn delete_reserve(admin: Staff<Text>, edit tx: Tx, id: Slug) {
  tx.must_change("delete from {access.reserves_for_admin(admin)} where id = {id}")
}

pub data SpeciesList is Json { species: List<Text>, other_names: List<OtherName> }

// A reserve's names in alphabetical order. It fails with 404 if there's no such reserve.
pub fn list_of(edit tx: Tx, reserve_id: Str) -> SpeciesList {
  if tx.find<Reserve>(access.all_reserves(), reserve_id) is none {
    fail error.not_found("there's no such reserve")
  }

  rows =
    tx.all<SavedName>("select * from {access.species_at(reserve_id)} order by id collate \"C\"")
  var listed = Map<Text, Text>()
  for saved in rows {
    if saved.other_name_of is none { listed[saved.id] = saved.name }
  }

  other_names = rows.filter_map(saved => OtherName {
    name: saved.name,
    species: listed.get(try saved.other_name_of) else panic("a foreign key keeps its species"),
  })

  SpeciesList { species: listed.values(), other_names }
}

fn list_species(_: Reader, edit tx: Tx, id: Slug) -> SpeciesList { list_of(edit tx, id) }

data NewOtherName { name: NewName, species: Name }

data ListChange is Json {
  add: List<NewName> = [],
  remove: List<Name> = [],
  add_names: List<NewOtherName> = [],
  remove_names: List<Name> = [],
}

data ListSize is Json { species_count: Int }
data Counts is Row { species: Int, other_names: Int }

// A ranger sends what has changed, and not the whole list, so as not to undo a colleague's work.
// Adding a name that's there already replaces its spelling.
fn change_species(caller: SignedIn<Text>, edit tx: Tx, id: Slug, change: ListChange) -> ListSize {
  list = access.species_kept_by(caller, edit tx, id)

  added = change.added_to(id)
  removed = change.remove.map(name => names.species_id(name))
  removed_names = change.remove_names.map(name => names.species_id(name))
  new_species = Set.of(added[..change.add.size].map(new => copy new.id))
  error.check(
    not removed.any(gone => new_species.has(gone)),
    "a species can't be both added and removed",
  )

  // A removed species is renamed if its name becomes an other name. That name's species is its
  // heir.
  rows = Map.of(added, new => (copy new.id, copy new))
  heirs = Map.of_pairs(removed.filter_map(gone => (copy gone, try rows.get(gone)?.other_name_of)))
  dropped = removed.filter(gone => not heirs.has(gone))

  // A dropped species' other names go with it.
  tx.execute("""
    delete from {list}
    where (other_name_of is null and {id_is_among(dropped)})
      or (other_name_of is not null and {id_is_among(removed_names)})
    """)

  // A renamed species' rows are still there, but the change is free to give them new meanings.
  mentioned = rows.keys() + added.filter_map(new => copy new.other_name_of)
  saved = tx.all<SavedName>("select * from {list} where {id_is_among(mentioned)}")
    .filter(kept => not heirs.has(kept.other_name_of else kept.id))
  if known.fault_in(added, saved) is some(fault) { fail change.refusal_of(fault) }

  _ = tx.insert_all(
    list,
    rows.values(),
    "(reserve_id, id) do update set name = excluded.name, other_name_of = excluded.other_name_of",
  )

  // The rest of its names pass to its heir.
  if not heirs.is_empty() {
    heir_of = json.AsText(heirs)
    tx.execute("""
      update {list} set other_name_of = {heir_of}::jsonb ->> other_name_of
      where {heir_of}::jsonb ? other_name_of
      """)
  }

  counts = row.required(tx.one<Counts>("""
    select count(*) - count(other_name_of) as species, count(other_name_of) as other_names
    from {list}
    """))
  if counts.species > max_species {
    fail error.conflict("a list holds up to {max_species} species", code: "list_full")
  }

  if counts.other_names > max_other_names {
    fail error.conflict("a list holds up to {max_other_names} other names", code: "list_full")
  }

  ListSize { species_count: counts.species }
}

// `= any` can use the index, but a plan that Postgres made while the table was small compares each
// row with each id. So many ids are sent as an object's keys, which are quick to search in any
// plan.
fn id_is_among(ids: [Text]) -> sql.Fragment<SavedName> {
  if ids.size <= 100 { return "id = any({ids})" }
  "{json.AsText(Map.of(ids, id => (copy id, true)))}::jsonb ? id"
}

// Its species, and then its other names.
fn ListChange.added_to(self, reserve_id: Text) -> List<SavedName> {
  species = @add.map(name => SavedName {
    reserve_id,
    id: names.species_id(name),
    name,
    other_name_of: none,
  })

  species + @add_names.map(pair => SavedName {
    reserve_id,
    id: names.species_id(pair.name),
    name: pair.name,
    other_name_of: names.species_id(pair.species),
  })
}

fn ListChange.refusal_of(self, fault: Fault) -> error.Error {
  match fault {
    :name_taken(at) if at < @add.size => name_taken("add[{at}]", @add[at])
    :name_taken(at) =>
      name_taken("add_names[{at - @add.size}].name", @add_names[at - @add.size].name)
    :not_local(at) => not_listed("add_names[{at - @add.size}].species", @add_names[at - @add.size])
  }
}

fn name_taken(field: Str, name: Text) -> error.Error {
  refusal = error.conflict("a name is taken", code: "name_taken")
  refusals.blaming(refusal, field, `{name} already stands for a species`, [("name", name)])
}

fn not_listed(field: Str, pair: NewOtherName) -> error.Error {
  refusals.blaming(
    refusals.not_local("a species isn't listed"),
    field,
    `{species} isn't a listed species, so {name} can't stand for it`,
    [("species", pair.species), ("name", pair.name)],
  )
}
