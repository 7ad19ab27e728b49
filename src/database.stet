// The tables.
import sql
import server/db

// A regular expression for the characters that names.reading leaves out. A migration uses it, so it
// can't change.
pub const invisible: Sql = """
  '[\\u00ad\\u034f\\u061c\\u115f\\u1160\\u17b4\\u17b5\\u180b-\\u180f\\u200b-\\u200f\\u202a-\\u202e'
  '\\u2060-\\u206f\\u3164\\ufe00-\\ufe0f\\ufeff\\uffa0\\ufff0-\\ufff8'
  '\\U0001bca0-\\U0001bca3\\U0001d173-\\U0001d17a\\U000e0000-\\U000e0fff]'
  """

pub type Migrations {}

// At startup the server runs any of these that it hasn't run before. To change a table, add a step
// at the end, and never edit one that has run.
pub Migrations is db.Schema {
  steps = [
    // Another app has another id, so neither starts on the other's database.
    db.app_id("bc8e6deb77ca380b"),
    db.step(
      "create_account",
      """
        create table account (
          id text primary key,
          role text not null check (role in ('ranger', 'specialist', 'admin')),
          token_hash bytea unique);
        insert into account (id, role) values ('admin', 'admin')
        """,
    ),
    // A key is written and read whole, so its questions are one document. `links` repeats the keys
    // that they lead to, so that one statement can fetch all that a reader might reach.
    db.step(
      "create_original_key",
      """
        create table original_key (
          id text primary key,
          title text not null,
          specialist text not null references account,
          questions json not null,
          links text[] not null,
          size bigint not null generated always as (octet_length(questions::text)) stored)
        """,
    ),
    // A species' `id` is names.species_id of its `name`, which is as a ranger last typed it.
    db.step(
      "create_reserve",
      """
        create table reserve (
          id text primary key,
          name text not null,
          rangers text[] not null);
        create table local_species (
          reserve_id text not null references reserve on delete cascade,
          id text not null,
          name text not null,
          primary key (reserve_id, id))
        """,
    ),
    // Where a list then has a species twice, a spelling with nothing invisible wins.
    db.step(
      "drop_invisible_characters_from_species_ids",
      """
        with stale as (
          delete from local_species
          where current_setting('server_encoding') = 'UTF8' and id ~ {invisible}
          returning reserve_id, regexp_replace(id, {invisible}, '', 'g') as visible, name)
        insert into local_species (reserve_id, id, name)
        select reserve_id, normalize(trim(regexp_replace(visible, ' +', ' ', 'g')), nfc), name
        from stale order by name collate "C"
        on conflict do nothing
        """,
    ),
    // A row that has `other_name_of` is an other name for the species with that id. Other names
    // share the table, so its primary key keeps any name from standing for two species. An older
    // build would take them for species.
    db.step(
      "add_other_names",
      "alter table local_species add column other_name_of text check (other_name_of <> id)",
    ).block_rollback(),
    db.step(
      "remove_other_names_with_their_species",
      """
        create index other_name_by_species on local_species (reserve_id, other_name_of)
          where other_name_of is not null;
        alter table local_species
          add foreign key (reserve_id, other_name_of) references local_species on delete cascade
        """,
    ),
  ]
}
