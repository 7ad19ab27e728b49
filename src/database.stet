// The tables.
import server/db

pub type Migrations {}

// At startup the server runs any of these that it hasn't run before. To change a table, add a step
// at the end, and never edit one that has run.
pub Migrations is db.Schema {
  steps = [
    // Another app has another id, so neither starts on the other's database.
    db.app_id("bc8e6deb77ca380b"),
    db.step(
      "create_account",
      """
        create table account (
          id text primary key,
          role text not null check (role in ('ranger', 'specialist', 'admin')),
          token_hash bytea unique);
        insert into account (id, role) values ('admin', 'admin')
        """,
    ),
  ]
}
