// Runs the real server beside an empty database, on a simulated network and clock. The tests that
// do so are in scenes/, by subject, and each of those files says `with main`.
import keys { FakeKeys }
import sql
import server/db { Schema }
import server/scenarios
import server/test_db

with scenarios

pub const admin_token: Str = "the admin's token for tests"

// The test database accepts any client, so its password is empty.
with Keys, KeyChecks =
  FakeKeys.with_keys([("DATABASE_URL", "".bytes), ("ADMIN_TOKEN", admin_token.bytes)])

pub fn with_server(behind_proxy: Bool = false, scene: fn()) {
  test_db.run(main, database.Migrations.steps, behind_proxy: behind_proxy, scene)
}

// Starts with these rows saved, by a build that had run just the first few migrations.
pub fn with_saved(rows: Sql, migrations: Int = database.Migrations.steps.size, scene: fn()) {
  test_db.run(main, database.Migrations.steps[..migrations], inserts: [rows], scene)
}
