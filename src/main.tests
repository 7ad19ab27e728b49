// These tests run the real server beside an empty database, on a simulated network and clock.
import json
import keys { FakeKeys }
import server/db { Schema }
import server/scenarios { TestClient, anonymous, as_user }
import server/test_db

with scenarios

const admin_token: Str = "the admin's token for tests"

// The test database accepts any client, so its password is empty.
with Keys, KeyChecks =
  FakeKeys.with_keys([("DATABASE_URL", "".bytes), ("ADMIN_TOKEN", admin_token.bytes)])

fn with_server(scene: fn()) { test_db.run(main, database.Migrations.steps, scene) }

fn with_token(id: Str, token: Str) -> TestClient {
  as_user(id).with_header("authorization", "Bearer {token}")
}

fn admin() -> TestClient { with_token("admin", admin_token) }

// ## Accounts
fn account_json(id: Str, role: Str) -> Text {
  json.object().put("id", id).put("role", role).finish()
}

fn add_account(id: Str, role: Str) -> TestClient {
  with_token(id, admin().post("/accounts", account_json(id, role)).text_at("token"))
}

test "only the admin adds accounts" {
  with_server(() => {
    new = account_json("cleo", "ranger")
    expect anonymous().post("/accounts", new).status() == 401
    expect add_account("sara", "specialist").post("/accounts", new).status() == 403
    expect add_account("rafa", "ranger").post("/accounts", new).status() == 403
    expect admin().post("/accounts", new).status() == 201
    expect admin().post("/accounts", new).status() == 409
    expect admin().post("/accounts", account_json("boss", "admin")).status() == 400
    expect admin().post("/accounts", account_json("Not A Slug", "ranger")).status() == 400
  })
}

test "a new token ends the last one" {
  with_server(() => {
    sara = add_account("sara", "specialist")
    expect sara.post("/accounts/sara/token", "").status() == 403

    token = admin().post("/accounts/sara/token", "").text_at("token")
    expect sara.post("/accounts/sara/token", "").status() == 401
    expect with_token("sara", token).post("/accounts/sara/token", "").status() == 403
    expect admin().post("/accounts/nobody/token", "").status() == 404
    expect admin().post("/accounts/admin/token", "").status() == 404
  })
}
