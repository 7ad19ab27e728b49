// Accounts and their tokens.
import server/scenarios { anonymous }
import /src/main { with_server }
import ./client { account_json, add_account, admin, with_token }

with main

test "only the admin adds accounts" {
  with_server(() => {
    new = account_json("cleo", "ranger")
    expect anonymous().post("/accounts", new).status() == 401
    expect add_account("sara", "specialist").post("/accounts", new).status() == 403
    expect add_account("rafa", "ranger").post("/accounts", new).status() == 403
    expect admin().post("/accounts", new).status() == 201
    expect admin().post("/accounts", new).status() == 409
    expect admin().post("/accounts", account_json("boss", "admin")).status() == 400
    expect admin().post("/accounts", account_json("Not A Slug", "ranger")).status() == 400
  })
}

test "a new token ends the last one" {
  with_server(() => {
    sara = add_account("sara", "specialist")
    expect sara.post("/accounts/sara/token", "").status() == 403

    token = admin().post("/accounts/sara/token", "").text_at("token")
    expect sara.post("/accounts/sara/token", "").status() == 401
    expect with_token("sara", token).post("/accounts/sara/token", "").status() == 403
    expect admin().post("/accounts/nobody/token", "").status() == 404
    expect admin().post("/accounts/admin/token", "").status() == 404
  })
}
