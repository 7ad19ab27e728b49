// The admin adds specialists and rangers, and hands out their tokens.
import error
import json { Json }
import server/auth
import server/db { Tx }
import server/http { Staff }
import server/verbs { Verbs }
import ./access { Role }
import ./names { Slug }

pub fn add_routes(edit router: http.Router<Text>) {
  router.change("POST /accounts", add_account)
  router.change("POST /accounts/:id/token", replace_token)
}

data NewAccount is Json { id: Slug, role: Role }

fn add_account(admin: Staff<Text>, edit tx: Tx, new: NewAccount) -> http.Response {
  error.check(new.role != :admin, "the role must be specialist or ranger")

  token = auth.new_token()
  added = tx.execute_and_count("""
    insert into {access.accounts(admin)} (id, role, token_hash)
    values ({new.id}, {new.role}, {token.hash}) on conflict (id) do nothing
    """)
  if added == 0 { fail error.conflict("that id is taken", code: "id_taken") }

  http.json_with_token(201, "token", token)
}

// The account's last token stops working, so this is also how to shut someone out.
fn replace_token(admin: Staff<Text>, edit tx: Tx, id: Slug) -> http.Response {
  token = auth.new_token()
  tx.must_change("update {access.accounts(admin)} set token_hash = {token.hash} where id = {id}")
  http.json_with_token(201, "token", token)
}
