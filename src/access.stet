// Who is calling, and which rows they may reach. A statement takes each table from one of these
// functions, so a handler can't forget the rule.

import error
import json { Json }
import keys
import sql { Row }
import server/auth
import server/http { SignedIn, Staff }
import server/rate
import server/tables
import server/verbs

// ## Callers
// The library knows a role by its number, and takes the last for its staff. Rangers and specialists
// have different jobs, and neither outranks the other.
pub type Role = ranger | specialist | admin
pub Role is Json
pub Role is Row

// The first migration adds this account.
const admin_id: Str = "admin"

data TokenOwner is Row { id: Text, role: Role }

// The admin's token is a setting. Every other is stored, as its hash.
pub fn sign_in(request: http.SignInRequest, admin_token: keys.Key) -> auth.SignIn<Text> {
  proof = auth.verify_key("ADMIN_TOKEN", request.bearer(), admin_token) catch e {
    return auth.key_unavailable(e)
  }

  if proof is not none {
    return auth.by_proof_lookup(proof, _ => :found(copy admin_id, Int(Role.admin)))
  }

  auth.by_hash(request.bearer(), hash => {
    owner = Accounts.whole().find_by_token<TokenOwner>("token_hash", hash) else return :unknown
    :found(owner.id, Int(owner.role))
  })
}

// Anyone may read. The limit is for each address, and leaves room for a class that shares one.
pub type Reads {}
pub Reads is http.Limit { rate = rate.Rate { name: "reads", n: 600, per: 1m } }
pub type Reader = http.Anyone<Reads>

// A specialist, or the admin.
pub check Specialist { pub readonly id: Text, is_admin: Bool }

pub Specialist is verbs.Caller<Text> {
  checks = ["not a ranger"]
  fn admit(take by: SignedIn<Text>, _given: (), edit _tx: verbs.NoDatabase) -> Specialist {
    is_admin = by.role == Int(Role.admin)
    if by.role != Int(Role.specialist) and not is_admin { fail error.forbidden() }
    Specialist { id: by.id, is_admin }
  }
}

// ## Accounts
pub type Accounts {}

Accounts is tables.OfMember {
  name = "account"
  member_column = "id"
}

// Every account but the admin's, whose only token is the setting.
pub fn accounts(admin: Staff<Text>) -> sql.Writable<Accounts, sql.Everyone> {
  Accounts.whole().for_staff(admin).where("role <> 'admin'")
}

// ## Keys
pub type OriginalKeys {}

OriginalKeys is tables.Shared {
  name = "original_key"
  fixed = ["id", "specialist"]
}

pub fn all_keys() -> sql.Rows<OriginalKeys> { OriginalKeys.rows().read_only() }

// A specialist maintains the keys that they added, and the admin can change any.
pub fn keys_kept_by(caller: Specialist) -> sql.Writable<OriginalKeys, sql.Everyone> {
  if caller.is_admin { return OriginalKeys.rows() }
  OriginalKeys.rows().restrict_to("specialist = {caller.id}")
}
