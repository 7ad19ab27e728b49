// Who is calling, and which rows they may reach. A statement takes each table from one of these
// functions, so a handler can't forget the rule.

import error
import json { Json }
import keys
import sql { Row }
import server/auth
import server/db { Tx }
import server/http { SignedIn, Staff }
import server/rate
import server/tables
import server/verbs

// ## Callers
// The library knows a role by its number, and takes the last for its staff. Rangers and specialists
// have different jobs, and neither outranks the other.
pub type Role = ranger | specialist | admin
pub Role is Json
pub Role is Row

// The first migration adds this account.
const admin_id: Str = "admin"

data TokenOwner is Row { id: Text, role: Role }

// The admin's token is a setting. Every other is stored, as its hash.
pub fn sign_in(request: http.SignInRequest, admin_token: keys.Key) -> auth.SignIn<Text> {
  proof = auth.verify_key("ADMIN_TOKEN", request.bearer(), admin_token) catch e {
    return auth.key_unavailable(e)
  }

  if proof is not none {
    return auth.by_proof_lookup(proof, _ => :found(copy admin_id, Int(Role.admin)))
  }

  auth.by_hash(request.bearer(), hash => {
    owner = Accounts.whole().find_by_token<TokenOwner>("token_hash", hash) else return :unknown
    :found(owner.id, Int(owner.role))
  })
}

// Anyone may read. The limit is for each address, and leaves room for a class that shares one.
pub type Reads {}
pub Reads is http.Limit { rate = rate.Rate { name: "reads", n: 600, per: 1m } }
pub type Reader = http.Anyone<Reads>

// A specialist, or the admin.
pub check Specialist { pub readonly id: Text, is_admin: Bool }

pub Specialist is verbs.Caller<Text> {
  checks = ["not a ranger"]
  fn admit(take by: SignedIn<Text>, _given: (), edit _tx: verbs.NoDatabase) -> Specialist {
    claim succeeds == (old by.role == Int(Role.specialist) or old by.role == Int(Role.admin))
    claim if succeeds {
      result.id == old by.id and result.is_admin == (old by.role == Int(Role.admin))
    }

    is_admin = by.role == Int(Role.admin)
    if by.role != Int(Role.specialist) and not is_admin { fail error.forbidden() }
    Specialist { id: by.id, is_admin }
  }
}

// ## Accounts
pub type Accounts {}

Accounts is tables.OfMember {
  name = "account"
  member_column = "id"
}

// Every account but the admin's, whose only token is the setting.
pub fn accounts(admin: Staff<Text>) -> sql.Writable<Accounts, sql.Everyone> {
  Accounts.whole().for_staff(admin).where("role <> 'admin'")
}

// ## Keys
pub type OriginalKeys {}

OriginalKeys is tables.Shared {
  name = "original_key"
  fixed = ["id", "specialist"]
}

pub fn all_keys() -> sql.Rows<OriginalKeys> { OriginalKeys.rows().read_only() }

// A specialist maintains the keys that they added, and the admin can change any.
pub fn keys_kept_by(caller: Specialist) -> sql.Writable<OriginalKeys, sql.Everyone> {
  if caller.is_admin { return OriginalKeys.rows() }
  OriginalKeys.rows().restrict_to("specialist = {caller.id}")
}

// ## Reserves
pub type Reserves {}
Reserves is tables.Shared { name = "reserve" }

pub type LocalSpecies {}

LocalSpecies is tables.Shared {
  name = "local_species"
  fixed = ["reserve_id"]
}

pub data Reserve is Json, Row { id: Text, name: Text, rangers: List<Text> }

pub fn all_reserves() -> sql.Rows<Reserves> { Reserves.rows().read_only() }

pub fn reserves_for_admin(_: Staff<Text>) -> sql.Writable<Reserves, sql.Everyone> {
  Reserves.rows()
}

pub fn species_at(reserve_id: Str) -> sql.Rows<LocalSpecies> {
  LocalSpecies.rows().where("reserve_id = {reserve_id}").read_only()
}

// A reserve's list, for one of its rangers or the admin to change. It fails for anyone else.
pub fn species_kept_by(
  caller: SignedIn<Text>,
  edit tx: Tx,
  reserve_id: Str,
) -> sql.Writable<LocalSpecies, sql.Everyone> {
  claim if succeeds and caller.role != Int(Role.admin) {
    any find_reserve(_, id) returned found { id == reserve_id and found.rangers.has(caller.id) }
  }

  reserve = find_reserve(edit tx, reserve_id)
  if caller.role != Int(Role.admin) and not reserve.rangers.has(caller.id) {
    fail error.forbidden("only the reserve's rangers keep its list")
  }

  LocalSpecies.rows().restrict_to("reserve_id = {reserve_id}")
}

fn find_reserve(edit tx: Tx, id: Str) -> Reserve {
  error.found(tx.find<Reserve>(all_reserves(), id))
}
