// Who is calling, and which rows they may reach. The service is for one shop, so everyone who's
// signed in may read its data. A statement takes each table from one of these functions.

import json { Json }
import keys
import sql { Row }
import server/auth
import server/http { Staff }
import server/row_ids { Id }
import server/tables
import ./loss { Loss }

// ## Callers

// In order of rank, since the library knows a role by its number.
pub type Role = operator | estimator
pub Role is Json
pub Role is Row

// `token_hash` is that of the stored token that they sent, or none if they sent ADMIN_TOKEN.
pub type Caller { pub readonly account: Text, pub readonly token_hash: [u8; 32]? }

// The library's staff are the shop's estimators.
pub type Estimator = Staff<Caller>

// The first migration adds this account, which is an estimator's.
pub const admin_id: Str = "1"

data TokenOwner is Row { id: Int, role: Role }

// The admin's token is a setting. Every other is stored, as its hash.
pub fn sign_in(request: http.SignInRequest, admin_token: keys.Key) -> auth.SignIn<Caller> {
  proof = auth.verify_key("ADMIN_TOKEN", request.bearer(), admin_token) catch e {
    return auth.key_unavailable(e)
  }

  if proof is not none {
    return auth.by_proof_lookup_with_id(
      proof,
      _ => :found(Caller { account: admin_id, token_hash: none }, Int(Role.estimator)),
      caller => caller.account,
    )
  }

  auth.by_hash_with_id(
    request.bearer(),
    hash => {
      owner = Accounts.whole().find_by_token<TokenOwner>("token_hash", hash) else return :unknown
      :found(Caller { account: "{owner.id}", token_hash: hash }, Int(owner.role))
    },
    caller => caller.account,
  )
}

// ## Tables

pub type Accounts {}

Accounts is tables.OfMember {
  name = "account"
  member_column = "id"
}

pub fn accounts(estimator: Estimator) -> sql.Writable<Accounts, sql.Everyone> {
  Accounts.whole().for_staff(estimator)
}

pub type Papers {}
pub data Paper is Json, Row { id: Id<Papers>, name: Text }

Papers is tables.Unowned {
  name = "paper"
  Public = Paper
}

pub Papers is row_ids.Table {
  Key = Int
  fn column() -> row_ids.Column { Papers.whole().ids_in("id") }
}

pub fn papers() -> sql.Rows<Paper> { Papers.readable() }

pub fn papers_to_edit(estimator: Estimator) -> sql.Writable<Papers, sql.Everyone> {
  Papers.whole().for_staff(estimator)
}

pub type Machines {}

// `starting_loss` is the estimator's own figure, which stands until there are runs to learn from.
pub data Machine is Json, Row { id: Id<Machines>, name: Text, starting_loss: Loss }

Machines is tables.Unowned {
  name = "machine"
  Public = Machine
}

pub Machines is row_ids.Table {
  Key = Int
  fn column() -> row_ids.Column { Machines.whole().ids_in("id") }
}

pub fn machines() -> sql.Rows<Machine> { Machines.readable() }

pub fn machines_to_edit(estimator: Estimator) -> sql.Writable<Machines, sql.Everyone> {
  Machines.whole().for_staff(estimator)
}

pub type Jobs {}

Jobs is tables.Shared {
  name = "job"
  fixed = ["quantity", "layout"]
}

pub Jobs is row_ids.Table {
  Key = Int
  fn column() -> row_ids.Column { Jobs.whole().ids_in("id") }
}

pub fn jobs() -> sql.Writable<Jobs, sql.Everyone> { Jobs.rows() }

pub type Entries {}

Entries is tables.Shared {
  name = "entry"
  fixed = ["job_id", "recorded_by", "recorded_at"]
}

pub fn entries() -> sql.Writable<Entries, sql.Everyone> { Entries.rows() }

pub type Runs {}
Runs is tables.Shared { name = "run" }

pub fn runs() -> sql.Writable<Runs, sql.Everyone> { Runs.rows() }
