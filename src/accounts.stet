// Estimators add accounts, and the admin hands out their tokens.
import error
import json { Json }
import sql { Row }
import server/auth
import server/db { Tx }
import server/http { Created }
import server/row
import server/verbs { Verbs }
import ./access { Caller, Estimator, Role }
import ./names { Name }

pub fn add_routes(edit router: http.Router<Caller>) {
  router.change("POST /accounts", add_account)

  // A token is never stored, so a retry can't be sent the same one. It gets a new one.
  router.change("POST /accounts/:id/token", replace_token, key: :ignored)
}

data NewAccount is Json { name: Name, role: Role }
data Added is Json, Row { id: Int }

fn add_account(estimator: Estimator, edit tx: Tx, new: NewAccount) -> Created<Added> {
  Created(row.required(tx.execute_one<Added>("""
    insert into {access.accounts(estimator)} (name, role) values ({new.name}, {new.role})
    returning *
    """)))
}

// The account's last stored token stops working. `must_change` fails with 404 if no row matches.
fn replace_token(estimator: Estimator, edit tx: Tx, id: Int) -> http.Response {
  // Nobody but account 1 is handed another account's token.
  claim before auth.new_token() {
    estimator.id.account == "1" or estimator.id.account == "{id}"
  }

  if estimator.id.account != access.admin_id and estimator.id.account != "{id}" {
    fail error.forbidden("Only account 1 may hand out another account's token.")
  }

  lock_own_token(estimator, edit tx)
  token = auth.new_token()
  tx.must_change(
    "update {access.accounts(estimator)} set token_hash = {token.hash} where id = {id}"
  )
  http.json_with_token(201, "token", token)
}

// A caller is signed in before the transaction, so their token may have been replaced since. They
// then get 401, or a leaver could undo the replacement and be handed a token that works.
fn lock_own_token(estimator: Estimator, edit tx: Tx) {
  hash = estimator.id.token_hash else return
  owners =
    tx.all<Int>("select id from {access.accounts(estimator)} where token_hash = {hash} for update")
  if owners.is_empty() { fail error.new(401, "That token has been replaced.") }
}
