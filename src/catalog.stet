// The shop's papers and machines.
import error
import json { Json }
import sql
import unicode
import server/db { Page, Tx }
import server/http { Created, SignedIn }
import server/owned
import server/row
import server/verbs { Verbs }
import ./access { Caller, Estimator, Machine, Paper }
import ./layout { Pairing }
import ./loss { Percent }
import ./losses { LossView }
import ./margin { Safety }
import ./names { Name }
import ./queries

pub fn add_routes(edit router: http.Router<Caller>) {
  router.read("GET /papers", list_papers)
  router.change("POST /papers", add_paper)
  router.read("GET /machines", list_machines)
  router.change("POST /machines", add_machine)
  router.change("PUT /machines/:id", change_machine)
  router.query("GET /machines/:machine_id/losses/:paper_id", show_loss)
}

type Paging = owned.Wanted<100>

fn list_papers(_: SignedIn<Caller>, paging: Paging) -> Page<Paper> {
  db.page<Paper>(access.papers(), "id", paging.page())
}

data NewPaper is Json { name: Name }

fn add_paper(estimator: Estimator, edit tx: Tx, new: NewPaper) -> Created<Paper> {
  lock_names(edit tx)
  if is_taken(edit tx, new.name, "select name from {access.papers()}") {
    fail error.conflict("A paper has that name already.", code: "name_taken")
  }

  Created(row.required(tx.execute_one<Paper>("""
    insert into {access.papers_to_edit(estimator)} (name) values ({new.name}) returning *
    """)))
}

fn list_machines(_: SignedIn<Caller>, paging: Paging) -> Page<Machine> {
  db.page<Machine>(access.machines(), "id", paging.page())
}

type StartingSetup = Int where 0 <= it <= 1_000_000

// src/run.stet relies on this limit, which the database doesn't check.
type StartingRate = Percent where 0 <= it <= 100

data StartingLoss { setup: StartingSetup, running_percent: StartingRate }
data NewMachine is Json { name: Name, starting_loss: StartingLoss }

fn add_machine(estimator: Estimator, edit tx: Tx, new: NewMachine) -> Created<Machine> {
  lock_names(edit tx)
  if is_taken(edit tx, new.name, "select name from {access.machines()}") {
    fail machine_name_taken()
  }

  Created(row.required(tx.execute_one<Machine>("""
    insert into {access.machines_to_edit(estimator)} (name, setup, running_percent)
    values ({new.name}, {new.starting_loss.setup}, {new.starting_loss.running_percent})
    returning *
    """)))
}

fn machine_name_taken() -> error.Error {
  error.conflict("A machine has that name already.", code: "name_taken")
}

// A machine may always keep its exact name, since an older database can hold a twin of it.
fn change_machine(estimator: Estimator, edit tx: Tx, id: Int, new: NewMachine) -> Machine {
  lock_names(edit tx)
  stored = error.found(tx.find<Machine>(access.machines(), id))
  if new.name != stored.name
      and is_taken(edit tx, new.name, "select name from {access.machines()} where id <> {id}") {
    fail machine_name_taken()
  }

  row.required(tx.execute_one<Machine>("""
    update {access.machines_to_edit(estimator)}
    set name = {new.name}, setup = {new.starting_loss.setup},
      running_percent = {new.starting_loss.running_percent}
    where id = {id} returning *
    """))
}

data LossQuery is http.Query { safety: Safety = 0 }

fn show_loss(
  _: SignedIn<Caller>,
  edit tx: Tx,
  request: http.Request,
  machine_id: Int,
  paper_id: Int,
  query: LossQuery,
) -> LossView {
  queries.refuse_unknown(request, taken: ["safety"])
  _ = error.found(tx.find<Machine>(access.machines(), machine_id))
  _ = error.found(tx.find<Paper>(access.papers(), paper_id))
  pairing = Pairing { machine_id, paper_id }
  losses.load(edit tx, Set.of([pairing])).view(pairing, query.safety)
}

// ## Names

// Every write to a paper or a machine starts here, so that the names it reads stay as they are
// until it commits. A unique key can't do this, since Postgres doesn't compare names as we do.
fn lock_names(edit tx: Tx) {
  tx.execute("select pg_advisory_xact_lock(hashtext(current_schema() || '.names'))")
}

fn is_taken(edit tx: Tx, name: Str, others: sql.Statement<Text>) -> Bool {
  key = unicode.name_key(name)
  tx.all<Text>(others).any(other => unicode.name_key(other) == key)
}
