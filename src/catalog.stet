// The shop's papers and machines.
import error
import json { Json }
import server/db { Page, Tx }
import server/http { Created, SignedIn }
import server/owned
import server/verbs { Verbs }
import ./access { Estimator, Machine, Paper }
import ./fit { Fit }
import ./layout { Pairing }
import ./loss { Percent }
import ./losses
import ./names { Name }

pub fn add_routes(edit router: http.Router<Text>) {
  router.read("GET /papers", list_papers)
  router.change("POST /papers", add_paper)
  router.read("GET /machines", list_machines)
  router.change("POST /machines", add_machine)
  router.change("PUT /machines/:id", change_machine)
  router.query("GET /machines/:machine_id/losses/:paper_id", show_loss)
}

type Paging = owned.Wanted<100>

fn list_papers(_: SignedIn<Text>, paging: Paging) -> Page<Paper> {
  db.page<Paper>(access.papers(), "id", paging.page())
}

data NewPaper is Json { name: Name }

fn add_paper(estimator: Estimator, edit tx: Tx, new: NewPaper) -> Created<Paper> {
  added = tx.execute_one<Paper>("""
    insert into {access.papers_to_edit(estimator)} (name) values ({new.name})
    on conflict (name) do nothing returning *
    """)
  Created(added else fail error.conflict("A paper has that name already.", code: "name_taken"))
}

fn list_machines(_: SignedIn<Text>, paging: Paging) -> Page<Machine> {
  db.page<Machine>(access.machines(), "id", paging.page())
}

type StartingSetup = Int where 0 <= it <= 1_000_000
type StartingRate = Percent where 0 <= it <= 100

data StartingLoss { setup: StartingSetup, running_percent: StartingRate }
data NewMachine is Json { name: Name, starting_loss: StartingLoss }

fn add_machine(estimator: Estimator, edit tx: Tx, new: NewMachine) -> Created<Machine> {
  added = tx.execute_one<Machine>("""
    insert into {access.machines_to_edit(estimator)} (name, setup, running_percent)
    values ({new.name}, {new.starting_loss.setup}, {new.starting_loss.running_percent})
    on conflict (name) do nothing returning *
    """)
  Created(added else fail machine_name_taken())
}

fn machine_name_taken() -> error.Error {
  error.conflict("A machine has that name already.", code: "name_taken")
}

// If another machine has the name, the unique key refuses it with a 409.
fn change_machine(estimator: Estimator, edit tx: Tx, id: Int, new: NewMachine) -> Machine {
  changed = tx.execute_one<Machine>("""
    update {access.machines_to_edit(estimator)}
    set name = {new.name}, setup = {new.starting_loss.setup},
      running_percent = {new.starting_loss.running_percent}
    where id = {id} returning *
    """) catch error.Error { status: 409, .. } {
    fail machine_name_taken()
  }

  error.found(changed)
}

fn show_loss(_: SignedIn<Text>, edit tx: Tx, machine_id: Int, paper_id: Int) -> Fit {
  _ = error.found(tx.find<Machine>(access.machines(), machine_id))
  _ = error.found(tx.find<Paper>(access.papers(), paper_id))
  pairing = Pairing { machine_id, paper_id }
  losses.load(edit tx, Set.of([pairing])).fit_of(pairing)
}
