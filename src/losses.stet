// The loss to expect of each machine on each paper.
import error
import server/db { Tx }
import ./access { Machine }
import ./layout { Pairing }
import ./loss { Loss }

pub type Losses { by_pairing: Map<Pairing, Loss> }

pub fn Losses.of(self, pairing: Pairing) -> Loss {
  @by_pairing.get(pairing) else panic("the losses were loaded for this layout")
}

// Fails with 422 if a machine or a paper doesn't exist.
pub fn load(edit tx: Tx, wanted: Set<Pairing>) -> Losses {
  machine_ids = wanted.map(pairing => pairing.machine_id)
  paper_ids = wanted.map(pairing => pairing.paper_id)
  machines = tx.all<Machine>("select * from {access.machines()} where id = any({machine_ids})")
  starting_losses = Map.of(machines, machine => (machine.id.value, machine.starting_loss))
  papers = Set.of(tx.all<Int>("select id from {access.papers()} where id = any({paper_ids})"))

  var by_pairing = Map<Pairing, Loss>()
  for pairing in wanted {
    if not papers.has(pairing.paper_id) {
      fail error.new(422, "There's no paper {pairing.paper_id}.", code: "unknown_paper")
    }

    by_pairing[pairing] = starting_losses.get(pairing.machine_id)
      else fail error.new(422, "There's no machine {pairing.machine_id}.", code: "unknown_machine")
  }

  Losses { by_pairing }
}
