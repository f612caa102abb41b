// The loss to expect of each machine on each paper, and the runs that it's learned from.
import error
import json { Json }
import sql { Row }
import server/db { Tx }
import ./access { Machine }
import ./fit { Basis, Fit }
import ./layout { Pairing }
import ./loss { Loss }
import ./margin { Safety, margin_of }
import ./progress { Progress }
import ./run { Run, Total }

// Machines wear and get serviced, so only this many of the latest runs count.
const recent_runs = 30

pub type Losses { by_pairing: Map<Pairing, Fit> }

fn Losses.fit_of(self, pairing: Pairing) -> read Fit {
  @by_pairing.get(pairing) else panic("the losses were loaded for this layout")
}

pub fn Losses.of(self, pairing: Pairing) -> Loss { @fit_of(pairing).loss }

pub fn Losses.safe(self, pairing: Pairing, safety: Safety) -> Loss {
  claim result == @of(pairing).raised(margin_of(@fit_of(pairing), safety))

  // Asking for safety never allows for less, and not asking changes nothing.
  claim @of(pairing).is_within(result)
  claim if safety == 0 { result == @of(pairing) }

  fitted = @fit_of(pairing)
  fitted.loss.raised(margin_of(fitted, safety))
}

pub proof fn higher_safety_never_lowers_loss(learned: Losses, lower: Safety, higher: Safety) {
  require lower <= higher

  claim every pairing: Pairing {
    if learned.safe(pairing, lower) returns less and learned.safe(pairing, higher) returns more {
      less.is_within(more)
    }
  }

  margin.higher_safety_never_lowers_margin(lower, higher)
}

// What callers are shown of a loss.
pub data LossView is Json { loss: Loss, basis: Basis, runs: Int, margin_percent: Int }

pub fn Losses.view(self, pairing: Pairing, safety: Safety) -> LossView {
  fitted = @fit_of(pairing)
  LossView {
    loss: fitted.loss,
    basis: fitted.basis,
    runs: fitted.runs.size,
    margin_percent: margin_of(fitted, safety),
  }
}

// Fails with 422 if a machine or a paper doesn't exist.
pub fn load(edit tx: Tx, wanted: Set<Pairing>) -> Losses {
  machine_ids = wanted.map(pairing => pairing.machine_id)
  paper_ids = wanted.map(pairing => pairing.paper_id)
  machines = tx.all<Machine>("select * from {access.machines()} where id = any({machine_ids})")
  starting_losses = Map.of(machines, machine => (machine.id.value, machine.starting_loss))
  papers = Set.of(tx.all<Int>("select id from {access.papers()} where id = any({paper_ids})"))

  var runs = Map<Pairing, List<Run>>()
  for run in load_recent_runs(edit tx, machine_ids, paper_ids) {
    pairing = Pairing { machine_id: run.machine_id, paper_id: run.paper_id }
    runs.get_or_insert(pairing, []).push(Run { good: run.good, spoiled: run.spoiled })
  }

  var by_pairing = Map<Pairing, Fit>()
  for pairing in wanted {
    if not papers.has(pairing.paper_id) {
      fail error.new(422, "There's no paper {pairing.paper_id}.", code: "unknown_paper")
    }

    starting = starting_losses.get(pairing.machine_id)
      else fail error.new(422, "There's no machine {pairing.machine_id}.", code: "unknown_machine")
    by_pairing[pairing] = fit.fit(runs.get(pairing) else [], starting)
  }

  Losses { by_pairing }
}

data RunRow is Row {
  last_entry: Int,
  job_id: Int,
  machine_id: Int,
  paper_id: Int,
  good: Total,
  spoiled: Total,
}

// The two lists pair up by position.
fn load_recent_runs(edit tx: Tx, machine_ids: [Int], paper_ids: [Int]) -> List<RunRow> {
  tx.all<RunRow>("""
    select recent.*
    from unnest({machine_ids}::bigint[], {paper_ids}::bigint[]) wanted (machine_id, paper_id),
      lateral (
        select * from {access.runs()}
        where run.machine_id = wanted.machine_id and run.paper_id = wanted.paper_id
        order by run.last_entry desc limit {recent_runs}) recent
    """)
}

// Makes a job's stored runs agree with its entries. The caller has to hold the job's lock.
pub fn learn(edit tx: Tx, job_id: Int, progress: Progress) {
  var ended = Set<RunRow>()
  for run in progress.ended_runs {
    if run.good == 0 { continue }
    pairing = progress.stops[run.stop].pairing
    ended.add(RunRow {
      last_entry: run.last_entry,
      job_id,
      machine_id: pairing.machine_id,
      paper_id: pairing.paper_id,
      good: run.good,
      spoiled: run.spoiled,
    })
  }

  stored = Set.of(tx.all<RunRow>("select * from {access.runs()} where job_id = {job_id}"))
  stale = stored.difference(ended).map(run => run.last_entry)
  tx.execute("delete from {access.runs()} where last_entry = any({stale})")
  _ = tx.insert_all(access.runs(), ended.difference(stored).keys())
}
