// Starting jobs, and looking at them.
import error
import format { Flat }
import json { Json }
import server/db { Tx }
import server/http { Created, SignedIn }
import server/row
import server/verbs { Verbs }
import ./access { Estimator }
import ./estimates
import ./job_store { Job, Paper }
import ./job_views { JobView }
import ./layout { Layout, Quantity }
import ./losses
import ./names { Name }

pub fn add_routes(edit router: http.Router<Text>) {
  router.change("POST /jobs", start_job)
  router.query("GET /jobs/:id", show_job)
}

data NewJob is Json { name: Name, quantity: Quantity, layout: Flat<Layout> }

// Each section is issued the sheets that an estimate would give.
fn start_job(estimator: Estimator, edit tx: Tx, new: NewJob) -> Created<JobView> {
  layout = new.layout.value
  expected = losses.load(edit tx, layout.pairings())
  plan = estimates.plan_order(layout, new.quantity, expected)

  job = row.required(tx.execute_one<Job>("""
    insert into {access.jobs()} (name, quantity, layout)
    values ({new.name}, {new.quantity}, {json.AsText(layout)}) returning *
    """))

  for at, section in layout.sections {
    paper = Paper { section: section.name, sheets: plan.sections[at].supply }
    _ = job_store.add_paper(edit tx, job, paper, estimator.id)
  }

  Created(job_views.in_full(job, job_store.progress_of(edit tx, job), expected))
}

fn show_job(_: SignedIn<Text>, edit tx: Tx, id: Int) -> JobView {
  job = error.found(tx.find<Job>(access.jobs(), id))
  expected = losses.load(edit tx, job.layout.value.pairings())
  job_views.in_full(job, job_store.progress_of(edit tx, job), expected)
}
