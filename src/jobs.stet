// Starting and closing jobs, and looking at them.
import error
import format { Flat }
import json { Json }
import server/db { Page, Tx }
import server/http { Created, SignedIn }
import server/owned
import server/row
import server/verbs { Verbs }
import ./access { Caller, Estimator }
import ./job_store { Job, PaperIssue }
import ./job_views { JobView, Outlook }
import ./layout { Layout, Quantity }
import ./losses
import ./margin { Safety }
import ./names { Name }
import ./planning { plan_order }
import ./queries

pub fn add_routes(edit router: http.Router<Caller>) {
  router.change("POST /jobs", start_job)
  router.query("GET /jobs/:id", show_job)
  router.query("GET /jobs", list_jobs)
  router.change("PUT /jobs/:id/safety", set_safety)
  router.change("POST /jobs/:id/close", close_job)
  router.change("POST /jobs/:id/reopen", reopen_job)
}

data NewJob is Json { name: Name, quantity: Quantity, safety: Safety = 0, layout: Flat<Layout> }

// Each section is issued the sheets that an estimate would give.
fn start_job(
  estimator: Estimator,
  edit tx: Tx,
  request: http.Request,
  new: NewJob,
) -> Created<JobView> {
  queries.refuse_unknown(request)
  layout = new.layout.value
  learned = losses.load(edit tx, layout.pairings())
  plan = plan_order(layout, new.quantity, new.safety, learned)

  job = row.required(tx.execute_one<Job>("""
    insert into {access.jobs()} (name, quantity, safety, layout)
    values ({new.name}, {new.quantity}, {new.safety}, {json.AsText(layout)}) returning *
    """))

  for at, section in layout.sections {
    issue = PaperIssue { section: section.name, sheets: plan.sheets[at] }
    _ = job_store.add_paper(edit tx, job, issue, estimator.id.account)
  }

  Created(job_views.in_full(job, job_store.progress_of(edit tx, job), learned))
}

fn show_job(_: SignedIn<Caller>, edit tx: Tx, id: Int) -> JobView {
  job = error.found(tx.find<Job>(access.jobs(), id))
  view_of(edit tx, job)
}

fn view_of(edit tx: Tx, job: Job) -> JobView {
  learned = losses.load(edit tx, job.layout.value.pairings())
  job_views.in_full(job, job_store.progress_of(edit tx, job), learned)
}

data Filter is http.Query { closed: Bool = false }

// Each job on a page is replayed, so the pages are short.
fn list_jobs(
  _: SignedIn<Caller>,
  edit tx: Tx,
  filter: Filter,
  paging: owned.Wanted<20>,
) -> Page<Outlook> {
  page = tx.page<Job>(access.jobs().where("is_closed = {filter.closed}"), "id", paging.page())
  var items = List<Outlook>()
  for job in page.items {
    learned = losses.load(edit tx, job.layout.value.pairings())
    items.push(job_views.outlook(job, job_store.progress_of(edit tx, job), learned))
  }

  Page { items, next: page.next }
}

data NewSafety is Json { safety: Safety }

fn set_safety(
  _: Estimator,
  edit tx: Tx,
  request: http.Request,
  id: Int,
  new: NewSafety,
) -> JobView {
  queries.refuse_unknown(request)
  before = job_store.lock_running(edit tx, id)
  job = Job { ..copy before, safety: new.safety }
  tx.save(access.jobs(), before, job)
  view_of(edit tx, job)
}

fn close_job(_: Estimator, edit tx: Tx, id: Int) { set_closed(edit tx, id, true) }

fn reopen_job(_: Estimator, edit tx: Tx, id: Int) { set_closed(edit tx, id, false) }

// A closed job's open runs count as ended, so this changes what's learned from it.
fn set_closed(edit tx: Tx, id: Int, is_closed: Bool) {
  claim before job_store.replay(_, replayed) { replayed.is_closed == is_closed }
  claim if succeeds { losses.learn returned _ }

  before = job_store.lock(edit tx, id)
  job = Job { ..copy before, is_closed }
  tx.save(access.jobs(), before, job)
  losses.learn(edit tx, job.id.value, job_store.progress_of(edit tx, job))
}
