// Recording and correcting a job's pallets and paper. Each write's reply says whether the job still
// has enough.
import error
import json { Json }
import server/db { Page, Tx }
import server/http { Created, SignedIn }
import server/owned
import server/verbs { Verbs }
import ./job_store { Job, Overdrawn, Pallet, PaperIssue, SignedEntry, StepNumber }
import ./job_views { Outlook }
import ./losses
import ./progress { Amount }
import ./access { Caller }

pub fn add_routes(edit router: http.Router<Caller>) {
  router.change("POST /jobs/:id/pallets", add_pallet)
  router.change("POST /jobs/:id/paper", add_paper)
  router.change("PUT /jobs/:id/pallets/:entry_id", correct_pallet)
  router.change("PUT /jobs/:id/paper/:entry_id", correct_paper)
  router.query("GET /jobs/:id/entries", list_entries)
}

// Every request replays its job's entries. With the limits on an entry and on a line's cuts, this
// also keeps every total within an Int.
const max_entries = 20_000

data Recorded is Json { entry_id: Int, job: Outlook }

data NewPallet is Json { step: StepNumber, good: Amount, spoiled: Amount, ends_run: Bool = false }

fn add_pallet(caller: SignedIn<Caller>, edit tx: Tx, id: Int, new: NewPallet) -> Created<Recorded> {
  claim before job_store.add_pallet(_, changed, _, _) {
    last job_store.lock returned locked and locked.id == changed.id
  }

  claim if succeeds {
    after job_store.add_pallet(_, changed, _, _) returned _ { settle(job: changed) returned _ }
  }

  pallet = Pallet { step: new.step, good: new.good, spoiled: new.spoiled, ends_run: new.ends_run }
  job = lock_to_add(edit tx, id)
  check_pallet(job, pallet)
  entry_id = job_store.add_pallet(edit tx, job, pallet, caller.id.account)
  Created(settle(edit tx, job, entry_id))
}

fn add_paper(
  caller: SignedIn<Caller>,
  edit tx: Tx,
  id: Int,
  issue: PaperIssue,
) -> Created<Recorded> {
  claim before job_store.add_paper(_, changed, _, _) {
    last job_store.lock returned locked and locked.id == changed.id
  }

  claim if succeeds {
    after job_store.add_paper(_, changed, _, _) returned _ { settle(job: changed) returned _ }
  }

  job = lock_to_add(edit tx, id)
  check_paper(job, issue)
  entry_id = job_store.add_paper(edit tx, job, issue, caller.id.account)
  Created(settle(edit tx, job, entry_id))
}

fn correct_pallet(
  caller: SignedIn<Caller>,
  edit tx: Tx,
  id: Int,
  entry_id: Int,
  pallet: Pallet,
) -> Recorded {
  claim before job_store.correct_pallet(_, changed, _, _, _) {
    last job_store.lock returned locked and locked.id == changed.id
  }

  claim if succeeds {
    after job_store.correct_pallet(_, changed, _, _, _) returned _ {
      settle(job: changed) returned _
    }
  }

  job = job_store.lock(edit tx, id)
  check_pallet(job, pallet)
  job_store.correct_pallet(edit tx, job, entry_id, pallet, caller.id.account)
  settle(edit tx, job, entry_id)
}

fn correct_paper(
  caller: SignedIn<Caller>,
  edit tx: Tx,
  id: Int,
  entry_id: Int,
  issue: PaperIssue,
) -> Recorded {
  claim before job_store.correct_paper(_, changed, _, _, _) {
    last job_store.lock returned locked and locked.id == changed.id
  }

  claim if succeeds {
    after job_store.correct_paper(_, changed, _, _, _) returned _ {
      settle(job: changed) returned _
    }
  }

  job = job_store.lock(edit tx, id)
  check_paper(job, issue)
  job_store.correct_paper(edit tx, job, entry_id, issue, caller.id.account)
  settle(edit tx, job, entry_id)
}

fn list_entries(
  _: SignedIn<Caller>,
  edit tx: Tx,
  id: Int,
  paging: owned.Wanted<100>,
) -> Page<SignedEntry> {
  job = error.found(tx.find<Job>(access.jobs(), id))
  job_store.list_entries(edit tx, job, paging.page())
}

fn lock_to_add(edit tx: Tx, id: Int) -> Job {
  job = job_store.lock_running(edit tx, id)
  if job_store.count_entries(edit tx, job) >= max_entries {
    fail error.conflict("A job can have {max_entries} entries.", code: "too_many_entries")
  }

  job
}

fn check_pallet(job: Job, pallet: Pallet) {
  steps = job.layout.value.step_count()
  if pallet.step > steps {
    fail error.new(422, "The job's last step is {steps}.", code: "unknown_step")
  }
}

fn check_paper(job: Job, issue: PaperIssue) {
  if job.layout.value.find_section(issue.section) is none {
    fail error.new(422, "The job has no section of that name.", code: "unknown_section")
  }
}

// Follows each change to a job's entries, and rolls it back if they no longer add up.
fn settle(edit tx: Tx, job: Job, entry_id: Int) -> Recorded {
  claim if succeeds { job_store.replay returned _ and losses.learn returned _ }

  // The reply's warning allows for what this entry has taught.
  claim before losses.load(_, _) { losses.learn returned _ }

  progress = job_store.replay(edit tx, job) catch Overdrawn(e) {
    fail error.conflict(
      "Step {e.step} would use {e.used} pieces, when only {e.waiting} were waiting there.",
      code: "more_than_waiting",
    )
  }

  losses.learn(edit tx, job.id.value, progress)
  learned = losses.load(edit tx, job.layout.value.pairings())
  Recorded { entry_id, job: job_views.outlook(job, progress, learned) }
}
