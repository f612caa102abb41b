// Jobs and their entries, as they're stored.
import error
import format { Flat }
import json { Json }
import sql { Row }
import server/db { Tx }
import server/row
import server/row_ids { Id }
import ./access { Jobs }
import ./layout { Layout, Quantity }
import ./margin { Safety }
import ./progress { Amount, Entry, Event, Progress }
import ./track { NotEnough }

pub data Job is Row {
  id: Id<Jobs>,
  name: Text,
  quantity: Quantity,
  safety: Safety,
  layout: json.AsText<Layout>,
  is_closed: Bool,
}

// Every write to a job or its entries starts here, so that they take turns, and entries' ids are in
// the order that they were checked in.
pub fn lock(edit tx: Tx, id: Int) -> Job { error.found(tx.find_for_update<Job>(access.jobs(), id)) }

pub fn lock_running(edit tx: Tx, id: Int) -> Job {
  job = lock(edit tx, id)
  if job.is_closed {
    fail error.conflict("The job is closed.", code: "job_closed")
  }

  job
}

// Blank sheets that were issued to a section, at the start or for a reprint.
pub data PaperIssue is Json { section: Text, sheets: Amount }

pub type StepNumber = Int where it >= 1

// A correction is read as this, so a default here would overwrite what was recorded.
pub data Pallet is Json { step: StepNumber, good: Amount, spoiled: Amount, ends_run: Bool }

// Returns the entry's id.
pub fn add_paper(edit tx: Tx, job: Job, issue: PaperIssue, account: Str) -> Int {
  row.required(tx.execute_one<Int>("""
    insert into {access.entries()} (job_id, section, sheets, recorded_by)
    values ({job.id}, {issue.section}, {issue.sheets}, {account}::text::bigint) returning id
    """))
}

// Returns the entry's id.
pub fn add_pallet(edit tx: Tx, job: Job, pallet: Pallet, account: Str) -> Int {
  row.required(tx.execute_one<Int>("""
    insert into {access.entries()} (job_id, step, good, spoiled, ends_run, recorded_by)
    values ({job.id}, {pallet.step}, {pallet.good}, {pallet.spoiled}, {pallet.ends_run},
      {account}::text::bigint)
    returning id
    """))
}

// Fails with 404 unless the entry is one of this job's issues of paper.
pub fn correct_paper(edit tx: Tx, job: Job, entry_id: Int, issue: PaperIssue, account: Str) {
  tx.must_change("""
    update {access.entries()}
    set section = {issue.section}, sheets = {issue.sheets},
      corrected_by = {account}::text::bigint, corrected_at = now()
    where id = {entry_id} and job_id = {job.id} and sheets is not null
    """)
}

// Fails with 404 unless the entry is one of this job's pallets.
pub fn correct_pallet(edit tx: Tx, job: Job, entry_id: Int, pallet: Pallet, account: Str) {
  tx.must_change("""
    update {access.entries()}
    set step = {pallet.step}, good = {pallet.good}, spoiled = {pallet.spoiled},
      ends_run = {pallet.ends_run}, corrected_by = {account}::text::bigint, corrected_at = now()
    where id = {entry_id} and job_id = {job.id} and step is not null
    """)
}

pub fn count_entries(edit tx: Tx, job: Job) -> Int {
  row.required(tx.one<Int>("select count(*) from {access.entries()} where job_id = {job.id}"))
}

// It has either a PaperIssue's fields or a Pallet's.
data EntryRow is Json, Row {
  id: Int,
  section: Text?,
  sheets: Amount?,
  step: StepNumber?,
  good: Amount?,
  spoiled: Amount?,
  ends_run: Bool?,
}

fn EntryRow.entry(self, layout: Layout) -> Entry? {
  if @section is some(name) { return :paper(try layout.find_section(name), try @sheets) }
  :pallet(progress.Pallet {
    stop: (try @step) - 1,
    good: try @good,
    spoiled: try @spoiled,
    ends_run: try @ends_run,
  })
}

spec fn EntryRow.says(self, event: Event, layout: Layout) -> Bool {
  :entry(id, entry) = event else return false
  id == @id and match entry {
    :paper(at, sheets) =>
      layout.sections.get(at) is some(section) and @section == section.name and @sheets == sheets
    :pallet(pallet) => @step is some(step)
      and step == pallet.stop + 1
      and @good == pallet.good
      and @spoiled == pallet.spoiled
      and @ends_run == pallet.ends_run
  }
}

pub data SignedEntry is Json, Row {
  entry: Flat<EntryRow>,
  recorded_by: Int,
  recorded_at: Moment,
  corrected_by: Int?,
  corrected_at: Moment?,
}

pub fn list_entries(edit tx: Tx, job: Job, wanted: db.PageRequest) -> db.Page<SignedEntry> {
  tx.page<SignedEntry>(access.entries().where("job_id = {job.id}"), "id", wanted)
}

pub data Overdrawn { step: Int, used: Int, waiting: Int }

// Fails with Overdrawn at the first pallet that has more than was waiting at its step.
pub fn replay(edit tx: Tx, job: Job) -> Progress {
  rows = tx.all<EntryRow>("""
    select id, section, sheets, step, good, spoiled, ends_run from {access.entries()}
    where job_id = {job.id} order by id
    """)

  replay_rows(job, rows)
}

fn replay_rows(job: Job, rows: [EntryRow]) -> Progress {
  // Each row is replayed once and in order, and only a closed job's open runs are ended.
  claim if succeeds {
    result.layout == job.layout.value
      and result.history.size == rows.size + Int(job.is_closed)
      and (every at, stored in rows { stored.says(result.history[at], job.layout.value) })
      and if job.is_closed { result.history[rows.size] is :closing }
  }

  claim if fails { Progress.apply failed _ }

  var replayed = Progress.new(job.layout.value)
  for at, stored in rows {
    invariant replayed.layout == job.layout.value and replayed.history.size == at
    invariant every done in 0..at { rows[done].says(replayed.history[done], job.layout.value) }

    entry = stored.entry(job.layout.value) else panic("an entry is checked before it's saved")
    replayed.apply(stored.id, entry) catch NotEnough(e) {
      :pallet(pallet) = entry else panic("only a pallet is refused")
      fail Overdrawn {
        step: pallet.stop + 1,
        used: pallet.good + pallet.spoiled,
        waiting: e.waiting,
      }
    }
  }

  if job.is_closed { replayed.end_open_runs() }
  replayed
}

// Replays a job whose entries haven't changed since they were checked.
pub fn progress_of(edit tx: Tx, job: Job) -> Progress {
  replay(edit tx, job) catch Overdrawn(_) { panic("saved entries add up") }
}
