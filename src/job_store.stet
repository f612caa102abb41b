// Jobs and their entries, as they're stored.
import json { Json }
import sql { Row }
import server/db { Tx }
import server/row
import server/row_ids { Id }
import ./access { Jobs }
import ./layout { Layout, Quantity }
import ./progress { Amount, Entry, Progress }

pub data Job is Row { id: Id<Jobs>, name: Text, quantity: Quantity, layout: json.AsText<Layout> }

// Blank sheets that were issued to a section, at the start or for a reprint.
pub data Paper is Json, Row { section: Text, sheets: Amount }

// Saves an entry, and returns its id.
pub fn add_paper(edit tx: Tx, job: Job, paper: Paper, account: Str) -> Int {
  row.required(tx.execute_one<Int>("""
    insert into {access.entries()} (job_id, section, sheets, recorded_by)
    values ({job.id}, {paper.section}, {paper.sheets}, {account}::text::bigint) returning id
    """))
}

data EntryRow is Row { id: Int, paper: Paper }

pub fn replay(edit tx: Tx, job: Job) -> Progress {
  rows = tx.all<EntryRow>(
    "select id, section, sheets from {access.entries()} where job_id = {job.id} order by id"
  )
  layout = job.layout.value
  var progress = Progress.new(layout)
  for stored in rows {
    section =
      layout.find_section(stored.paper.section) else panic("it was checked when it was saved")
    progress.apply(stored.id, :paper(section, stored.paper.sheets)) catch _ {
      panic("paper isn't refused")
    }
  }

  progress
}
