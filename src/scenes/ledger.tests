// Compares the server with a model. A Ledger keeps the entries that a job should have, and
// src/model.tests works out by hand what they come to.
import json
import tasks
import server/test_db
import ../fit
import ../job_store { PaperIssue }
import ../layout { Layout, Pairing }
import ../loss { Loss }
import ../losses { LossView }
import ../main
import ../margin { Safety, margin_of }
import ../model
import ../run { Run }
import ./shop {
  add_operator, admin, binder, booklet, cover_press, folder, pallet_json, paper_json, report,
  set_safety, start_job, text_press, with_shop,
}

with main

// ## The ledger

// An entry as the server lists it.
data Listed is json.Json {
  id: Int,
  section: Text? = none,
  sheets: Int = 0,
  step: Int = 0,
  good: Int = 0,
  spoiled: Int = 0,
  ends_run: Bool = false,
}

// All that the server should know of a job for 100 booklets.
data Ledger { id: Int, entries: List<Listed>, is_closed: Bool, safety: Safety }

fn read_ledger(id: Int) -> Ledger {
  Ledger {
    id,
    entries: json.decode<List<Listed>>(admin().get("/jobs/{id}/entries").json_at("items")),
    is_closed: admin().get("/jobs/{id}").text_at("status") == "closed",
    safety: admin().get("/jobs/{id}").int_at("safety"),
  }
}

// Starts a job that has an open run and pieces waiting at each step. The folder's is its second.
fn start_busy_job() -> Ledger {
  job = start_job(100, booklet)
  for (step, good, spoiled) in [
    (cover_press, 20, 90),
    (text_press, 200, 95),
    (folder, 120, 25),
    (binder, 15, 5),
  ] {
    expect report(job, step, good, spoiled).status() == 201
  }

  expect report(job, folder, 10, 1, ends_run: true).status() == 201
  expect report(job, folder, 10, 0).status() == 201
  read_ledger(job)
}

// Returns none if the entries don't add up.
fn Ledger.piles(self) -> model.Job? {
  var piles = model.Job.new(json.decode<Layout>("\{{booklet}}"))
  for entry in @entries {
    if entry.section is some(name) {
      piles.issue(if name == "cover" { 0 } else { 1 }, entry.sheets)
    } else if not piles.report(
      entry.id,
      entry.step - 1,
      entry.good,
      entry.spoiled,
      entry.ends_run,
    ) {
      return none
    }
  }

  if @is_closed { piles.close() }
  piles
}

// ## Checking the server against it

const starting_losses = [
  Loss { setup: 100, running_percent: 2 },
  Loss { setup: 20, running_percent: 1 },
  Loss { setup: 10, running_percent: 1 },
]

// Checks the stored runs, the losses that come of them, and each job's forecast with those losses.
fn expect_server_to_follow(ledgers: [Ledger]) {
  jobs =
    ledgers.map(ledger => ledger.piles() else panic("the server took entries that don't add up"))
  var rows = List<Text>(), runs = Map<Pairing, List<Run>>()
  for at, piles in jobs {
    for run in piles.ended_runs.filter(run => run.good > 0) {
      pairing = piles.machines[run.step].pairing
      made_by = "{ledgers[at].id} {pairing.machine_id} {pairing.paper_id}"
      rows.push("{run.last_entry} {made_by} {run.good} {run.spoiled}")
      runs.get_or_insert(pairing, []).push(Run { good: run.good, spoiled: run.spoiled })
    }
  }

  stored = test_db.rows(
    "select concat_ws(' ', last_entry, job_id, machine_id, paper_id, good, spoiled) from run"
  )
  expect stored.filter_map(row => row[0]).sorted() == rows.sorted()

  var fits = Map<Pairing, fit.Fit>()
  for pairing in jobs[0].machines.map(machine => machine.pairing) {
    fitted = fit.fit(runs.get(pairing) else [], starting_losses[pairing.machine_id - 1])
    shown = admin().get("/machines/{pairing.machine_id}/losses/{pairing.paper_id}")
    expect json.decode<LossView>(shown.body) == LossView {
      loss: fitted.loss,
      basis: fitted.basis,
      runs: fitted.runs.size,
      margin_percent: 0,
    }

    fits[pairing] = fitted
  }

  for at, piles in jobs {
    shown = admin().get("/jobs/{ledgers[at].id}")
    expect shown.int_at("finished") == piles.books()
    expect shown.int_at("expected")
      == if ledgers[at].is_closed {
        piles.books()
      } else {
        piles.finish(pairing => fits[pairing].loss)
      }

    for step, path in [
      "sections.0.steps.0", "sections.1.steps.0", "sections.1.steps.1", "binding.0",
    ] {
      expect shown.int_at("{path}.waiting") == piles.waiting(step)
    }

    ledgers[at].expect_right_top_ups(
      json.decode<List<PaperIssue>>(shown.json_at("top_ups")),
      piles,
      fits,
    )
  }
}

// The top-ups finish the job by both losses, and a sheet less of any one doesn't.
fn Ledger.expect_right_top_ups(
  self,
  top_ups: [PaperIssue],
  piles: model.Job,
  fits: Map<Pairing, fit.Fit>,
) {
  if @is_closed {
    expect top_ups.is_empty()
    return
  }

  expect @is_enough_with(top_ups, piles, fits)
  for at, top_up in top_ups {
    expect top_up.sheets > 0
    var fewer = copy top_ups
    fewer[at].sheets -= 1
    expect not @is_enough_with(fewer, piles, fits)
  }
}

fn Ledger.is_enough_with(
  self,
  issued: [PaperIssue],
  take piles: model.Job,
  fits: Map<Pairing, fit.Fit>,
) -> Bool {
  for paper in issued {
    piles.issue(if paper.section == "cover" { 0 } else { 1 }, paper.sheets)
  }

  piles.finish(pairing => fits[pairing].loss) >= 100
    and piles.finish(pairing => model.raised(fits[pairing].loss, margin_of(fits[pairing], @safety)))
      >= 100
}

// ## Drawn actions

type Either = Int where 0 <= it <= 1
type BookletStep = Int where 1 <= it <= 4
type Handful = Int where 0 <= it <= 25
type Percentage = Int where 0 <= it <= 120

// `correct` counts back from the latest entry, and scales its good pieces or its sheets. It may
// also move it to another step, or to that step's section.
type Action =
  | add_pallet(step: BookletStep, good: Handful, spoiled: Handful, ends_run: Bool)
  | add_paper(step: BookletStep, sheets: Handful)
  | correct(
    back: Handful,
    scale: Percentage,
    moved_to: BookletStep?,
    spoiled: Handful,
    ends_run: Bool,
  )
  | set_safety(Safety)
  | close
  | reopen

fn section_of(step: BookletStep) -> Text {
  if step == cover_press { "cover" } else { "text" }
}

fn Listed.kind(self) -> Str {
  if @section is none { "pallets" } else { "paper" }
}

fn Listed.body(self) -> Text {
  name = @section else return pallet_json(@step, @good, @spoiled, @ends_run)
  paper_json(name, @sheets)
}

fn Ledger.add(edit self, entry: Listed) {
  fits = not @is_closed and Ledger { ..self, entries: @entries + [entry] }.piles() is not none
  reply = admin().post("/jobs/{@id}/{entry.kind()}", entry.body())
  expect reply.status() == if fits { 201 } else { 409 }
  if fits {
    @entries.push(Listed { ..entry, id: reply.int_at("entry_id") })
  }
}

fn Ledger.correct(edit self, at: Size, entry: Listed) {
  var corrected = copy self
  corrected.entries[at] = entry
  fits = corrected.piles() is not none
  reply = admin().put("/jobs/{@id}/{entry.kind()}/{entry.id}", entry.body())
  expect reply.status() == if fits { 200 } else { 409 }
  if fits { self = corrected }
}

fn Ledger.act(edit self, action: Action) {
  match action {
    :add_pallet(step, good, spoiled, ends_run) =>
      @add(Listed { id: 0, step, good, spoiled, ends_run })
    :add_paper(step, sheets) => @add(Listed { id: 0, section: section_of(step), sheets })
    :correct(back, scale, moved_to, spoiled, ends_run) => {
      at = @entries.size - 1 - back % @entries.size
      was = @entries[at]
      @correct(
        at,
        if was.section is none {
          Listed {
            ..was,
            step: moved_to else was.step,
            good: was.good * scale / 100,
            spoiled,
            ends_run,
          }
        } else {
          Listed {
            ..was,
            section: moved_to.map(section_of) else was.section,
            sheets: was.sheets * scale / 100,
          }
        },
      )
    }
    :set_safety(safety) => {
      before = admin().get("/jobs/{@id}")
      expect set_safety(@id, safety).status() == if @is_closed { 409 } else { 200 }
      if not @is_closed { @safety = safety }
      after = admin().get("/jobs/{@id}")
      for field in ["status", "shortages"] { expect after.json_at(field) == before.json_at(field) }
    }
    :close | :reopen => {
      @is_closed = action is :close
      expect admin().post("/jobs/{@id}/{if @is_closed { "close" } else { "reopen" }}", "").status()
        == 204
    }
  }
}

test "the stored runs follow the entries through corrections, closing and reopening" (
  actions: [(Either, Action); 16],
) {
  set_time_limit(10m)
  with_shop(() => {
    var ledgers = [start_busy_job(), start_busy_job()]
    for (at, action) in actions {
      ledgers[at].act(action)
      expect_server_to_follow(ledgers)
    }

    for ledger in ledgers { expect read_ledger(ledger.id) == ledger }
  })
}

// ## Callers who act at once

test "the stored runs follow the entries when a job is reported on, corrected and closed at once" {
  set_time_limit(10m)
  with_shop(() => {
    before = start_busy_job()
    path = "/jobs/{before.id}"
    corrected = Listed { ..before.entries[4], good: 110, ends_run: true }
    (ann, bo) = (add_operator("ann"), add_operator("bo"))
    statuses = simulate(only: [], () => tasks.map_index(3, at => match at {
      0 => ann.post("{path}/pallets", pallet_json(folder, 30, 2)).status()
      1 => bo.put("{path}/pallets/{corrected.id}", corrected.body()).status()
      else => admin().post("{path}/close", "").status()
    }))

    // The new pallet is refused if the job closed first, and only then is it missing.
    after = read_ledger(before.id)
    added = after.entries.size - before.entries.size
    expect (added, statuses) == (1, [201, 200, 204]) or (added, statuses) == (0, [409, 200, 204])
    expect after.is_closed and after.entries[4] == corrected
    expect_server_to_follow([after])
  })
}

test "a job's safety is set while it's reported on and closed, and nothing is lost" {
  set_time_limit(10m)
  with_shop(() => {
    before = start_busy_job()
    statuses = simulate(only: [], () => tasks.map_index(3, at => match at {
      0 => report(before.id, folder, 30, 2).status()
      1 => set_safety(before.id, 90).status()
      else => admin().post("/jobs/{before.id}/close", "").status()
    }))

    // Either is refused if the job closed first, and only then is it missing.
    after = read_ledger(before.id)
    expect (statuses[0], after.entries.size - before.entries.size) is (201, 1) | (409, 0)
    expect (statuses[1], after.safety) is (200, 90) | (409, 0)
    expect statuses[2] == 204 and after.is_closed
    expect_server_to_follow([after])
  })
}
