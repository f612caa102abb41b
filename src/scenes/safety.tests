// Asking for a safety, and the top-ups that it gives a job.
import json
import sql
import server/scenarios { Reply }
import server/test_db
import ../main { with_old_database }
import ./shop {
  add_operator, admin, at_safety, booklet, estimate, flyer, folder, issue, job_json, machine_json,
  margin_at, paper_json, print_flyers, report, set_safety, start_job, text_press, warnings_in,
  with_shop,
}

with main

// ## Reading a safety

fn is_bad_safety(reply: Reply) -> Bool {
  reply.status() == 400 and reply.text_at("field") == "safety"
}

test "a safety is a whole number from 0 to 100" {
  with_shop(() => {
    job = start_job(1000, flyer)
    for safety in ["-1", "101", "90.5", "null", "true", `"90"`, "99999999999999999999"] {
      made_as = "\"safety\": {safety}, {flyer}"
      expect is_bad_safety(admin().get("/machines/1/losses/1?safety={safety.percent_encode()}"))
      expect is_bad_safety(estimate(1000, made_as))
      expect is_bad_safety(admin().post("/jobs", job_json(1000, made_as)))
      expect is_bad_safety(admin().put("/jobs/{job}/safety", "\{\"safety\": {safety}}"))
    }

    expect is_bad_safety(admin().get("/machines/1/losses/1?safety="))
  })
}

test "a safety that's misplaced or misspelled is refused, and not taken as 0" {
  with_shop(() => {
    job = start_job(1000, flyer)
    before = test_db.read_rows()
    expect is_bad_safety(admin().post("/estimates?safety=90", "\{\"quantity\": 1000, {flyer}}"))
    expect is_bad_safety(admin().post("/jobs?safety=90", job_json(1000, flyer)))
    expect is_bad_safety(admin().put("/jobs/{job}/safety?safety=90", `{"safety":50}`))
    expect test_db.read_rows() == before

    for query in ["safty=90", "safety=90&safty=90"] {
      refused = admin().get("/machines/1/losses/1?{query}")
      expect refused.status() == 400 and refused.text_at("field") == "safty"
    }

    expect margin_at(90) == 25
    expect admin().get("/machines/1/losses/1?%73afety=90&").int_at("margin_percent") == 25
    expect admin().get("/machines/1/losses/1?").int_at("margin_percent") == 0
  })
}

// The `field` is left out if its name is empty.
data Refusal is json.Json { field: Text = "" }

test "a route that has a safety names any query parameter that it doesn't take, and does nothing" (
  name: Text,
  value: Text?,
) {
  set_time_limit(5m)
  query = name.percent_encode() + (value.map(text => "={text.percent_encode()}") else "")
  if query.is_empty() { return }

  with_shop(() => {
    job = start_job(1000, flyer)
    before = test_db.read_rows()
    for reply in [
      admin().post("/estimates?{query}", "\{\"quantity\": 1000, {flyer}}"),
      admin().post("/jobs?{query}", job_json(1000, flyer)),
      admin().put("/jobs/{job}/safety?{query}", `{"safety":50}`),
      admin().get("/machines/1/losses/1?safety=90&{query}"),
    ] {
      expect reply.status() == 400 and json.decode<Refusal>(reply.body).field == name
    }

    expect test_db.read_rows() == before
  })
}

test "other routes ignore a query parameter that they don't take" {
  with_shop(() => {
    job = start_job(1000, flyer)
    for (path, query) in [("/jobs/{job}", "safety=90"), ("/jobs", "closd=true")] {
      reply = admin().get("{path}?{query}")
      expect reply.status() == 200 and reply.body == admin().get(path).body
    }
  })
}

// ## Spare sheets and top-ups

test "a job is issued its spare sheets and keeps its safety, but is forecast by the ordinary losses" {
  with_shop(() => {
    job = admin().get("/jobs/{start_job(1000, at_safety(90, booklet))}")
    expect job.int_at("sections.0.sheets") == 389 and job.int_at("sections.1.sheets") == 2281
    expect job.text_at("status") == "enough" and job.int_at("safety") == 90
    expect job.json_at("top_ups") == "[]"

    flyers = admin().get("/jobs/{start_job(1000, at_safety(90, flyer))}")
    expect flyers.int_at("expected") == (1150 - 100) * 100 / 102
    expect admin().get("/jobs/{start_job(1000, flyer)}").int_at("safety") == 0
  })
}

test "a job can need a top-up without being short, and issuing it clears both" {
  with_shop(() => {
    job = start_job(1000, at_safety(90, flyer))
    expect warnings_in(report(job, 1, 500, 139)) == ("enough", [], [2])

    short = report(job, 1, 0, 6)
    expect warnings_in(short) == ("short", [5], [8])
    expect short.int_at("job.shortages.0.enough_for") == 995 and short.int_at("job.safety") == 90

    expect warnings_in(issue(job, "flyer", 7)) == ("enough", [], [1])
    expect warnings_in(issue(job, "flyer", 1)) == ("enough", [], [])
  })
}

test "a top-up covers a shortage, even if there's enough by the safe loss" {
  with_shop(() => {
    _ = admin().put("/machines/1", machine_json("Press", 0, "2"))
    job = start_job(50, at_safety(90, flyer))
    expect admin().get("/jobs/{job}").int_at("sections.0.sheets") == 61
    issued = admin().get("/jobs/{job}/entries").int_at("items.0.id")
    expect admin().put("/jobs/{job}/paper/{issued}", paper_json("flyer", 52)).status() == 200
    expect warnings_in(report(job, 1, 41, 2)) == ("short", [1], [1])
    expect warnings_in(issue(job, "flyer", 1)) == ("enough", [], [])
  })
}

test "a top-up can be too large to count in a job that isn't short" {
  with_shop(() => {
    printed_five_times = `{"machine_id": 1}, `.repeat(4) + `{"machine_id": 1}`
    job = start_job(1000, at_safety(100, flyer.replace(`{"machine_id": 1}`, printed_five_times)))
    for _ in 0..3 { print_flyers(100, 102) }
    for _ in 0..2 {
      _ = report(start_job(90_000_000, flyer), 1, 100, 90_000_000, ends_run: true)
    }

    shown = admin().get("/jobs/{job}")
    expect shown.text_at("status") == "enough"
    expect shown.json_at("top_ups") == `[{"section":"flyer","sheets":null}]`
  })
}

// ## Changing a job's safety

// These are of README.md's example, after the folder's bad day.
const text_shortage: Str = `[{"section":"text","sheets":163,"enough_for":970}]`
const top_ups_at_0: Str = `[{"section":"text","sheets":163}]`
const top_ups_at_90: Str = `[{"section":"cover","sheets":28},{"section":"text","sheets":200}]`

test "an estimator sets a running job's safety, which changes its top-ups and nothing else" {
  with_shop(() => {
    job = start_job(1000, booklet)
    _ = report(job, text_press, 2081, 142, ends_run: true)
    _ = report(job, folder, 1980, 101)
    (before, entries) = (admin().get("/jobs/{job}"), admin().get("/jobs/{job}/entries"))
    expect before.json_at("shortages") == text_shortage
      and before.json_at("top_ups") == top_ups_at_0

    expect add_operator("ann").put("/jobs/{job}/safety", `{"safety":90}`).status() == 403
    expect is_bad_safety(admin().put("/jobs/{job}/safety", `{}`))
    expect set_safety(9, 90).status() == 404
    expect admin().get("/jobs/{job}").body == before.body

    after = set_safety(job, 90)
    expect after.status() == 200
    expect after.body
      == before.body.replace(`"safety":0`, `"safety":90`).replace(top_ups_at_0, top_ups_at_90)
    expect admin().get("/jobs/{job}/entries").body == entries.body
    for field in ["safety", "status", "shortages", "top_ups"] {
      expect admin().get("/jobs").json_at("items.0.{field}") == after.json_at(field)
    }

    _ = admin().post("/jobs/{job}/close", "")
    expect admin().get("/jobs/{job}").json_at("top_ups") == "[]"
    refused = set_safety(job, 50)
    expect refused.status() == 409 and refused.text_at("code") == "job_closed"

    _ = admin().post("/jobs/{job}/reopen", "")
    expect admin().get("/jobs/{job}").body == after.body
  })
}

test "lowering a job's safety takes no paper back" {
  with_shop(() => {
    expect set_safety(start_job(1000, at_safety(90, flyer)), 0).int_at("sections.0.sheets") == 1150
  })
}

// README.md's example, as it was stored before jobs had a safety.
const shop_without_safety: Sql = """
  insert into paper (name) values ('Board'), ('Silk');
  insert into machine (name, setup, running_percent)
  values ('Press', 100, 2), ('Folder', 20, 1), ('Binder', 10, 1);
  insert into job (name, quantity, layout) values ('Annual report', 1000,
    '\{"sections": [
      \{"name": "cover", "paper_id": 1, "per_book": 1,
        "steps": [\{"machine_id": 1, "cut_into": 4}]},
      \{"name": "text", "paper_id": 2, "per_book": 2,
        "steps": [\{"machine_id": 1, "cut_into": 1}, \{"machine_id": 2, "cut_into": 1}]}],
      "binding": \{"paper_id": 2, "steps": [\{"machine_id": 3, "cut_into": 1}]}}');
  insert into entry (job_id, section, sheets, recorded_by)
  values (1, 'cover', 361, 1), (1, 'text', 2223, 1);
  insert into entry (job_id, step, good, spoiled, ends_run, recorded_by)
  values (1, 2, 2081, 142, true, 1), (1, 3, 1980, 101, false, 1);
  insert into run values (3, 1, 1, 2, 2081, 142)
  """

test "a job that was stored before there were safeties has 0, and can be given one" {
  with_old_database(shop_without_safety, () => {
    job = admin().get("/jobs/1")
    expect job.text_at("status") == "short" and job.json_at("shortages") == text_shortage
    expect job.int_at("safety") == 0 and job.json_at("top_ups") == top_ups_at_0
    expect set_safety(1, 90).json_at("top_ups") == top_ups_at_90
  })
}
