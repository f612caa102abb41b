// Correcting a pallet or an issue of paper.
import json
import server/test_db
import ../main { with_server }
import ./shop {
  add_machine, add_operator, add_paper, admin, booklet, flyer, folder, issue, loss_of, pallet_json,
  paper_json, print_flyers, report, start_job, starting_press, text_press, with_shop,
}

with main

test "correcting a pallet mends the warning and what was learned" {
  with_shop(() => {
    (job, ann) = (start_job(1000, flyer), add_operator("ann"))
    mistyped = report(job, 1, 100, 120, ends_run: true)
    expect mistyped.text_at("job.status") == "short" and loss_of(1, 1) == "117, 2.3530, scaled, 1"

    path = "/jobs/{job}/pallets/{mistyped.int_at("entry_id")}"
    expect ann.put(path, pallet_json(1, 1000, 120, true)).text_at("job.status") == "complete"
    expect loss_of(1, 1) == "100, 2.0000, scaled, 1"

    entries = ann.get("/jobs/{job}/entries")
    expect entries.int_at("items.size") == 2 and entries.int_at("items.0.sheets") == 1120
    expect entries.int_at("items.1.good") == 1000
    expect entries.int_at("items.1.recorded_by") == 1
      and entries.int_at("items.1.corrected_by") == 2

    // A pallet that never was is corrected to nothing.
    expect ann.put(path, pallet_json(1, 0, 0)).text_at("job.status") == "enough"
    expect loss_of(1, 1) == starting_press
  })
}

test "a pallet that's corrected to nothing doesn't make an old run recent" {
  set_time_limit(120s)
  with_shop(() => {
    job = start_job(2000, flyer)
    _ = report(job, 1, 1000, 200)
    for _ in 0..30 { print_flyers(500, 110) }

    mistaken = report(job, 1, 500, 110).int_at("entry_id")
    expect admin().put("/jobs/{job}/pallets/{mistaken}", pallet_json(1, 0, 0)).status() == 200
    expect admin().post("/jobs/{job}/close", "").status() == 204
    expect loss_of(1, 1) == "100, 2.0000, scaled, 30"
  })
}

test "a corrected entry keeps its place, however Postgres finds the rows" {
  // Without the index, a row that was updated is found after the others.
  with_server(["drop index entry_by_job"], () => {
    _ = (add_paper("Board"), add_machine("Press", 100, "2"))
    job = start_job(1000, flyer)
    _ = report(job, 1, 500, 100)
    expect admin().put("/jobs/{job}/paper/1", paper_json("flyer", 2000)).status() == 200
  })
}

// ## Fields that are left out

test "a recount has to say whether its pallet ends the run, so it can't hide a shortage" {
  with_shop(() => {
    job = start_job(1000, flyer)
    path = "/jobs/{job}/pallets/{report(job, 1, 900, 118, ends_run: true).int_at("entry_id")}"

    refused = admin().put(path, `{"step":1,"good":890,"spoiled":118}`)
    expect refused.status() == 400 and refused.text_at("field") == "ends_run"
    shown = admin().get("/jobs/{job}")
    expect shown.text_at("status") == "short"
    expect shown.json_at("shortages") == `[{"section":"flyer","sheets":202,"enough_for":900}]`
    entries = admin().get("/jobs/{job}/entries")
    expect entries.int_at("items.1.good") == 900 and not entries.contains("corrected")
    expect loss_of(1, 1) == "100, 2.0000, scaled, 1"

    ended = admin().put(path, pallet_json(1, 890, 118, ends_run: true))
    expect ended.status() == 200 and ended.text_at("job.status") == "short"
    expect ended.json_at("job.shortages") == `[{"section":"flyer","sheets":213,"enough_for":890}]`

    reopened = admin().put(path, pallet_json(1, 890, 118, ends_run: false))
    expect reopened.status() == 200 and reopened.text_at("job.status") == "enough"
    expect admin().get("/jobs/{job}").int_at("sections.0.steps.0.waiting") == 112
    expect loss_of(1, 1) == starting_press
  })
}

test "a new pallet may leave out ends_run, but its correction may not, even in a closed job" {
  with_shop(() => {
    job = start_job(1000, flyer)
    added = admin().post("/jobs/{job}/pallets", `{"step":1,"good":500,"spoiled":110}`)
    expect added.status() == 201 and added.text_at("job.status") == "enough"
    expect admin().get("/jobs/{job}").int_at("sections.0.steps.0.waiting") == 510

    path = "/jobs/{job}/pallets/{added.int_at("entry_id")}"
    expect admin().put(path, `{"step":1,"good":0,"spoiled":0}`).status() == 400
    expect admin().post("/jobs/{job}/close", "").status() == 204
    expect admin().put(path, `{"step":1,"good":0,"spoiled":0}`).status() == 400
    expect admin().put(path, pallet_json(1, 0, 0, ends_run: false)).status() == 200
  })
}

// The fields are taken from what the server lists, so this covers any that are added later.
test "a request that replaces something has to give all of its fields, or nothing changes" {
  with_shop(() => {
    job = start_job(1000, flyer)
    _ = report(job, 1, 900, 118, ends_run: each(false, true))
    if each(false, true) { _ = admin().post("/jobs/{job}/close", "") }

    entries = admin().get("/jobs/{job}/entries")
    for (path, listed) in [
      ("/machines/1", admin().get("/machines").json_at("items.0")),
      ("/jobs/{job}/paper/1", entries.json_at("items.0")),
      ("/jobs/{job}/pallets/2", entries.json_at("items.1")),
    ] {
      var whole = json.decode<Map<Text, json.RawJson>>(listed)
      whole.retain((field, _) => field != "id" and not field.starts_with("recorded_"))
      before = test_db.read_rows()
      for field, _ in whole {
        var partial = copy whole
        _ = partial.swap_remove(field)
        refused = admin().put(path, json.encode(partial))
        expect refused.status() == 400 and refused.text_at("field") == field
      }

      expect test_db.read_rows() == before
      expect admin().put(path, json.encode(whole)).status() == 200
    }
  })
}

// ## Corrections that don't fit

test "a correction can't take away what a later step has used" {
  with_shop(() => {
    job = start_job(1000, booklet)  // Its paper is entries 1 and 2.
    path = "/jobs/{job}/pallets/{report(job, text_press, 500, 100).int_at("entry_id")}"
    _ = report(job, folder, 400, 20)

    expect admin().put(path, pallet_json(text_press, 419, 100)).status() == 409
    expect admin().put(path, pallet_json(text_press, 420, 100)).status() == 200
    expect admin().put("/jobs/{job}/paper/2", paper_json("text", 519)).status() == 409
    expect admin().put("/jobs/{job}/paper/2", paper_json("text", 520)).text_at("job.status")
      == "short"
  })
}

test "a correction can't use paper that came later, and paper goes to a section's exact name" {
  with_shop(() => {
    job = start_job(1000, flyer.replace(`"flyer"`, `"text"`))
    path = "/jobs/{job}/pallets/{report(job, 1, 900, 118).int_at("entry_id")}"
    expect issue(job, "text", 100).status() == 201

    refused = admin().put(path, pallet_json(1, 1003, 118))
    expect refused.status() == 409 and refused.text_at("code") == "more_than_waiting"
    expect admin().put(path, pallet_json(1, 1002, 118)).text_at("job.status") == "complete"

    misspelled = issue(job, "Text", 1)
    expect misspelled.status() == 422 and misspelled.text_at("code") == "unknown_section"
  })
}

test "a correction has to name an entry of that job and that kind" {
  with_shop(() => {
    (job, other) = (start_job(1000, flyer), start_job(1000, flyer))  // Their paper is 1 and 2.
    pallet = report(job, 1, 500, 100).int_at("entry_id")

    expect admin().put("/jobs/{other}/pallets/{pallet}", pallet_json(1, 0, 0)).status() == 404
    expect admin().put("/jobs/{other}/paper/1", paper_json("flyer", 2000)).status() == 404
    expect admin().put("/jobs/{job}/paper/{pallet}", paper_json("flyer", 1)).status() == 404
    expect admin().put("/jobs/{job}/pallets/1", pallet_json(1, 0, 0)).status() == 404
    expect admin().put("/jobs/{job}/pallets/{pallet}", pallet_json(2, 0, 0)).status() == 422
    expect admin().put("/jobs/{job}/paper/1", paper_json("index", 2000)).status() == 422
  })
}
