// A job from start to finish: its paper, its pieces, its warnings and its closing.
import ../main
import ./shop {
  add_operator, admin, binder, booklet, cover_press, estimate, flyer, folder, issue, job_json,
  loss_of, pallet_json, print_flyers, report, sheets_in, start_job, starting_press, text_press,
  with_shop,
}

with main

test "a job starts with the paper of its estimate" {
  with_shop(() => {
    ann = add_operator("ann")
    job = ann.get("/jobs/{start_job(1000, booklet)}")
    expect job.text_at("status") == "enough" and job.json_at("shortages") == "[]"
    expect job.int_at("expected") == 1000 and job.int_at("finished") == 0
    expect job.int_at("sections.0.sheets") == 361 and job.int_at("sections.1.sheets") == 2223
    expect job.int_at("sections.1.steps.0.waiting") == 2223
    expect job.int_at("sections.1.steps.1.step") == 3 and job.int_at("binding.0.step") == 4

    expect ann.post("/jobs", job_json(1, flyer)).status() == 403
    expect admin().post("/jobs", job_json(100_000_000, flyer)).status() == 422
    expect ann.get("/jobs/9").status() == 404
  })
}

test "a job shows where each section's pieces are" {
  with_shop(() => {
    job = start_job(1000, booklet)
    _ = report(job, cover_press, 200, 100, ends_run: true)
    _ = report(job, text_press, 900, 100)
    _ = report(job, folder, 701, 20)
    _ = report(job, binder, 90, 10)

    shown = admin().get("/jobs/{job}")
    expect shown.json_at("sections.0")
      == `{"name":"cover","per_book":1,"sheets":300,"ready":700,"steps":[{"step":1,`
        + `"machine_id":1,"paper_id":1,"cut_into":4,"waiting":0,"good":200,"spoiled":100}]}`
    expect shown.int_at("sections.1.per_book") == 2 and shown.int_at("sections.1.ready") == 501
    expect shown.json_at("binding.0")
      == `{"step":4,"machine_id":3,"paper_id":2,"cut_into":1,"waiting":250,"good":90,"spoiled":10}`
  })
}

test "both sides of a sheet are printed on one press, in a run each" {
  with_shop(() => {
    both_sides = flyer.replace(`{"machine_id": 1}`, `{"machine_id": 1}, {"machine_id": 1}`)
    job = start_job(1000, both_sides)
    expect admin().get("/jobs/{job}").int_at("sections.0.sheets") == 1243
    expect report(job, 1, 1120, 123, ends_run: true).text_at("job.status") == "enough"
    expect report(job, 2, 1000, 120, ends_run: true).text_at("job.status") == "complete"
    expect loss_of(1, 1) == "100, 2.0000, scaled, 2"
  })
}

test "a binder that cuts two books from each set can finish one more than was ordered" {
  with_shop(() => {
    job = start_job(1001, booklet.replace(`"machine_id": 3`, `"machine_id": 3, "cut_into": 2`))
    expect sheets_in(admin().get("/jobs/{job}"), "sections") == [233, 1187]
    _ = report(job, cover_press, 130, 103)
    _ = report(job, text_press, 1065, 122)
    _ = report(job, folder, 1034, 31)

    done = report(job, binder, 501, 16)
    expect done.text_at("job.status") == "complete" and done.int_at("job.finished") == 1002
  })
}

test "with no binding, the scarcest section limits the finished sets, and only it is short" {
  with_shop(() => {
    unbound = booklet.cut_text(`"binding"`).0.trim().trim_suffix(",")
    job = start_job(1000, unbound)
    expect sheets_in(admin().get("/jobs/{job}"), "sections") == [355, 2181]
    _ = report(job, cover_press, 250, 105, ends_run: true)
    _ = report(job, text_press, 2040, 141, ends_run: true)

    warned = report(job, folder, 1999, 41)
    expect warned.text_at("job.status") == "short" and warned.int_at("job.finished") == 999
    expect warned.json_at("job.shortages") == `[{"section":"text","sheets":103,"enough_for":999}]`
  })
}

// ## Warnings

test "a job that falls short is told what to reprint, and that finishes it" {
  with_shop(() => {
    job = start_job(1000, booklet)
    expect report(job, cover_press, 255, 106).text_at("job.status") == "enough"
    expect report(job, text_press, 2081, 142).text_at("job.status") == "enough"

    // The folder leaves the text 60 short, which takes 61 printed sheets. The press's run then
    // comes to 2142 good and 143 spoiled, which is 62 more sheets than it had.
    warned = report(job, folder, 1980, 101)
    expect warned.text_at("job.status") == "short" and warned.int_at("job.expected") == 970
    expect warned.json_at("job.shortages") == `[{"section":"text","sheets":62,"enough_for":970}]`

    expect issue(job, "text", 61).int_at("job.shortages.0.sheets") == 1
    expect issue(job, "text", 1).text_at("job.status") == "enough"
    expect report(job, text_press, 61, 1).status() == 201
    expect report(job, folder, 60, 1).status() == 201

    done = report(job, binder, 1000, 20)
    expect done.text_at("job.status") == "complete" and done.int_at("job.finished") == 1000
  })
}

test "a run that spoils just what's expected isn't warned partway through" {
  with_shop(() => {
    job = start_job(1000, booklet)
    _ = report(job, cover_press, 255, 106, ends_run: true)
    _ = report(job, text_press, 2081, 142, ends_run: true)
    _ = report(job, folder, 2040, 41, ends_run: true)

    expect estimate(550, booklet).int_at("binding.0.spoiled") == 16
    expect report(job, binder, 550, 16).json_at("job.shortages") == "[]"
    expect report(job, binder, 450, 4).text_at("job.status") == "complete"
  })
}

test "what one job teaches can put another one short" {
  with_shop(() => {
    waiting = start_job(1000, flyer)
    print_flyers(1000, 180)
    expect admin().get("/jobs/{waiting}").int_at("shortages.0.sheets") == 60
  })
}

test "a reprint that's too large to count doesn't hide another section's" {
  with_shop(() => {
    folded_five_times = `{"machine_id": 2}, `.repeat(4) + `{"machine_id": 2}`
    job = start_job(1000, booklet.replace(`{"machine_id": 2}`, folded_five_times))
    _ = report(job, cover_press, 0, 110)
    _ = issue(job, "text", 10_000_000)
    _ = report(job, text_press, 10_000_001, 100)

    // The folder's only run spoils ten million pieces for one good one.
    warned = report(job, folder, 1, 10_000_000, ends_run: true)
    expect warned.json_at("job.shortages")
      == `[{"section":"cover","sheets":10,"enough_for":964},`
        + `{"section":"text","sheets":null,"enough_for":0}]`
    expect warned.json_at("job.top_ups")
      == `[{"section":"cover","sheets":10},{"section":"text","sheets":null}]`
  })
}

// ## Closing and listing

test "closing a job ends its runs and its warnings, and reopening it brings them back" {
  with_shop(() => {
    job = start_job(1000, flyer)
    pallet = report(job, 1, 500, 220).int_at("entry_id")
    expect add_operator("ann").post("/jobs/{job}/close", "").status() == 403

    for _ in 0..2 { expect admin().post("/jobs/{job}/close", "").status() == 204 }
    closed = admin().get("/jobs/{job}")
    expect closed.text_at("status") == "closed" and closed.json_at("shortages") == "[]"
    expect loss_of(1, 1) == "200, 4.0000, scaled, 1"
    expect report(job, 1, 1, 0).text_at("code") == "job_closed"
    expect issue(job, "flyer", 1).text_at("code") == "job_closed"

    expect admin().put("/jobs/{job}/pallets/{pallet}", pallet_json(1, 500, 165)).status() == 200
    expect loss_of(1, 1) == "150, 3.0000, scaled, 1"

    expect admin().post("/jobs/{job}/reopen", "").status() == 204
    expect admin().get("/jobs/{job}").int_at("shortages.0.sheets") == 55
    expect loss_of(1, 1) == starting_press
  })
}

test "the list of running jobs has each one's warnings" {
  with_shop(() => {
    jobs = [start_job(1000, flyer), start_job(1000, flyer), start_job(1000, booklet)]
    _ = admin().post("/jobs/{jobs[0]}/close", "")
    _ = report(jobs[2], cover_press, 0, 110)

    first = admin().get("/jobs?limit=1")
    expect first.int_at("items.0.id") == jobs[1] and first.text_at("items.0.status") == "enough"
    rest = admin().get("/jobs?after={first.text_at("next")}")
    expect rest.int_at("items.size") == 1
    expect rest.json_at("items.0.shortages") == `[{"section":"cover","sheets":10,"enough_for":964}]`
    expect admin().get("/jobs?closed=true").int_at("items.0.id") == jobs[0]
  })
}
