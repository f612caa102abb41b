// Recording pallets and paper, so that each fits its job and is counted once.
import tasks
import server/scenarios { TestClient }
import ../main
import ./shop {
  add_operator, admin, binder, booklet, flyer, folder, issue, job_json, pallet_json, report,
  start_job, text_press, with_shop, with_token,
}

with main

test "an entry that doesn't fit the job is refused, and leaves nothing behind" {
  with_shop(() => {
    job = start_job(1000, booklet)
    _ = report(job, text_press, 500, 100)
    before = admin().get("/jobs/{job}").body

    expect report(job, folder, 490, 11).text_at("error")
      == "Step 3 would use 501 pieces, when only 500 were waiting there."
    expect report(job, binder, 1, 0).text_at("code") == "more_than_waiting"
    expect report(job, 5, 0, 0).text_at("code") == "unknown_step"
    expect report(job, 0, 0, 0).status() == 400 and report(job, folder, -1, 0).status() == 400
    expect report(9, folder, 0, 0).status() == 404
    expect issue(job, "index", 1).text_at("code") == "unknown_section"
    expect admin().get("/jobs/{job}").body == before
  })
}

test "operators who report at once can't use the same pieces" {
  with_shop(() => {
    job = start_job(1000, booklet)
    _ = report(job, text_press, 500, 100)
    operators = [add_operator("ann"), add_operator("bo"), add_operator("cy")]
    statuses = tasks.map_index(3, at => {
      operators[at].post("/jobs/{job}/pallets", pallet_json(folder, 190, 10)).status()
    })

    expect statuses.sorted() == [201, 201, 409]
    expect admin().get("/jobs/{job}").int_at("sections.1.steps.1.waiting") == 100
  })
}

// ## Retries

test "a retry doesn't count a pallet twice, even if a reply is lost" {
  set_time_limit(120s)
  with_shop(() => {
    job = start_job(1000, flyer)
    ann = add_operator("ann").with_header("idempotency-key", "pallet 1")
    _ = simulate(
      only: [:lost_reply],
      () => ann.post("/jobs/{job}/pallets", pallet_json(1, 300, 100)),
    )
    expect ann.post("/jobs/{job}/pallets", pallet_json(1, 300, 100)).status() == 201
    expect admin().get("/jobs/{job}").int_at("sections.0.steps.0.good") == 300
  })
}

test "a retry gets its first reply, even once its job is closed" {
  with_shop(() => {
    starter = admin().with_header("idempotency-key", "job 1")
    started = starter.post("/jobs", job_json(1000, flyer))
    restarted = starter.post("/jobs", job_json(1000, flyer))
    expect started.status() == 201 and restarted.status() == 201 and restarted.body == started.body
    expect admin().get("/jobs").int_at("items.size") == 1

    recorder = admin().with_header("idempotency-key", "pallet 1")
    recorded = recorder.post("/jobs/1/pallets", pallet_json(1, 900, 118))
    expect admin().post("/jobs/1/close", "").status() == 204
    retried = recorder.post("/jobs/1/pallets", pallet_json(1, 900, 118))
    expect recorded.status() == 201 and retried.status() == 201 and retried.body == recorded.body

    refused = report(1, 1, 900, 118)
    expect refused.status() == 409 and refused.text_at("code") == "job_closed"
    expect admin().get("/jobs/1/entries").int_at("items.size") == 2
  })
}

fn record_under_key(client: TestClient, path: Str) -> Int {
  keyed = client.with_header("idempotency-key", "pallet 1")
  keyed.post(path, pallet_json(1, 100, 100)).int_at("entry_id")
}

test "an idempotency key belongs to one account, whichever of its tokens is sent" {
  with_shop(() => {
    path = "/jobs/{start_job(1000, flyer)}/pallets"
    ann = add_operator("ann")
    first = [ann, admin()].map(client => record_under_key(client, path))
    expect first[0] != first[1]

    for at, id in [2, 1] {
      renewed = with_token("renewed", admin().post("/accounts/{id}/token", "").text_at("token"))
      expect record_under_key(renewed, path) == first[at]
    }
  })
}
