// The paper that an order needs. small_orders.tests has the orders of 250 or fewer.
import ../main
import ./shop {
  admin, at_safety, binder, booklet, cover_press, estimate, flyer, folder, job_json, machine_json,
  report, start_job, text_press, with_shop,
}

with main

test "an estimate works back through the binder, the folder, the cut and the press" {
  with_shop(() => {
    reply = estimate(1000, booklet)
    expect reply.int_at("binding.0.spoiled") == 20
    expect reply.int_at("sections.0.sheets") == 255 + 100 + 6
    expect reply.int_at("sections.1.steps.1.good") == 2040
    expect reply.int_at("sections.1.steps.0.good") == 2040 + 20 + 21
    expect reply.int_at("sections.1.sheets") == 2081 + 100 + 42
    expect reply.json_at("papers")
      == `[{"paper_id":1,"sheets":361,"spare":0},{"paper_id":2,"sheets":2223,"spare":0}]`

    one_paper = booklet.replace(`"paper_id": 1`, `"paper_id": 2`)
    expect estimate(1000, one_paper).json_at("papers") == `[{"paper_id":2,"sheets":2584,"spare":0}]`
    expect estimate(1, flyer).int_at("sections.0.sheets") == 102
  })
}

test "each step of an estimate has the runs of its own machine and paper" {
  with_shop(() => {
    bound_as_board = booklet.replace(`"binding": {"paper_id": 2`, `"binding": {"paper_id": 1`)
    job = start_job(4000, bound_as_board)
    _ = report(job, cover_press, 1000, 60, ends_run: true)
    _ = report(job, text_press, 5000, 300, ends_run: true)
    _ = report(job, folder, 4000, 60)
    _ = report(job, binder, 1000, 40, ends_run: true)

    reply = estimate(1000, bound_as_board)
    steps = ["sections.0.steps.0", "sections.1.steps.0", "sections.1.steps.1", "binding.0"]
    expect steps.map(step => (reply.int_at("{step}.loss.setup"), reply.int_at("{step}.runs")))
      == [(50, 1), (150, 1), (20, 0), (20, 1)]
  })
}

// ## At a safety

test "an estimate uses the safe loss, and shows the ordinary one beside its margin" {
  with_shop(() => {
    ordinary = estimate(1000, flyer)
    expect ordinary.json_at("papers") == `[{"paper_id":1,"sheets":1120,"spare":0}]`
    expect ordinary.int_at("sections.0.spare") == 0
    expect ordinary.int_at("sections.0.steps.0.margin_percent") == 0
    expect estimate(1000, at_safety(0, flyer)).body == ordinary.body

    expect estimate(1000, at_safety(each(1, 90), flyer)).json_at("sections.0")
      == `{"name":"flyer","paper_id":1,"sheets":1150,"spare":30,"steps":[{"machine_id":1,`
        + `"good":1000,"spoiled":150,"loss":{"setup":100,"running_percent":2.0000},`
        + `"basis":"starting","runs":0,"margin_percent":25}]}`
  })
}

test "a press that spoils nothing has no margin, so an order of 1,000 gets no spare sheets" {
  with_shop(() => {
    _ = admin().put("/machines/1", machine_json("Press", 0, "0"))
    reply = estimate(1000, at_safety(100, flyer))
    expect reply.int_at("sections.0.sheets") == 1000
    expect reply.int_at("sections.0.steps.0.margin_percent") == 0
  })
}

test "a book's spare sheets allow for the binding too, and add up by paper" {
  with_shop(() => {
    reply = estimate(1000, at_safety(90, booklet))
    expect reply.json_at("papers")
      == `[{"paper_id":1,"sheets":389,"spare":28},{"paper_id":2,"sheets":2281,"spare":58}]`
    expect reply.int_at("sections.0.spare") == 28 and reply.int_at("sections.1.spare") == 58
    expect reply.int_at("binding.0.spoiled") == 26
    expect reply.int_at("binding.0.margin_percent") == 25

    one_paper = booklet.replace(`"paper_id": 1`, `"paper_id": 2`)
    expect estimate(1000, at_safety(90, one_paper)).json_at("papers")
      == `[{"paper_id":2,"sheets":2670,"spare":86}]`
  })
}

// ## Refusals

test "an order that can't be made is refused" {
  with_shop(() => {
    expect estimate(0, flyer).status() == 400
    expect estimate(1, `"sections": []`).status() == 400
    expect estimate(1, flyer.replace(`{"machine_id": 1}`, "")).status() == 400
    expect estimate(1, booklet.replace(`"text"`, `"Cover"`)).status() == 400
    expect estimate(1, booklet.replace(`"cut_into": 4`, `"cut_into": 0`)).status() == 400
    expect estimate(1, booklet.replace(`"cut_into"`, `"cut_in"`)).status() == 400
    expect estimate(1, booklet.replace(`"binding"`, `"bindery"`)).status() == 400

    cut_twice = `{"machine_id": 1, "cut_into": 40}, {"machine_id": 2, "cut_into": 26}`
    expect estimate(1, flyer.replace(`{"machine_id": 1}`, cut_twice)).status() == 400

    unknown_machine = flyer.replace(`"machine_id": 1`, `"machine_id": 9`)
    expect estimate(1, unknown_machine).text_at("code") == "unknown_machine"
    unknown_paper = flyer.replace(`"paper_id": 1`, `"paper_id": 9`)
    expect estimate(1, unknown_paper).text_at("code") == "unknown_paper"
    stray_paper = flyer + `, "binding": {"paper_id": 2, "steps": [{"machine_id": 3}]}`
    expect estimate(1, stray_paper).text_at("code") == "binding_paper"
    expect estimate(100_000_000, flyer).text_at("code") == "too_many_sheets"
  })
}

test "an order that needs exactly the most sheets is accepted" {
  with_shop(() => {
    expect estimate(98_039_117, flyer).int_at("sections.0.sheets") == 100_000_000
    expect estimate(98_039_118, flyer).text_at("code") == "too_many_sheets"
  })
}

test "the limit on a section's sheets counts its spare ones" {
  with_shop(() => {
    expect estimate(98_000_000, at_safety(0, flyer)).int_at("sections.0.sheets") == 99_960_100
    refused = estimate(98_000_000, at_safety(90, flyer))
    expect refused.status() == 422 and refused.text_at("code") == "too_many_sheets"
    expect admin().post("/jobs", job_json(98_000_000, at_safety(90, flyer))).body == refused.body
  })
}
