// The ten spare sheets that an order of 250 or fewer gets at a safety above 0.
import json
import ../layout { Layout }
import ../loss { Loss }
import ../main
import ../margin { Safety }
import ../model
import ./shop {
  admin, at_safety, digital_machines, estimate, flyer, issue, job_json, loss_of, machine_json,
  margin_at, print_flyers, report, set_safety, sheets_and_spare, start_job, warnings_in, with_shop,
}

with main

test "a small order gets ten spare sheets at any safety above 0, which its steps don't count" {
  with_shop(digital_machines, () => {
    expect estimate(50, flyer).json_at("papers") == `[{"paper_id":1,"sheets":51,"spare":0}]`
    expect sheets_and_spare(50, 0) == (51, 0)
    expect estimate(50, at_safety(each(1, 90), flyer)).json_at("sections.0")
      == `{"name":"flyer","paper_id":1,"sheets":61,"spare":10,"steps":[{"machine_id":1,`
        + `"good":50,"spoiled":1,"loss":{"setup":0,"running_percent":1.0000},`
        + `"basis":"starting","runs":0,"margin_percent":25}]}`
  })
}

test "an order of up to 250 is small, and a large one doesn't need ten spare sheets" {
  with_shop(digital_machines, () => {
    expect [1, 250, 1000, 5000].map(quantity => sheets_and_spare(quantity, 90))
      == [(12, 10), (263, 10), (1013, 3), (5063, 13)]
  })
}

test "an order of over 250 gets no fewer sheets than one of 250" {
  with_shop(digital_machines, () => {
    expect [251, 258, 259, 260].map(quantity => sheets_and_spare(quantity, 90))
      == [(263, 9), (263, 2), (263, 1), (264, 1)]
    expect sheets_and_spare(251, 0) == (254, 0)
    job = start_job(251, at_safety(90, flyer))
    expect admin().get("/jobs/{job}").int_at("sections.0.sheets") == 263

    four_up = flyer.replace(`"machine_id": 1`, `"machine_id": 1, "cut_into": 4`)
    expect [250, 251, 288, 289, 293].map(quantity => sheets_and_spare(quantity, 90, four_up))
      == [(74, 10), (74, 10), (74, 1), (74, 0), (75, 0)]
  })
}

test "ten spare sheets aren't added to a margin that has them, but are where nothing is lost" {
  with_shop(digital_machines, () => {
    on_offset = flyer.replace(`"machine_id": 1`, `"machine_id": 2`)
    expect sheets_and_spare(50, 90, on_offset) == (177, 26)

    _ = admin().put("/machines/1", machine_json("Digital", 0, "0"))
    expect sheets_and_spare(50, 90) == (60, 10)
    expect estimate(50, at_safety(90, flyer)).int_at("sections.0.steps.0.margin_percent") == 0
  })
}

// Paper 2 comes first, to show that an estimate lists papers in the order of their sections.
const book_with_plates: Str = """
  "sections": [
    \{"name": "text", "paper_id": 2, "per_book": 2, "steps": [\{"machine_id": 1}]},
    \{"name": "cover", "paper_id": 1, "steps": [\{"machine_id": 1, "cut_into": 4}]},
    \{"name": "plates", "paper_id": 2, "steps": [\{"machine_id": 2}]}],
  "binding": \{"paper_id": 2, "steps": [\{"machine_id": 3}]}
  """

test "each section of a small book has ten blank sheets spare, whatever its cuts and its share" {
  with_shop(digital_machines, () => {
    reply = estimate(100, at_safety(90, book_with_plates))
    expect [0, 1, 2].map(at => reply.int_at("sections.{at}.sheets")) == [219, 37, 233]
    expect [0, 1, 2].map(at => reply.int_at("sections.{at}.spare")) == [10, 10, 27]
    expect reply.json_at("papers")
      == `[{"paper_id":2,"sheets":452,"spare":37},{"paper_id":1,"sheets":37,"spare":10}]`
    expect ["good", "spoiled", "margin_percent"].map(field => reply.int_at("binding.0.{field}"))
      == [100, 5, 25]

    job = admin().get("/jobs/{start_job(100, at_safety(90, book_with_plates))}")
    expect [0, 1, 2].map(at => job.int_at("sections.{at}.sheets")) == [219, 37, 233]
  })
}

test "a small job is issued its ten spare sheets, and can use them up without a warning" {
  with_shop(digital_machines, () => {
    job = start_job(50, at_safety(90, flyer))
    shown = admin().get("/jobs/{job}")
    expect shown.int_at("sections.0.sheets") == 61 and shown.int_at("expected") == 60
    expect warnings_in(report(job, 1, 0, 10)) == ("enough", [], [])
    expect warnings_in(report(job, 1, 0, 1)) == ("short", [1], [1])
  })
}

test "raising a small job's safety doesn't ask for ten spare sheets" {
  with_shop(digital_machines, () => {
    job = start_job(50, flyer)
    expect admin().get("/jobs/{job}").int_at("sections.0.sheets") == 51
    safer = set_safety(job, 90)
    expect safer.int_at("sections.0.sheets") == 51
    expect safer.text_at("status") == "enough" and safer.json_at("top_ups") == "[]"
  })
}

test "a small order has ten spare sheets where a learned margin adds nothing" {
  with_shop(digital_machines, () => {
    for spoiled in [1, 1, 1, 2, 2] { print_flyers(50, spoiled) }
    expect loss_of(1, 1) == "0, 2.0000, scaled, 5" and margin_at(100) == 100
    expect sheets_and_spare(25, 100) == (36, 10) and sheets_and_spare(50, 100) == (61, 10)
  })
}

test "the limit on a section's sheets counts a small order's ten" {
  with_shop(digital_machines, () => {
    _ = admin().put("/machines/1", machine_json("Digital", 1, "0"))
    job = start_job(1, flyer)
    for _ in 0..5 {
      _ = issue(job, "flyer", 100_000_000)
      _ = report(job, 1, 50, 99_999_741, ends_run: true)
    }

    expect sheets_and_spare(249, 90) == (100_000_000, 10)
    for quantity in [250, 251] {
      expect sheets_and_spare(quantity, 0) == (99_999_741 + quantity, 0)
      refused = estimate(quantity, at_safety(90, flyer))
      expect refused.status() == 422 and refused.text_at("code") == "too_many_sheets"
      expect admin().post("/jobs", job_json(quantity, at_safety(90, flyer))).body == refused.body
    }
  })
}

type SlightSetup = Int where 0 <= it <= 25
type SlightPercent = Int where 0 <= it <= 8
type Several = Int where 1 <= it <= 4
type ShortOrder = Int where 1 <= it <= 300

test "estimates on both sides of 250 agree with piles that are moved by hand, and never shrink" (
  drawn_losses: [(SlightSetup, SlightPercent); 3],
  cut_into: Several,
  per_book: Several,
  drawn_quantity: ShortOrder,
  safety: Safety,
) {
  set_time_limit(5m)
  made_as = book_with_plates
    .replace(`"cut_into": 4`, "\"cut_into\": {cut_into}")
    .replace(`"per_book": 2`, "\"per_book\": {per_book}")
  made = json.decode<Layout>("\{{made_as}}")
  with_shop(digital_machines, () => {
    var ordinary = Map<Int, Loss>()
    for at, (setup, percent) in drawn_losses {
      body = machine_json("machine {at}", setup, "{percent}")
      reply = admin().put("/machines/{at + 1}", body)
      ordinary[at + 1] = json.decode<Loss>(reply.json_at("starting_loss"))
    }

    margin_percent = if safety > 0 { 25 } else { 0 }
    var for_smaller_order = [0; 3]
    for quantity in [Int(drawn_quantity), 250, 251, 250 + drawn_quantity].sorted() {
      reply = estimate(quantity, at_safety(safety, made_as))
      for at in 0..3 {
        usual = model.fewest_sheets(made, at, quantity, pairing => ordinary[pairing.machine_id])
        var sheets = model.fewest_sheets(made, at, quantity, pairing => {
          model.raised(ordinary[pairing.machine_id], margin_percent)
        })

        if safety > 0 and quantity <= 250 { sheets = max(sheets, usual + 10) }
        sheets = max(sheets, for_smaller_order[at])
        expect reply.int_at("sections.{at}.sheets") == sheets
        expect reply.int_at("sections.{at}.spare") == sheets - usual
        for_smaller_order[at] = sheets
      }
    }
  })
}
