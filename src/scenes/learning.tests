// Which runs a machine's loss is learned from, and what they teach.
import ../main
import ./shop {
  admin, digital_machines, estimate, flyer, issue, loss_of, machine_json, margin_at, pallet_json,
  print_flyers, report, sheets_and_spare, sheets_for, start_job, starting_press, with_shop,
}

with main

test "a machine's losses are learned for each paper, from runs that have ended" {
  with_shop(() => {
    job = start_job(1000, flyer)
    _ = report(job, 1, 400, 66)
    expect loss_of(1, 1) == starting_press
    _ = report(job, 1, 600, 9, ends_run: true)
    expect loss_of(1, 1) == "62, 1.2500, scaled, 1"

    print_flyers(5000, 135)
    expect loss_of(1, 1) == "60, 1.5000, fitted, 2"
    expect loss_of(1, 2) == starting_press and loss_of(2, 1) == "20, 1.0000, starting, 0"

    reply = estimate(10_000, flyer)
    expect reply.int_at("sections.0.sheets") == 10_210
    expect reply.text_at("sections.0.steps.0.basis") == "fitted"
    expect admin().get("/machines/1/losses/9").status() == 404
    expect admin().get("/machines/9/losses/1").status() == 404
  })
}

test "a run that made nothing isn't learned from" {
  with_shop(() => {
    print_flyers(0, 30)
    expect loss_of(1, 1) == starting_press
  })
}

test "only the latest 30 runs count" {
  set_time_limit(120s)
  with_shop(() => {
    job = start_job(100_000, flyer)
    for run in 0..46 {
      _ = issue(job, "flyer", 2000)
      _ = report(job, 1, 1000, if run < 30 { 240 } else { 60 }, ends_run: true)
    }

    expect loss_of(1, 1) == "50, 1.0000, scaled, 30"
  })
}

test "a run is as recent as its last pallet, whenever it's corrected or its job is closed" {
  set_time_limit(120s)
  with_shop(() => {
    job = start_job(1000, flyer)
    pallet = report(job, 1, 500, 110).int_at("entry_id")
    for _ in 0..30 { print_flyers(500, 110) }

    // If it were among the latest 30, it would be a wreck, and only 29 would be fitted.
    expect admin().post("/jobs/{job}/close", "").status() == 204
    expect admin().put("/jobs/{job}/pallets/{pallet}", pallet_json(1, 500, 600)).status() == 200
    expect loss_of(1, 1) == "100, 2.0000, scaled, 30"
  })
}

// ## Wrecks

// Three runs bear out the press's starting loss, and a fourth is wrecked. Returns the wreck's job
// and its pallet.
fn wreck_fourth_run() -> (Int, Int) {
  for (good, spoiled) in [(1000, 120), (2000, 140), (5000, 200)] { print_flyers(good, spoiled) }
  job = start_job(20_000, flyer)
  (job, report(job, 1, 10_000, 3000, ends_run: true).int_at("entry_id"))
}

test "a wreck counts in its own job, but not in a loss, an estimate or a reprint" {
  with_shop(() => {
    (job, _) = wreck_fourth_run()
    expect loss_of(1, 1) == "100, 2.0000, fitted, 3"
    expect sheets_for(100) == 202 and sheets_for(5000) == 5200
    expect admin().get("/jobs/{start_job(100, flyer)}").int_at("sections.0.sheets") == 202

    wrecked = admin().get("/jobs/{job}")
    expect wrecked.int_at("sections.0.steps.0.spoiled") == 3000
    expect wrecked.json_at("shortages") == `[{"section":"flyer","sheets":10300,"enough_for":10000}]`
  })
}

test "a wreck is judged among the latest 30 runs, and no older run takes its place" {
  set_time_limit(120s)
  with_shop(() => {
    if each(false, true) { print_flyers(1000, 600) }  // It's as bad as the wreck, but too old.
    for _ in 0..29 { print_flyers(500, 110) }
    print_flyers(1000, 600)
    expect loss_of(1, 1) == "100, 2.0000, scaled, 29"
    expect sheets_for(100) == 202 and sheets_for(50_000) == 51_100
  })
}

test "a correction can make or unmake a wreck, and exactly twice isn't one" {
  with_shop(() => {
    (job, pallet) = wreck_fourth_run()
    path = "/jobs/{job}/pallets/{pallet}"

    _ = admin().put(path, pallet_json(1, 10_000, 601, true))
    expect loss_of(1, 1) == "100, 2.0000, fitted, 3"
    _ = admin().put(path, pallet_json(1, 10_000, 600, true))
    expect admin().get("/machines/1/losses/1").int_at("runs") == 4
    _ = admin().put(path, pallet_json(1, 10_000, 300, true))
    expect loss_of(1, 1) == "100, 2.0000, fitted, 4"
    _ = admin().put(path, pallet_json(1, 10_000, 3000, true))
    expect loss_of(1, 1) == "100, 2.0000, fitted, 3"
  })
}

test "a run isn't a wreck just for being short or long" {
  with_shop(() => {
    for (good, spoiled) in [(100, 102), (1000, 120), (50_000, 1100)] { print_flyers(good, spoiled) }
    expect loss_of(1, 1) == "100, 2.0000, fitted, 3"
  })
}

test "neither of two runs is a wreck" {
  with_shop(() => {
    for spoiled in [120, 3000] { print_flyers(1000, spoiled) }
    expect loss_of(1, 1) == "2500, 50.0000, scaled, 2"
  })
}

test "a second bad run unmakes a wreck, and both are learned from" {
  with_shop(() => {
    for spoiled in [120, 120, 360] { print_flyers(1000, spoiled) }
    expect loss_of(1, 1) == "100, 2.0000, scaled, 2"
    print_flyers(1000, 360)
    expect loss_of(1, 1) == "300, 6.0000, scaled, 4"
  })
}

test "a wreck is judged by today's starting loss, and there's none if that's zero" {
  with_shop(() => {
    _ = wreck_fourth_run()
    _ = admin().put("/machines/1", machine_json("Press", 0, "0"))
    expect loss_of(1, 1) == "0, 12.0000, fitted, 4"

    _ = admin().put("/machines/1", machine_json("Press", 100, "2"))
    expect loss_of(1, 1) == "100, 2.0000, fitted, 3"
    expect sheets_for(100) == 202 and sheets_for(5000) == 5200
  })
}

// ## Clean runs and short runs

fn print_runs(times: Int, good: Int, spoiled: Int) {
  for _ in 0..times { print_flyers(good, spoiled) }
}

test "clean short runs don't erase the loss that the long runs show" {
  set_time_limit(120s)
  with_shop(digital_machines, () => {
    print_runs(14, 10_000, 100)
    print_runs(16, 25, 0)
    expect loss_of(1, 1) == "0, 0.9972, fitted, 30"
    for safety in [0, 90, 100] { expect sheets_and_spare(10_000, safety) == (10_100, 0) }
  })
}

test "if just half of the runs are clean, they're fitted by medians" {
  set_time_limit(120s)
  with_shop(digital_machines, () => {
    print_runs(15, 10_000, 100)
    print_runs(15, 25, 0)
    expect loss_of(1, 1) == "0, 1.0000, fitted, 30"
  })
}

test "short runs that are mostly clean teach the share that they spoiled in all" {
  set_time_limit(120s)
  with_shop(digital_machines, () => {
    print_runs(18, 50, 0)
    print_runs(12, 50, 1)
    expect loss_of(1, 1) == "0, 0.8000, scaled, 30"
    expect sheets_for(10_000) == 10_080
  })
}

test "a clean run of under 1,000 leaves the starting loss, and still has a margin" {
  with_shop(digital_machines, () => {
    print_flyers(each(25, 999), 0)
    expect loss_of(1, 1) == "0, 1.0000, starting, 1"
    expect sheets_for(10_000) == 10_100 and sheets_and_spare(10_000, 90) == (10_125, 25)
  })
}

test "a clean short run leaves the starting setup too" {
  with_shop(() => {
    print_flyers(25, 0)
    expect sheets_for(10_000) == 10_300
  })
}

test "a clean run of 1,000 takes the loss to nothing" {
  with_shop(digital_machines, () => {
    print_flyers(1000, 0)
    expect loss_of(1, 1) == "0, 0.0000, scaled, 1"
  })
}

test "a wreck's pieces don't count toward the 1,000" {
  with_shop(digital_machines, () => {
    print_runs(2, 25, 0)
    print_flyers(10_000, 100)
    expect loss_of(1, 1) == "0, 1.0000, starting, 2"
    expect sheets_for(10_000) == 10_100
  })
}

test "short runs teach all of their running loss" {
  set_time_limit(120s)
  (starting, good, spoiled, loss, sheets) = each(
    ("1", 50, 2, "0, 4.0000, scaled, 30", 10_400),
    ("1", 101, 1, "0, 0.9678, scaled, 30", 10_097),
    ("0.1", 200, 4, "0, 2.0000, scaled, 30", 10_200),
  )
  with_shop(digital_machines, () => {
    _ = admin().put("/machines/1", machine_json("Digital", 0, starting))
    print_runs(30, good, spoiled)
    expect loss_of(1, 1) == loss
    expect sheets_for(10_000) == sheets
  })
}

// ## Margins

test "a margin is at least 25 until there are five runs, and then covers enough of them" {
  with_shop(() => {
    expect admin().get("/machines/1/losses/1").int_at("margin_percent") == 0
    expect [0, 1, 100].map(margin_at) == [0, 25, 25]
    for spoiled in [108, 114, 120, 132] { print_flyers(1000, spoiled) }
    expect [60, 100].map(margin_at) == [25, 25]

    print_flyers(1000, 143)
    expect loss_of(1, 1) == "100, 2.0000, scaled, 5"
    expect [60, 61, 80, 81, 100].map(margin_at) == [0, 10, 10, 20, 20]
    expect [60, 61, 80, 81, 100].map(safety => sheets_for(1000, safety))
      == [1120, 1132, 1132, 1144, 1144]
    expect admin().get("/machines/1/losses/1?safety=100").body
      == `{"loss":{"setup":100,"running_percent":2.0000},"basis":"scaled","runs":5,`
        + `"margin_percent":20}`
  })
}

test "a margin leaves out a wreck, and allows for bad runs that are learned from" {
  with_shop(() => {
    for spoiled in [108, 114, 120, 132, 143, 600] { print_flyers(1000, spoiled) }
    expect margin_at(100) == 20

    print_flyers(1000, 500)
    expect loss_of(1, 1) == "110, 2.2000, scaled, 7"
    expect [70, 80, 100].map(margin_at) == [9, 279, 355]
    expect [70, 80, 100].map(safety => sheets_for(1000, safety)) == [1144, 1501, 1602]
  })
}

test "a wreck isn't one of the five runs that a margin needs" {
  with_shop(() => {
    for spoiled in [120, 120, 120, 120, 600] { print_flyers(1000, spoiled) }
    expect margin_at(100) == 25
  })
}

test "runs that leave the starting loss still teach its margin" {
  with_shop(digital_machines, () => {
    print_runs(5, 25, 0)
    expect loss_of(1, 1) == "0, 1.0000, starting, 5" and margin_at(100) == 0
    print_runs(2, 25, 3)
    expect loss_of(1, 1) == "0, 1.0000, starting, 7" and margin_at(100) == 200
  })
}
