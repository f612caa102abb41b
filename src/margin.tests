import ./loss { Percent }

const press = Loss { setup: 100, running_percent: 2 }

fn fitted_as(loss: Loss, runs: [(Int, Int)]) -> Fit {
  Fit { loss, basis: :fitted, runs: runs.map(((good, spoiled)) => Run { good, spoiled }) }
}

fn margin_of_five(good: Int, spoiled: Int, loss: Loss = press) -> Int {
  margin_of(fitted_as(loss, List.filled(5, (good, spoiled))), 100)
}

test "a run is compared exactly with the whole pieces that are expected of it" {
  expect margin_of_five(1000, 132) == 10 and margin_of_five(1000, 133) == 11
  expect margin_of_five(1001, 121) == 0 and margin_of_five(1001, 133) == 10

  (n, all_spoiled) = (1_000_000_000_000, Loss { setup: 0, running_percent: 100 })
  expect margin_of_five(n, n, all_spoiled) == 0 and margin_of_five(n, n + 1, all_spoiled) == 1
}

test "runs that did better than expected need no margin, even if that's too many to count" {
  expect margin_of_five(1000, 0) == 0
  worst = Loss { setup: 0, running_percent: 10_000_000_000 }
  expect margin_of_five(1_000_000_000_000, 1000, worst) == 0
}

test "with fewer than five runs, 25 is only the least margin" {
  few = fitted_as(press, [(1000, 120), (1000, 120), (1000, 180)])
  expect margin_of(few, 0) == 0 and margin_of(few, 66) == 25 and margin_of(few, 67) == 50
}

test "a loss of nothing has no margin, whatever some runs spoiled" {
  runs = List.filled(each(3, 9), (1000, 0)) + [(1000, 50)]
  expect margin_of(fitted_as(Loss { setup: 0, running_percent: 0 }, runs), 100) == 0
}

// A job's 20,000 entries can each have 100,000,000 pieces.
const most = 2_000_000_000_000

test "the worst runs that a job can have give a safe loss that can be counted" {
  usual = Run { good: each(1, 333, most), spoiled: each(0, 1, most) }
  bad = Run { good: each(1, most), spoiled: most }
  starting =
    each(press, Loss { setup: 0, running_percent: 100 }, Loss { setup: 0, running_percent: 0 })
  fitted = fit.fit(List.filled(each(0, 3), usual) + [bad, bad], starting)
  safe = fitted.loss.raised(margin_of(fitted, 100))
  expect safe.setup >= fitted.loss.setup and safe.running_percent >= fitted.loss.running_percent
}

type Small = Int where 0 <= it <= 60
type Length = Int where 1 <= it <= 200

test "the margin is the first that covers enough runs, when each is tried in turn" (
  runs: List<(Length, Small)>,
  setup: Small,
  percent: Small,
  safety: Safety,
) {
  var tried = 0
  if safety > 0 and setup + percent > 0 {
    if runs.size < 5 { tried = 25 }
    loop {
      covered = runs.count(((good, spoiled)) => {
        allowance = setup + (good * percent + 99) / 100
        (spoiled - allowance) * 100 <= allowance * tried
      })

      if covered * 100 >= safety * runs.size { break }
      tried += 1
    }
  }

  loss = Loss { setup, running_percent: Percent.units(percent * 10_000) }
  expect margin_of(fitted_as(loss, runs.map(run => (Int(run.0), Int(run.1)))), safety) == tried
}
