// Fits a loss by medians (the Theil-Sen line), which bad runs sway less than averages.
import ./loss { Count, Loss, Percent, whole }
import ./run { Run, scale_rate }

// ## Proposing a running loss

// Returns the running loss, in millionths, that the middle pair of runs shows. That's none if the
// runs are too alike in length, or if the longer ones spoiled less.
pub fn slope(runs: [Run]) -> Count? {
  var slopes = List<Int>()
  for shorter in runs {
    for longer in runs {
      if not are_far_apart(shorter, longer) { continue }
      slopes.push(((longer.spoiled - shorter.spoiled) * whole).ceil_div(longer.good - shorter.good))
    }
  }

  slopes.sort()
  Count.of(try slopes.get(slopes.size / 2))
}

// Between closer runs, the luck of the setup would swamp the running loss.
fn are_far_apart(shorter: Run, longer: Run) -> Bool {
  longer.good - shorter.good >= max(500, shorter.good.ceil_div(2))
}

// Returns the starting rate, scaled by how the middle run did against its allowance.
pub fn scaled_rate(runs: [Run], starting: Loss) -> Count {
  median(runs.map(run => scale_rate(starting, run.spoiled, run.allowance(starting))))
}

// ## Fitting both losses

// Takes a running loss of up to `proposed` millionths, and finds the setup loss that goes with it.
pub fn fit_loss(runs: [Run], proposed: Count) -> Loss {
  require not runs.is_empty()

  claim runs.count(run => excess(run, result.millionths()) <= result.setup) * 2 > runs.size
  claim runs.count(run => run.spoiled >= result.setup) * 2 >= runs.size
  claim runs.count(run => share(run) >= result.millionths()) * 2 >= runs.size

  // A line that's steeper than this would need a setup loss below zero.
  steepest = median(runs.map(run => share(run)))
  rate: Count = min(proposed, steepest)
  setup = median(runs.map(run => excess(run, rate)))

  // At least half of the runs bear out the steepest rate, and so any lower one.
  prove runs.count(run => share(run) >= steepest) * 2 >= runs.size
  proof weaker_test_counts_more(runs, run => share(run) >= steepest, run => share(run) >= rate)
  proof weaker_test_counts_more(
    runs,
    run => excess(run, rate) >= setup,
    run => run.spoiled >= setup,
  )
  Loss { setup, running_percent: Percent.units(rate) }
}

// All that a run spoiled, in millionths of its good pieces.
pub fn share(run: Run) -> Count {
  claim (result - 1) * run.good < run.spoiled * whole <= result * run.good

  (run.spoiled * whole).ceil_div(run.good)
}

// What a run spoiled beyond a running loss of `rate` millionths.
pub fn excess(run: Run, rate: Count) -> Count {
  claim result == max(run.spoiled - (run.good * rate + whole - 1) / whole, 0)

  running = (i128(run.good) * rate + whole - 1) / whole
  if running >= run.spoiled { 0 } else { run.spoiled - Int(running) }
}

// Of two in the middle it returns the higher, since running short costs more than spare paper.
fn median(values: [Count]) -> Count {
  require not values.is_empty()

  claim values.count(value => value <= result) * 2 > values.size
  claim values.count(value => value >= result) * 2 >= values.size

  values.sorted()[values.size / 2]
}

proof fn weaker_test_counts_more(runs: [Run], strong: fn(Run) -> Bool, weak: fn(Run) -> Bool) {
  require every run in runs {
    if strong(run) { weak(run) }
  }

  claim runs.count(strong) <= runs.count(weak)

  if not runs.is_empty() { weaker_test_counts_more(runs[..runs.size - 1], strong, weak) }
}
