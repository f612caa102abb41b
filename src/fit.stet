// Fits a setup loss and a running loss to a machine's runs on one paper, leaving out any wreck. It
// goes by medians (the Theil-Sen line), which the bad runs that remain sway less than averages.
// Where runs spoil too few pieces for a median to measure the loss, it goes by their totals.
import ./loss { Count, Loss, Percent, is_nothing, whole }
import ./run { Run, joint_allowance, scale_rate }
import ./wreck { find_wreck, is_wreck }

// - `starting`: there's too little to learn from, so it's the machine's starting loss.
// - `scaled`: the runs can't tell the two losses apart.
// - `fitted`: both come from the runs.
pub type Basis = starting | scaled | fitted

// `runs` are those that the loss is fitted to.
pub data Fit { loss: Loss, basis: Basis, runs: List<Run> }

// A machine that does spoil some can make fewer good pieces than this without showing it.
const enough_good = 1000

// Much of an allowance that's under this many pieces can be rounding.
const enough_allowance = 10

pub fn fit(runs: [Run], starting: Loss) -> Fit {
  // A wreck has no say: the answer is the one that the other runs give.
  claim every at in 0..runs.size {
    if is_wreck(runs, at, starting) { result == fit_all(runs[..at] + runs[at + 1..], starting) }
  }

  claim if every at in 0..runs.size { not is_wreck(runs, at, starting) } {
    result == fit_all(runs, starting)
  }

  // A machine that's expected to spoil something isn't left with no allowance on little evidence.
  claim if is_nothing(result.loss) and not is_nothing(starting) {
    result.runs.sum(run => run.good) >= 1000 and every run in result.runs { run.spoiled == 0 }
  }

  wreck = find_wreck(runs, starting) else return fit_all(runs, starting)
  fit_all(runs[..wreck] + runs[wreck + 1..], starting)
}

fn fit_all(runs: [Run], starting: Loss) -> Fit {
  spec most_are_clean = runs.count(run => run.spoiled == 0) * 2 > runs.size
  spec all_good = runs.sum(run => run.good)
  spec all_spoiled = runs.sum(run => run.spoiled)

  claim result.runs == runs
  claim if runs.is_empty() or (most_are_clean and all_good < 1000) {
    result.loss == starting and result.basis == :starting
  }

  claim if most_are_clean and all_good >= 1000 {
    result.loss.setup == 0 and result.loss.millionths() == (all_spoiled * whole).ceil_div(all_good)
  }

  // It allows for all that most of the runs spoiled.
  claim if not runs.is_empty() {
    runs.count(run => excess(run, result.loss.millionths()) <= result.loss.setup) * 2 > runs.size
  }

  // At least half of the runs bear out each loss, which limits how far bad runs can drive it up.
  claim if not most_are_clean {
    runs.count(run => run.spoiled >= result.loss.setup) * 2 >= runs.size
      and runs.count(run => share(run) >= result.loss.millionths()) * 2 >= runs.size
  }

  if runs.is_empty() or (are_mostly_clean(runs) and runs.sum(run => run.good) < enough_good) {
    return Fit { loss: starting, basis: :starting, runs }
  }

  slope = median_slope(runs)
  basis: Basis = if slope is none { :scaled } else { :fitted }
  if are_mostly_clean(runs) {
    running_percent = Percent.units(overall_share(runs))
    return Fit { loss: Loss { setup: 0, running_percent }, basis, runs }
  }

  proposed = slope else scaled_rate(runs, starting)

  // A line that's steeper than this would need a setup loss below zero.
  steepest = median(runs.map(run => share(run)))
  rate: Count = min(proposed, steepest)
  setup = median(runs.map(run => excess(run, rate)))

  // At least half of the runs bear out the steepest rate, and so any lower one.
  prove runs.count(run => share(run) >= steepest) * 2 >= runs.size
  proof weaker_test_counts_more(runs, run => share(run) >= steepest, run => share(run) >= rate)
  proof weaker_test_counts_more(
    runs,
    run => excess(run, rate) >= setup,
    run => run.spoiled >= setup,
  )
  Fit { loss: Loss { setup, running_percent: Percent.units(rate) }, basis, runs }
}

// The median run then spoiled nothing, whatever the others did.
fn are_mostly_clean(runs: [Run]) -> Bool { runs.count(run => run.spoiled == 0) * 2 > runs.size }

// All that the runs spoiled, in millionths of all their good pieces.
fn overall_share(runs: [Run]) -> Count {
  require runs.sum(run => run.good) > 0

  claim result == (runs.sum(run => run.spoiled) * whole).ceil_div(runs.sum(run => run.good))

  runs.sum(run => run.spoiled).mul_div(whole, runs.sum(run => run.good), :ceiling)
    else panic("it's at most the worst run's share")
}

// All that a run spoiled, in millionths of its good pieces.
fn share(run: Run) -> Count {
  claim (result - 1) * run.good < run.spoiled * whole <= result * run.good

  (run.spoiled * whole).ceil_div(run.good)
}

// What a run spoiled beyond a running loss of `rate` millionths.
fn excess(run: Run, rate: Count) -> Count {
  claim result == max(run.spoiled - (run.good * rate + whole - 1) / whole, 0)

  running = (i128(run.good) * rate + whole - 1) / whole
  if running >= run.spoiled { 0 } else { run.spoiled - Int(running) }
}

// Returns none if the runs are too alike in length, or if the longer ones spoiled less.
fn median_slope(runs: [Run]) -> Count? {
  var slopes = List<Int>()
  for shorter in runs {
    for longer in runs {
      if not are_far_apart(shorter, longer) { continue }
      slopes.push(((longer.spoiled - shorter.spoiled) * whole).ceil_div(longer.good - shorter.good))
    }
  }

  slopes.sort()
  Count.of(try slopes.get(slopes.size / 2))
}

// Between closer runs, the luck of the setup would swamp the running loss.
fn are_far_apart(shorter: Run, longer: Run) -> Bool {
  longer.good - shorter.good >= max(500, shorter.good.ceil_div(2))
}

// The starting rate, scaled by how the runs did against the starting loss.
fn scaled_rate(runs: [Run], starting: Loss) -> Count {
  if starting.millionths() == 0 { return 0 }
  if runs.count(run => run.allowance(starting) < enough_allowance) * 2 > runs.size {
    return scale_rate(starting, runs.sum(run => run.spoiled), joint_allowance(runs, starting))
  }

  median(runs.map(run => scale_rate(starting, run.spoiled, run.allowance(starting))))
}

// Of two in the middle it returns the higher, since running short costs more than spare paper.
fn median(values: [Count]) -> Count {
  require not values.is_empty()

  claim values.count(value => value <= result) * 2 > values.size
  claim values.count(value => value >= result) * 2 >= values.size

  values.sorted()[values.size / 2]
}

proof fn weaker_test_counts_more(runs: [Run], strong: fn(Run) -> Bool, weak: fn(Run) -> Bool) {
  require every run in runs {
    if strong(run) { weak(run) }
  }

  claim runs.count(strong) <= runs.count(weak)

  if not runs.is_empty() { weaker_test_counts_more(runs[..runs.size - 1], strong, weak) }
}

// Among three or more runs, unless most are clean, no one of them takes either loss past what
// another bears out.
pub proof fn one_bad_run_is_outvoted(runs: [Run], starting: Loss, bad: Size, found: Fit) {
  require runs.size >= 3, bad < runs.size, not are_mostly_clean(runs)
  require found == fit_all(runs, starting)

  claim runs.without(bad).any(run => run.spoiled >= found.loss.setup)
  claim runs.without(bad).any(run => share(run) >= found.loss.millionths())

  one_of_two_is_left(runs, bad, run => run.spoiled >= found.loss.setup)
  one_of_two_is_left(runs, bad, run => share(run) >= found.loss.millionths())
}

proof fn one_of_two_is_left(runs: [Run], removed: Size, passes: fn(Run) -> Bool) {
  require removed < runs.size, runs.count(passes) >= 2

  claim runs.without(removed).any(passes)
}
