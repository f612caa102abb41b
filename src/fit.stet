// Fits a setup loss and a running loss to a machine's runs on one paper. It leaves out any wreck,
// and then chooses the method that suits the other runs.
import ./loss { Count, Loss, is_nothing, whole }
import ./medians { excess, share }
import ./run { Run }
import ./totals
import ./wreck { find_wreck, is_wreck }

// - `starting`: there's too little to learn from, so it's the machine's starting loss.
// - `scaled`: the runs can't tell the two losses apart.
// - `fitted`: both come from the runs.
pub type Basis = starting | scaled | fitted

// `runs` are those that the loss is fitted to.
pub data Fit { loss: Loss, basis: Basis, runs: List<Run> }

pub fn fit(runs: [Run], starting: Loss) -> Fit {
  // A wreck has no say: the answer is the one that the other runs give.
  claim every at in 0..runs.size {
    if is_wreck(runs, at, starting) { result == fit_all(runs[..at] + runs[at + 1..], starting) }
  }

  claim if every at in 0..runs.size { not is_wreck(runs, at, starting) } {
    result == fit_all(runs, starting)
  }

  // A machine that's expected to spoil something isn't left with no allowance on little evidence.
  claim if is_nothing(result.loss) and not is_nothing(starting) {
    result.runs.sum(run => run.good) >= 1000 and every run in result.runs { run.spoiled == 0 }
  }

  wreck = find_wreck(runs, starting) else return fit_all(runs, starting)
  fit_all(runs[..wreck] + runs[wreck + 1..], starting)
}

// ## Choosing a method

type Method =
  | keep_starting
  | overall_share
  | slope(rate: Count)
  | setup_only
  | scale_by_totals
  | scale_by_medians

// A machine that does spoil some can make fewer good pieces than this without showing it.
const enough_good = 1000

// Much of an allowance that's under this many pieces can be rounding.
const enough_allowance = 10

fn choose_method(runs: [Run], starting: Loss) -> Method {
  if runs.is_empty() { return :keep_starting }
  if are_mostly_clean(runs) {
    return if runs.sum(run => run.good) < enough_good { :keep_starting } else { :overall_share }
  }

  if medians.slope(runs) is some(rate) { return :slope(rate) }

  // The runs can't tell the two losses apart, so the starting loss has to say how they're split.
  if starting.millionths() == 0 { return :setup_only }
  if are_mostly_short(runs, starting) { :scale_by_totals } else { :scale_by_medians }
}

// The median run then spoiled nothing, whatever the others did.
fn are_mostly_clean(runs: [Run]) -> Bool { runs.count(run => run.spoiled == 0) * 2 > runs.size }

fn are_mostly_short(runs: [Run], starting: Loss) -> Bool {
  runs.count(run => run.allowance(starting) < enough_allowance) * 2 > runs.size
}

// ## Fitting by it

fn fit_all(runs: [Run], starting: Loss) -> Fit {
  spec most_are_clean = runs.count(run => run.spoiled == 0) * 2 > runs.size
  spec all_good = runs.sum(run => run.good)
  spec all_spoiled = runs.sum(run => run.spoiled)

  claim result.runs == runs
  claim if runs.is_empty() or (most_are_clean and all_good < 1000) {
    result.loss == starting and result.basis == :starting
  }

  claim if most_are_clean and all_good >= 1000 {
    result.loss.setup == 0 and result.loss.millionths() == (all_spoiled * whole).ceil_div(all_good)
  }

  // It allows for all that most of the runs spoiled.
  claim if not runs.is_empty() {
    runs.count(run => excess(run, result.loss.millionths()) <= result.loss.setup) * 2 > runs.size
  }

  // At least half of the runs bear out each loss, which limits how far bad runs can drive it up.
  claim if not most_are_clean {
    runs.count(run => run.spoiled >= result.loss.setup) * 2 >= runs.size
      and runs.count(run => share(run) >= result.loss.millionths()) * 2 >= runs.size
  }

  (loss, basis): (Loss, Basis) = match choose_method(runs, starting) {
    :keep_starting => (starting, :starting)
    :overall_share =>
      (totals.fit_loss(runs), if medians.slope(runs) is none { :scaled } else { :fitted })
    :slope(rate) => (medians.fit_loss(runs, rate), :fitted)
    :setup_only => (medians.fit_loss(runs, 0), :scaled)
    :scale_by_totals => (medians.fit_loss(runs, totals.scaled_rate(runs, starting)), :scaled)
    :scale_by_medians => (medians.fit_loss(runs, medians.scaled_rate(runs, starting)), :scaled)
  }

  Fit { loss, basis, runs }
}

// Among three or more runs, unless most are clean, no one of them takes either loss past what
// another bears out.
pub proof fn one_bad_run_is_outvoted(runs: [Run], starting: Loss, bad: Size, found: Fit) {
  require runs.size >= 3, bad < runs.size, not are_mostly_clean(runs)
  require found == fit_all(runs, starting)

  claim runs.without(bad).any(run => run.spoiled >= found.loss.setup)
  claim runs.without(bad).any(run => share(run) >= found.loss.millionths())

  one_of_two_is_left(runs, bad, run => run.spoiled >= found.loss.setup)
  one_of_two_is_left(runs, bad, run => share(run) >= found.loss.millionths())
}

proof fn one_of_two_is_left(runs: [Run], removed: Size, passes: fn(Run) -> Bool) {
  require removed < runs.size, runs.count(passes) >= 2

  claim runs.without(removed).any(passes)
}
