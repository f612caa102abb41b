// How much more than its fitted loss to allow a machine, which is learned from how its runs vary.
import ./fit { Fit }
import ./loss { Count, Loss }
import ./run { Run, allowance_of }

// The percentage of a machine's runs to allow for.
pub type Safety = Int where 0 <= it <= 100

// Fewer runs than this say too little about how they vary, so their margin has a floor.
const enough_runs = 5
const least_margin_of_few = 25

// Returns a whole percentage.
pub fn margin_of(fitted: Fit, safety: Safety) -> Count {
  spec least = if fitted.runs.size < 5 { 25 } else { 0 }

  // It's the smallest that covers enough of the runs.
  claim if safety == 0 or (fitted.loss.setup == 0 and fitted.loss.running_percent == 0) {
    result == 0
  } else {
    every margin: Count {
      (margin >= least and covers_enough(margin, fitted, safety)) == (margin >= result)
    }
  }

  if safety == 0 or fitted.loss.is_zero() { return 0 }

  overruns = fitted.runs.map(run => overrun(run, fitted.loss))
  covering = percentile(overruns, safety)
  if fitted.runs.size < enough_runs { max(covering, least_margin_of_few) } else { covering }
}

spec fn covers_enough(margin: Int, fitted: Fit, safety: Int) -> Bool {
  fitted.runs.count(run => covers(margin, run, fitted.loss)) * 100 >= fitted.runs.size * safety
}

// The run spoiled at most `margin` percent more than its allowance.
spec fn covers(margin: Int, run: Run, loss: Loss) -> Bool {
  run.spoiled * 100 <= allowance_of(run, loss) * (100 + margin)
}

// Returns the smallest margin that covers the run.
fn overrun(run: Run, loss: Loss) -> Count {
  require not loss.is_zero()

  claim every margin: Count { covers(margin, run, loss) == (margin >= result) }

  // An allowance that's too large to count is more than any run spoiled.
  allowance = loss.spoiled(run.good) else return 0
  max((run.spoiled * 100).ceil_div(allowance) - 100, 0)
}

// Returns the smallest limit that at least `percent` of the values are within.
fn percentile(values: [Count], percent: Safety) -> Count {
  claim every limit: Count {
    (values.count(value => value <= limit) * 100 >= values.size * percent) == (limit >= result)
  }

  within = (values.size * percent).ceil_div(100)
  if within == 0 { return 0 }

  sorted = values.sorted()
  prove every limit: Count {
    (values.count(value => value <= limit) >= within) == (limit >= sorted[within - 1])
  } by {
    smallest_come_first(sorted, within - 1, limit)
  }

  sorted[within - 1]
}

proof fn smallest_come_first(sorted: [Count], at: Int, limit: Count) {
  require sorted.is_sorted(), 0 <= at < sorted.size

  claim (sorted.count(value => value <= limit) > at) == (sorted[at] <= limit)

  if at > 0 { smallest_come_first(sorted[1..], at - 1, limit) }
}

pub proof fn higher_safety_never_lowers_margin(lower: Safety, higher: Safety) {
  require lower <= higher

  claim every fitted: Fit { margin_of(fitted, lower) <= margin_of(fitted, higher) }
}
