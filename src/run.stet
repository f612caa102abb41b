// A run that a loss is learned from. Its *allowance* is the whole pieces that a loss expects it to
// spoil.
import ./loss { Count, Loss, whole }

// Far more than a job's entries can add up to, and few enough that their millionths fit in an Int.
pub type Total = Int where 0 <= it <= 9_000_000_000_000

// A run that made nothing never finished its setup, so it says nothing about either loss.
pub data Run { good: Total, spoiled: Total } where good >= 1

pub spec fn allowance_of(run: Run, loss: Loss) -> Int {
  loss.setup + (run.good * loss.millionths()).ceil_div(whole)
}

// ## Measuring runs against a starting loss

pub fn Run.allowance(self, starting: Loss) -> Count {
  claim result == allowance_of(self, starting)

  within_starting_limit(starting.spoiled(@good))
}

// Each run has its own setup, but their running loss is only rounded up once.
pub fn joint_allowance(runs: [Run], starting: Loss) -> Count {
  running = Loss { ..starting, setup: 0 }.spoiled(runs.sum(run => run.good))
  runs.size * starting.setup + within_starting_limit(running)
}

// Returns the starting rate in millionths, scaled by what was spoiled against its allowance.
pub fn scale_rate(starting: Loss, spoiled: Int, allowance: Int) -> Count {
  require allowance > 0

  within_starting_limit(starting.millionths().mul_div(spoiled, allowance, :ceiling))
}

// Only a rate of far over 100% could make one of these figures too large to count.
fn within_starting_limit(figure: Int?) -> Count {
  figure else panic("src/catalog.stet keeps a starting rate to at most 100%")
}
