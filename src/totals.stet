// Fits a loss by totals, for runs that each spoil too few pieces for a median to measure it.
import ./loss { Count, Loss, Percent, whole }
import ./run { Run, joint_allowance, scale_rate }

// Takes all that the runs spoiled as a running loss on all their good pieces.
pub fn fit_loss(runs: [Run]) -> Loss {
  require runs.sum(run => run.good) > 0

  claim result.setup == 0
  claim result.millionths()
    == (runs.sum(run => run.spoiled) * whole).ceil_div(runs.sum(run => run.good))

  rate = runs.sum(run => run.spoiled).mul_div(whole, runs.sum(run => run.good), :ceiling)
    else panic("it's at most the worst run's share")
  Loss { setup: 0, running_percent: Percent.units(rate) }
}

// Returns the starting rate, scaled by how the runs did together against their allowance.
pub fn scaled_rate(runs: [Run], starting: Loss) -> Count {
  scale_rate(starting, runs.sum(run => run.spoiled), joint_allowance(runs, starting))
}
