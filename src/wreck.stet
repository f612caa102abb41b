// Finds a run that went so much worse than the others that nothing should be learned from it.
import ./loss { Loss, is_nothing }
import ./run { Run, allowance_of }

// A run's score is what it spoiled, divided by what the starting loss expects it to. A wreck scores
// more than twice every other run. The fractions are cross-multiplied, to compare them exactly.
pub spec fn is_wreck(runs: [Run], at: Int, starting: Loss) -> Bool {
  runs.size >= 3
    and not is_nothing(starting)
    and 0 <= at < runs.size
    and every other in 0..runs.size {
      other == at
        or runs[at].spoiled * allowance_of(runs[other], starting)
          > 2 * runs[other].spoiled * allowance_of(runs[at], starting)
    }
}

pub fn find_wreck(runs: [Run], starting: Loss) -> Size? {
  claim if result is some(at) { is_wreck(runs, at, starting) }
  claim every at in 0..runs.size {
    if is_wreck(runs, at, starting) { result == at }
  }

  if runs.size < 3 or starting.is_zero() { return none }

  // A wreck displaces whichever run is suspected before it, and no later run displaces a wreck.
  var suspect = 0
  for at, run in runs {
    invariant every earlier in 0..at {
      if is_wreck(runs, earlier, starting) { suspect == earlier }
    }

    if scores_over_twice(run, runs[suspect], starting) { suspect = at }
  }

  for at, run in runs {
    if at != suspect and not scores_over_twice(runs[suspect], run, starting) { return none }
  }

  suspect
}

fn scores_over_twice(run: Run, other: Run, starting: Loss) -> Bool {
  i128(run.spoiled) * other.allowance(starting) > 2 * i128(other.spoiled) * run.allowance(starting)
}
