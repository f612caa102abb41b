import ./loss { Percent }
import ./margin { Safety, margin_of }

const guess = Loss { setup: 100, running_percent: 2 }
const digital = Loss { setup: 0, running_percent: 1 }
const no_loss = Loss { setup: 0, running_percent: 0 }

fn fit_of(runs: [(Int, Int)], starting: Loss = guess) -> (Int, Percent, Basis) {
  found = fit(runs.map(((good, spoiled)) => Run { good, spoiled }), starting)
  (found.loss.setup, found.loss.running_percent, found.basis)
}

test "with no runs, the starting loss stands" { expect fit_of([]) == (100, 2, :starting) }

test "runs of different lengths give both losses" {
  expect fit_of([(1000, 75), (5000, 135)]) == (60, 1.5, :fitted)
  expect fit_of([(9000, 40), (1000, 40), (3000, 40)]) == (40, 0, :fitted)
}

test "runs of about one length scale the starting loss" {
  expect fit_of([(1000, 120)]) == (100, 2, :scaled)
  expect fit_of([(1000, 180)]) == (150, 3, :scaled)
  expect fit_of([(1000, 0)]) == (0, 0, :scaled)
  expect fit_of([(1000, 30)], no_loss) == (30, 0, :scaled)

  // The line through these has a running loss of 3000%.
  expect fit_of([(1000, 150), (1001, 180)]).1 < 3.1
  expect fit_of([(1000, 120), (1499, 130)]).2 == :scaled
  expect fit_of([(4000, 180), (5999, 220)]).2 == :scaled
  expect fit_of([(1000, 120), (1500, 130)]).2 == :fitted
}

test "a wreck among ordinary runs changes nothing" {
  ordinary: List<(Int, Int)> = [(1000, 75), (2000, 90), (4000, 120), (8000, 180)]
  wreck = (each(10, 3000, 50_000), 9000)
  expect fit_of(ordinary + [wreck], each(guess, no_loss)) == (60, 1.5, :fitted)
}

test "a wreck on the only short run doesn't erase the running loss" {
  expect fit_of([(5000, 200), (5000, 200), (500, 3000)]) == (100, 2, :scaled)
}

test "a wreck on the only long run doesn't erase the setup loss" {
  expect fit_of([(1000, 120), (1000, 120), (50_000, 40_000)]) == (100, 2, :scaled)
}

test "a bad run that's learned from can't outdo the share that the ordinary runs spoiled" {
  expect fit_of([(1000, 120), (1000, 120), (50_000, 40_000)], no_loss) == (0, 12, :fitted)
}

test "a bad run that's learned from can move the whole setup into the running loss" {
  // It scores exactly twice the others, or it's one of two that are as bad as each other.
  expect fit_of([(1000, 120), (1000, 120), (2000, 280)]) == (0, 12, :fitted)
  expect fit_of(List.filled(3, (1000, 120)) + List.filled(2, (50_000, 40_000))) == (0, 12, :fitted)
}

test "one ordinary run of another length decides the split, however many others agree" {
  alike = List.filled(29, (500, 110))
  expect fit_of(alike + [(1000, 110)]) == (110, 0, :fitted)
  expect fit_of(alike + [(1000, 170)]) == (50, 12, :fitted)
}

test "a wreck doesn't help to outvote a bad run" {
  expect fit_of([(1000, 120), (1000, 240), (1000, 3000)]) == (200, 4, :scaled)
}

test "if the longer runs spoiled less, the starting loss is scaled" {
  expect fit_of([(5000, 200), (5000, 200), (500, 220)]) == (100, 2, :scaled)
}

fn runs_fitted(runs: [(Int, Int)], starting: Loss = guess) -> Int {
  fit(runs.map(((good, spoiled)) => Run { good, spoiled }), starting).runs.size
}

test "a score is out of whole pieces, rounded up" {
  expect runs_fitted([(1000, 120), (1000, 120), (1001, 242)]) == 3
  expect runs_fitted([(1000, 120), (1000, 120), (1001, 243)]) == 2
}

test "scores are compared exactly, even in the longest runs" {
  (n, all_spoiled) = (1_000_000_000_000, Loss { setup: 0, running_percent: 100 })

  // The last run's score is within a few parts in 10^24 of twice the others'.
  expect runs_fitted([(n, n - 1), (n, n - 1), (n + 1, 2 * n)], all_spoiled) == 2
  expect runs_fitted([(n + 1, n), (n + 1, n), (n, 2 * (n - 1))], all_spoiled) == 3
}

test "one starting loss is enough to judge a wreck by" {
  starting = each(Loss { setup: 1, running_percent: 0 }, Loss { setup: 0, running_percent: 0.0001 })
  expect runs_fitted([(1000, 120), (1000, 241), (1000, 120)], starting) == 2
}

test "among runs that spoiled nothing, one that spoiled anything is a wreck" {
  expect runs_fitted([(1000, 0), (1000, 0), (1000, 0)]) == 3
  expect runs_fitted([(1000, 1), (1000, 0), (1000, 0)]) == 2
}

test "the runs that are left aren't judged again" {
  expect runs_fitted([(1000, 120), (1000, 120), (1000, 360), (1000, 3000)]) == 3
}

test "neither loss goes below zero" { expect fit_of([(1000, 10), (2000, 100)]) == (0, 5, :fitted) }

test "where most runs are clean, their good pieces count together toward the 1,000" {
  expect fit_of([(333, 0), (333, 0), (333, 0)]) == (100, 2, :starting)
  expect fit_of([(333, 0), (333, 0), (334, 0)]) == (0, 0, :scaled)

  clean = List.filled(3, (200, 0))
  expect fit_of(clean + [(200, 3), (199, 4)]) == (100, 2, :starting)
  expect fit_of(clean + [(200, 3), (200, 4)]) == (0, 0.7, :scaled)
}

test "where most runs are clean, a bad one that isn't a wreck counts in full" {
  expect fit_of(List.filled(3, (1000, 0)) + List.filled(2, (1000, 500))) == (0, 20, :scaled)
}

test "one spoiled piece keeps a loss above nothing, however many were good" {
  n = 1_000_000_000_000
  expect fit_of([(n, 0), (n, 0), (n, 1)], no_loss) == (0, 0.0001, :scaled)
}

test "one spoiled piece in one short run is just what's expected" {
  expect fit_of([(25, 1)], digital) == (0, 1, :scaled)
}

test "bad short runs can't outdo the share that most of them spoiled" {
  expect fit_of(List.filled(28, (50, 2)) + List.filled(2, (50, 100)), digital) == (0, 4, :scaled)
}

test "runs are scaled by totals if more than half are expected to spoil fewer than ten" {
  short = (801, 18)  // It's expected to spoil nine, and the long one ten.
  long = (901, 18)
  expect fit_of(List.filled(30, short), digital) == (0, 2.2407, :scaled)
  expect fit_of(List.filled(30, long), digital) == (1, 1.8, :scaled)
  expect fit_of(List.filled(16, short) + List.filled(14, long), digital) == (1, 2.1177, :scaled)
  expect fit_of(List.filled(15, short) + List.filled(15, long), digital) == (1, 2, :scaled)
}

test "totals expect a starting setup of each run" {
  runs = List.filled(30, (50, 5))
  expect fit_of(runs, Loss { setup: 2, running_percent: 1 }) == (4, 2, :scaled)
  expect fit_of(runs, Loss { setup: each(0, 2), running_percent: 0 }) == (5, 0, :scaled)
}

test "short runs that can tell the two losses apart aren't scaled" {
  expect fit_of([(100, 4), (100, 4), (600, 9)], digital) == (3, 1, :fitted)
}

type Hundreds = Int where 1 <= it <= 1000
type Small = Int where 0 <= it <= 500

test "runs that are on a line give that line back" (
  lengths: List<Hundreds>,
  setup: Small,
  percent: Small,
) {
  runs = (lengths + [10, 20]).map(hundreds => (hundreds * 100, setup + hundreds * percent))
  expect fit_of(runs) == (setup, Percent.units(percent * 10_000), :fitted)
}

// These make runs of at most 500, which are expected to spoil at most nine.
type Batch = Int where 1 <= it <= 100
type Batches = Int where 1 <= it <= 5
type SlightRate = Percent where 0 < it <= 1.8

test "with no starting setup, steady work teaches one running loss in short runs or a long one" (
  good: Batch,
  spoiled: Batch,
  first: Batches,
  more: List<Batches>,
  rate: SlightRate,
) {
  starting = Loss { setup: 0, running_percent: rate }
  runs = (more + [first]).map(batches => Run { good: batches * good, spoiled: batches * spoiled })
  found = fit(runs, starting)
  as_one = (found.runs.sum(run => run.good), found.runs.sum(run => run.spoiled))
  expect found.loss.running_percent == fit_of([as_one], starting).1
}

test "the order of the runs doesn't matter, whatever their sizes" (
  runs: List<Run>,
  safety: Safety,
) {
  (forward, backward) = (fit(runs, guess), fit(runs.reversed(), guess))
  expect margin_of(forward, safety) == margin_of(backward, safety)
  expect forward == Fit { ..backward, runs: backward.runs.reversed() }
}

type StartingSetup = Int where 0 <= it <= 1_000_000
type StartingRate = Percent where 0 <= it <= 100
data Starting { setup: StartingSetup, rate: StartingRate } where setup > 0 or rate > 0

type Pieces = Int where 1 <= it <= 1_000_000_000_000
type PercentOver = Int where 0 <= it <= 100

// A run that scores from 1 to 2, so that none of them is more than twice as bad as another.
data Ordinary { good: Pieces, percent_over: PercentOver }

fn Starting.loss(self) -> Loss { Loss { setup: @setup, running_percent: @rate } }

fn Starting.allowance(self, good: Pieces) -> Int {
  @loss().spoiled(good) else panic("a StartingRate is at most 100%")
}

fn Starting.run(self, ordinary: Ordinary) -> Run {
  Run {
    good: ordinary.good,
    spoiled: @allowance(ordinary.good) * (100 + ordinary.percent_over) / 100,
  }
}

test "ordinary runs are all learned from, and a wreck of any size changes nothing" (
  starting: Starting,
  first_two: [Ordinary; 2],
  more: List<Ordinary>,
  good: Pieces,
  extra: Pieces,
) {
  ordinary = (more + first_two).map(run => starting.run(run))
  before = fit(ordinary, starting.loss())
  expect before.runs == ordinary

  wreck = Run { good, spoiled: 4 * starting.allowance(good) + extra }
  for at in 0..=ordinary.size {
    expect fit(ordinary[..at] + [wreck] + ordinary[at..], starting.loss()) == before
  }
}

// Whether it spoiled `rate` of its good pieces, once that's rounded up to four places.
fn Run.bears_out(self, rate: Percent) -> Bool {
  i128(@spoiled) * 1_000_000 > (i128(rate.units) - 1) * @good
}

test "whatever one run did, neither loss goes past all that an ordinary run spoiled" (
  starting: Starting,
  first_two: [Ordinary; 2],
  more: List<Ordinary>,
  bad: Run,
) {
  ordinary = (more + first_two).map(run => starting.run(run))

  // With no starting loss it's never a wreck, so it's learned from however bad it was.
  found = fit(ordinary + [bad], each(starting.loss(), no_loss)).loss
  expect ordinary.any(run => run.spoiled >= found.setup)
  expect ordinary.any(run => run.bears_out(found.running_percent))
}
