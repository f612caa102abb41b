const guess = Loss { setup: 100, running_percent: 2 }

fn fit_of(runs: [(Int, Int)], starting: Loss = guess) -> (Int, Percent, Basis) {
  found = fit(runs.map(((good, spoiled)) => Run { good, spoiled }), starting)
  (found.loss.setup, found.loss.running_percent, found.basis)
}

test "with no runs, the starting loss stands" { expect fit_of([]) == (100, 2, :starting) }

test "runs of different lengths give both losses" {
  expect fit_of([(1000, 75), (5000, 135)]) == (60, 1.5, :fitted)
  expect fit_of([(9000, 40), (1000, 40), (3000, 40)]) == (40, 0, :fitted)
}

test "runs of about one length scale the starting loss" {
  expect fit_of([(1000, 120)]) == (100, 2, :scaled)
  expect fit_of([(1000, 180)]) == (150, 3, :scaled)
  expect fit_of([(1000, 0)]) == (0, 0, :scaled)
  expect fit_of([(1000, 30)], Loss { setup: 0, running_percent: 0 }) == (30, 0, :scaled)

  // The line through these has a running loss of 3000%.
  expect fit_of([(1000, 150), (1001, 180)]).1 < 3.1
  expect fit_of([(1000, 120), (1499, 130)]).2 == :scaled
  expect fit_of([(4000, 180), (5999, 220)]).2 == :scaled
  expect fit_of([(1000, 120), (1500, 130)]).2 == :fitted
}

test "a wreck among ordinary runs changes nothing" {
  ordinary: List<(Int, Int)> = [(1000, 75), (2000, 90), (4000, 120), (8000, 180)]
  expect fit_of(ordinary + [(each(10, 3000, 50_000), 9000)]) == (60, 1.5, :fitted)
}

test "a wreck on the only short run doesn't erase the running loss" {
  expect fit_of([(5000, 200), (5000, 200), (500, 3000)]) == (100, 2, :scaled)
}

test "a wreck on the only long run can't outdo the share that the ordinary runs spoiled" {
  expect fit_of([(1000, 120), (1000, 120), (50_000, 40_000)]) == (0, 12, :fitted)
}

test "neither loss goes below zero" { expect fit_of([(1000, 10), (2000, 100)]) == (0, 5, :fitted) }

type Hundreds = Int where 1 <= it <= 1000
type Small = Int where 0 <= it <= 500

test "runs that are on a line give that line back" (
  lengths: List<Hundreds>,
  setup: Small,
  percent: Small,
) {
  runs = (lengths + [10, 20]).map(hundreds => (hundreds * 100, setup + hundreds * percent))
  expect fit_of(runs) == (setup, Percent.units(percent * 10_000), :fitted)
}

test "the order of the runs doesn't matter, whatever their sizes" (runs: List<Run>) {
  expect fit(runs, guess) == fit(runs.reversed(), guess)
}

type StartingSetup = Int where 0 <= it <= 1_000_000
type StartingRate = Percent where 0 <= it <= 100
data Starting { setup: StartingSetup, rate: StartingRate } where setup > 0 or rate > 0

type Pieces = Int where 1 <= it <= 1_000_000_000_000
type PercentOver = Int where 0 <= it <= 100

// A run that scores from 1 to 2, so that none of them is more than twice as bad as another.
data Ordinary { good: Pieces, percent_over: PercentOver }

fn Starting.loss(self) -> Loss { Loss { setup: @setup, running_percent: @rate } }

fn Starting.expects(self, good: Pieces) -> Int {
  @loss().spoiled(good) else panic("the rate is at most 100%")
}

fn Starting.run(self, ordinary: Ordinary) -> Run {
  Run {
    good: ordinary.good,
    spoiled: @expects(ordinary.good) * (100 + ordinary.percent_over) / 100,
  }
}

test "ordinary runs are all learned from, and a wreck of any size changes nothing" (
  starting: Starting,
  first_two: [Ordinary; 2],
  more: List<Ordinary>,
  good: Pieces,
  extra: Pieces,
) {
  ordinary = (more + first_two).map(run => starting.run(run))
  before = fit(ordinary, starting.loss())
  expect before.runs == ordinary.size

  wreck = Run { good, spoiled: 4 * starting.expects(good) + extra }
  for at in 0..=ordinary.size {
    expect fit(ordinary[..at] + [wreck] + ordinary[at..], starting.loss()) == before
  }
}
