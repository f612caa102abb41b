fn stage(setup: Count, running_percent: loss.Rate, cut_into: Pieces = 1) -> Stage {
  Stage { loss: Loss { setup, running_percent }, cut_into }
}

fn press_cutter_folder() -> Line {
  Line { stages: [stage(100, 2), stage(5, 0, 4), stage(20, 1)] }
}

test "each machine's loss is added, from the last to the first" {
  plan = press_cutter_folder().plan(1000)
  expect plan.passes == [
    Pass { good: 263, spoiled: 106 },
    Pass { good: 258, spoiled: 5 },
    Pass { good: 1000, spoiled: 30 },
  ]

  expect plan.supply == 369
  expect press_cutter_folder().output(369) == 1001
  expect press_cutter_folder().output(368) == 998
}

test "what's already in the line counts, and idle machines need no setup" {
  var line = press_cutter_folder()
  line.ready = 500
  line.stages[2].waiting = 525
  expect line.plan(1000).supply == 0
  expect line.plan(1001).supply == 107
}

test "a need that's too large to count is refused" {
  line = Line { stages: List.filled(10, stage(0, 1_000_000)) }
  expect line.plan(1000) fails TooMany {}
}

type Small = Int where 0 <= it <= 300
type Cut = Int where 1 <= it <= 8
data SmallStage { setup: Small, percent: Small, cut_into: Cut, waiting: Small }

// Feeds one piece at a time. A piece is spoiled whenever the machine is behind on its loss.
fn feed_by_hand(stages: [SmallStage], supply: Int) -> Int {
  var pieces = supply
  for small in stages {
    var good = 0, spoiled = 0
    for _ in 0..pieces + small.waiting {
      is_behind = (spoiled - small.setup) * 100 < (good + 1) * small.percent
      if is_behind { spoiled += 1 } else { good += 1 }
    }

    pieces = good * small.cut_into
  }

  pieces
}

test "a plan's supply is the least that works when fed by hand" (
  smalls: [SmallStage; 3],
  wanted: Small,
) {
  stages = smalls.map(small => Stage {
    ..stage(small.setup, loss.Percent.units(small.percent * 10_000), small.cut_into),
    waiting: small.waiting,
  })

  supply = Line { stages }.plan(wanted).supply
  expect feed_by_hand(smalls, supply) >= wanted
  expect supply == 0 or feed_by_hand(smalls, supply - 1) < wanted
}
