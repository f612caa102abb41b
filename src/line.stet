// A line of machines, each of which feeds the next. Works forward to what a supply will come to,
// and backward to the supply that an output needs.
import ./loss { Count, Fraction, Loss, whole }

pub type Pieces = Int where 1 <= it <= 1000

// One machine. Each good piece that it makes is cut into `cut_into`. `prepaid` is how much of the
// running loss to come its open run has spoiled already.
pub data Stage { loss: Loss, cut_into: Pieces, waiting: Count = 0, prepaid: Fraction = 0 }

// `ready` pieces have been through every stage already.
pub data Line { stages: List<Stage>, ready: Count = 0 }

// What a stage has to do, counted before its cut.
pub data Pass { good: Count, spoiled: Count }

// What has to be fed to a line besides what's in it, and a pass for each of its stages.
pub data Plan { supply: Count, passes: List<Pass> }

// A stage would need more pieces than an Int can count.
pub data TooMany {}

// ## What the figures mean

spec fn stage_output(stage: Stage, arriving: Int) -> Int {
  claim result >= 0

  running = max(arriving + stage.waiting - stage.loss.setup, 0)
  (running * whole + stage.prepaid) / (whole + stage.loss.millionths()) * stage.cut_into
}

spec fn stages_output(stages: [Stage], supply: Int) -> Int {
  claim if supply >= 0 { result >= 0 }

  last = stages.last() else return supply
  stage_output(last, stages_output(stages[..stages.size - 1], supply))
}

// What comes out if `supply` more pieces go in, and each machine spoils what its loss says.
pub spec fn output_of(line: Line, supply: Int) -> Int {
  claim if supply >= 0 { result >= 0 }

  line.ready + stages_output(line.stages, supply)
}

// The most pieces that any one stage is fed, if `supply` more go in.
pub spec fn most_fed(stages: [Stage], supply: Int) -> Int {
  last = stages.last() else return 0
  earlier = stages[..stages.size - 1]
  max(most_fed(earlier, supply), stages_output(earlier, supply) + last.waiting)
}

// The pass makes the fewest good pieces that cut into `wanted`. It spoils the setup and the running
// loss, rounded up by less than one piece, unless it has nothing to make.
spec fn is_pass_for(pass: Pass, stage: Stage, wanted: Int) -> Bool {
  if wanted == 0 { return pass.good == 0 and pass.spoiled == 0 }

  running = pass.spoiled - stage.loss.setup
  (pass.good - 1) * stage.cut_into < wanted <= pass.good * stage.cut_into
    and (running - 1) * whole
      < pass.good * stage.loss.millionths() - stage.prepaid
      <= running * whole
}

// How many more pieces have to reach the stage at `at`. Past the last stage, that's `wanted`.
spec fn needed_at(at: Int, passes: [Pass], stages: [Stage], wanted: Int) -> Int {
  pass = passes.get(at) else return wanted
  stage = stages.get(at) else return wanted
  max(pass.good + pass.spoiled - stage.waiting, 0)
}

// Each stage makes what the next one needs, and the supply is what the first one needs.
pub spec fn adds_up(plan: Plan, stages: [Stage], wanted: Int) -> Bool {
  plan.passes.size == stages.size
    and plan.supply == needed_at(0, plan.passes, stages, wanted)
    and every at, stage in stages {
      is_pass_for(plan.passes[at], stage, needed_at(at + 1, plan.passes, stages, wanted))
    }
}

// ## Forward

// Returns what comes out if `supply` more pieces go in.
pub fn Line.output(self, supply: Count) -> Count {
  claim result == output_of(self, supply)

  var pieces: Count = supply
  for stage in @stages {
    pieces = stage.loss.good(pieces + stage.waiting, stage.prepaid) * stage.cut_into
  }

  @ready + pieces
}

// ## Backward

// Returns the pass that gives `wanted` pieces, and how many more have to arrive for it.
fn Stage.plan(self, wanted: Count) -> (Pass, Count) {
  claim if succeeds {
    every arriving: Count {
      (stage_output(self, arriving) >= wanted) == (arriving >= result.1)
    }
  }

  claim if succeeds {
    is_pass_for(result.0, self, wanted)
      and result.1 == max(result.0.good + result.0.spoiled - @waiting, 0)
  }

  claim if fails {
    every arriving: Count {
      if stage_output(self, arriving) >= wanted { arriving + @waiting > Int.max_value() }
    }
  }

  // A machine that has nothing to make isn't set up.
  if wanted == 0 { return (Pass { good: 0, spoiled: 0 }, 0) }

  good = wanted.ceil_div(@cut_into)
  spoiled = @loss.spoiled(good, @prepaid) else fail TooMany {}
  fed = good.checked_add(spoiled) else fail TooMany {}
  (Pass { good, spoiled }, max(fed - @waiting, 0))
}

// Works out the least supply from which `wanted` pieces come out.
pub fn Line.plan(self, wanted: Count) -> Plan {
  claim if succeeds {
    every supply: Count {
      (output_of(self, supply) >= wanted) == (supply >= result.supply)
    }
  }

  claim if succeeds { adds_up(result, @stages, max(wanted - @ready, 0)) }

  // It's only refused if any supply that's enough would feed a stage too many to count.
  claim if fails {
    every supply: Count {
      if output_of(self, supply) >= wanted { most_fed(@stages, supply) > Int.max_value() }
    }
  }

  plan_stages(@stages, max(wanted - @ready, 0))
}

fn plan_stages(stages: [Stage], wanted: Count) -> Plan {
  claim terminates
  claim if succeeds {
    every supply: Count {
      (stages_output(stages, supply) >= wanted) == (supply >= result.supply)
    }
  }

  claim if succeeds { adds_up(result, stages, wanted) }
  claim if fails {
    every supply: Count {
      if stages_output(stages, supply) >= wanted { most_fed(stages, supply) > Int.max_value() }
    }
  }

  last = stages.last() else return Plan { supply: wanted, passes: [] }
  (pass, arriving) = last.plan(wanted)

  // allow(deep-input): it goes one level for each stage, and a layout has at most ten in a line.
  var plan = plan_stages(stages[..stages.size - 1], arriving)
  plan.passes.push(pass)
  plan
}

pub proof fn more_never_gives_less(line: Line, less: Int, more: Int) {
  require less <= more

  claim output_of(line, less) <= output_of(line, more)

  stages_keep_order(line.stages, less, more)
}

proof fn stages_keep_order(stages: [Stage], less: Int, more: Int) {
  require less <= more

  claim stages_output(stages, less) <= stages_output(stages, more)

  if not stages.is_empty() { stages_keep_order(stages[..stages.size - 1], less, more) }
}

// They differ only in their losses, none of which is lower in `worse`.
pub spec fn spoils_no_more(better: [Stage], worse: [Stage]) -> Bool {
  better.size == worse.size and every at, stage in better {
    stage.loss.is_within(worse[at].loss) and stage == Stage { ..worse[at], loss: stage.loss }
  }
}

pub proof fn worse_losses_never_give_more(better: [Stage], worse: [Stage], supply: Int) {
  require spoils_no_more(better, worse)

  claim stages_output(worse, supply) <= stages_output(better, supply)

  if not better.is_empty() {
    worse_losses_never_give_more(better[..better.size - 1], worse[..worse.size - 1], supply)
  }
}

// How many pieces come of one that goes through all of these cuts.
pub spec fn pieces_from(cuts: [Pieces]) -> Int {
  claim result >= 1

  last = cuts.last() else return 1
  pieces_from(cuts[..cuts.size - 1]) * last
}

pub proof fn only_cuts_add_pieces(stages: [Stage], cuts: [Pieces], supply: Int) {
  require supply >= 0, stages.size == cuts.size
  require every at, stage in stages { stage.waiting == 0 and stage.cut_into == cuts[at] }

  claim stages_output(stages, supply) <= supply * pieces_from(cuts)
  claim most_fed(stages, supply) <= supply * pieces_from(cuts)

  if not stages.is_empty() {
    only_cuts_add_pieces(stages[..stages.size - 1], cuts[..cuts.size - 1], supply)
  }
}
