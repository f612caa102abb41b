// A job as piles of paper that are moved by hand. It's written from README.md and NOTES.md, and
// shares no logic with the code that it checks.
import ./layout { Layout, Pairing, Step }
import ./loss { Loss, Percent }

// `step` counts from 0.
pub data Run { step: Size, good: Int = 0, spoiled: Int = 0, last_entry: Int = 0 }

pub data Machine {
  section: Size?,
  pairing: Pairing,
  cut_into: Int,
  is_first: Bool,
  is_last: Bool,
  pile: Int = 0,
  run: Run? = none,
}

// `ready` has each section's pile of pieces to gather.
pub data Job {
  machines: List<Machine>,
  per_book: List<Int>,
  ready: List<Int>,
  bound: Int = 0,
  ended_runs: List<Run> = [],
}

pub fn Job.new(layout: Layout) -> Job {
  var job = Job { machines: [], per_book: [], ready: [] }
  for at, section in layout.sections {
    job.add_line(at, section.paper_id, section.steps)
    job.per_book.push(section.per_book)
    job.ready.push(0)
  }

  if layout.binding is some(binding) { job.add_line(none, binding.paper_id, binding.steps) }
  job
}

fn Job.add_line(edit self, section: Size?, paper_id: Int, steps: [Step]) {
  for at, step in steps {
    @machines.push(Machine {
      section,
      pairing: Pairing { machine_id: step.machine_id, paper_id },
      cut_into: step.cut_into,
      is_first: at == 0,
      is_last: at == steps.size - 1,
    })
  }
}

fn Machine.gathers(self) -> Bool { @section is none and @is_first }

fn Job.whole_sets(self) -> Int {
  var sets = Int.max_value()
  for at, pieces in @ready { sets = min(sets, pieces / @per_book[at]) }
  sets
}

pub fn Job.waiting(self, step: Size) -> Int {
  if @machines[step].gathers() { @whole_sets() } else { @machines[step].pile }
}

pub fn Job.books(self) -> Int {
  if @machines.any(machine => machine.gathers()) { @bound } else { @whole_sets() }
}

pub fn Job.issue(edit self, section: Size, sheets: Int) {
  for edit machine in @machines {
    if machine.section == section and machine.is_first { machine.pile += sheets }
  }
}

// Returns false, and moves nothing, if that many aren't waiting.
pub fn Job.report(edit self, id: Int, step: Size, good: Int, spoiled: Int, ends_run: Bool) -> Bool {
  if good + spoiled == 0 and not ends_run { return true }  // It never was.
  if good + spoiled > @waiting(step) { return false }
  @move_pieces(step, good, spoiled)

  edit machine = @machines[step]
  so_far = machine.run else Run { step }
  run = Run { step, good: so_far.good + good, spoiled: so_far.spoiled + spoiled, last_entry: id }
  machine.run = run
  if ends_run {
    machine.run = none
    if machine.is_first { machine.pile = 0 }
    @ended_runs.push(run)
  }

  true
}

fn Job.move_pieces(edit self, step: Size, good: Int, spoiled: Int) {
  machine = @machines[step]
  if machine.gathers() {
    for at, share in @per_book { @ready[at] -= (good + spoiled) * share }
  } else {
    @machines[step].pile -= good + spoiled
  }

  pieces = good * machine.cut_into
  if not machine.is_last {
    @machines[step + 1].pile += pieces
  } else if machine.section is some(section) {
    @ready[section] += pieces
  } else {
    @bound += pieces
  }
}

pub fn Job.close(edit self) {
  for edit machine in @machines {
    if machine.run.take() is some(run) { @ended_runs.push(run) }
  }
}

// Returns the books that there would be if each machine in turn used up its pile.
pub fn Job.finish(self, loss_of: fn(Pairing) -> Loss) -> Int {
  var job = copy self
  for step, machine in @machines {
    fed = job.waiting(step)
    good = machine.feed(fed, loss_of(machine.pairing))
    job.move_pieces(step, good, fed - good)
  }

  job.books()
}

// Feeds one piece at a time, and returns how many come out good.
fn Machine.feed(self, pieces: Int, loss: Loss) -> Int {
  has_made_one = (@run?.good else 0) > 0
  var tried = @run?.spoiled else 0, good = 0, spoiled = 0

  // If feeding it this way from the start would have brought it here, it just carries on.
  if @run is some(run) {
    while spoiled * 1_000_000 < run.good * loss.running_percent.units { spoiled += 1 }
    if run.spoiled == loss.setup + spoiled { good = run.good } else { spoiled = 0 }
  }

  made_before = good
  for _ in 0..pieces {
    if not has_made_one and tried < loss.setup {
      tried += 1
    } else if spoiled * 1_000_000 < (good + 1) * loss.running_percent.units {
      spoiled += 1
    } else {
      good += 1
    }
  }

  good - made_before
}

// Adds `margin` percent to each part of a loss, and one more of its units if that isn't exact.
pub fn raised(loss: Loss, margin: Int) -> Loss {
  (setup, rate) = (loss.setup, loss.running_percent.units)
  Loss {
    setup: setup + (setup * margin + 99) / 100,
    running_percent: Percent.units(rate + (rate * margin + 99) / 100),
  }
}

// Returns the fewest sheets with which a section fills the order, if the others have plenty.
pub fn fewest_sheets(
  layout: Layout,
  section: Size,
  quantity: Int,
  loss_of: fn(Pairing) -> Loss,
) -> Int {
  alone = Job.new(Layout { ..layout, sections: [layout.sections[section]] })
  var too_few = 0, enough = 1
  while alone.books_from(enough, loss_of) < quantity { enough *= 2 }
  while enough - too_few > 1 {
    middle = (too_few + enough) / 2
    if alone.books_from(middle, loss_of) < quantity { too_few = middle } else { enough = middle }
  }

  enough
}

fn Job.books_from(self, sheets: Int, loss_of: fn(Pairing) -> Loss) -> Int {
  var job = copy self
  job.issue(0, sheets)
  job.finish(loss_of)
}
