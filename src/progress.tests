import ./layout { Binding, Section, Step }
import ./loss { whole }
import ./line
import ./model

// The stops of `booklet`.
const cover_press = 0
const text_press = 1
const folder = 2
const binder = 3
const trimmer = 4

fn booklet(books_per_set: line.Pieces = 1) -> Layout {
  step = Step { machine_id: 1 }
  Layout {
    sections: [
      Section { name: "cover", paper_id: 1, steps: [Step { ..step, cut_into: 4 }] },
      Section { name: "text", paper_id: 1, per_book: 2, steps: [step, step] },
    ],
    binding: Binding { paper_id: 1, steps: [step, Step { ..step, cut_into: books_per_set }] },
  }
}

const only_setup = Loss { setup: 10, running_percent: 0 }

// The sheets of each section's shortage, or 0 if it has none.
fn Progress.reprints(self, quantity: Count, loss: Loss = only_setup) -> List<Int> {
  var sheets = List.filled(@layout.sections.size, 0)
  for shortage in @remaining(_ => loss).shortages(quantity) {
    sheets[shortage.section] = shortage.sheets else panic("it's small")
  }

  sheets
}

fn Progress.report(edit self, stop: Size, good: Amount, spoiled: Amount, ends_run: Bool = false) {
  @apply(0, :pallet(Pallet { stop, good, spoiled, ends_run }))
}

// Has just the paper for 100 books.
fn started() -> Progress {
  var progress = Progress.new(booklet())
  expect progress.reprints(100) == [40, 260]
  progress.apply(0, :paper(0, 40))
  progress.apply(0, :paper(1, 260))
  progress
}

test "a setup is only allowed for once in a run" {
  var progress = started()
  progress.report(text_press, 0, 4)
  expect progress.reprints(100) == [0, 0]
  progress.report(text_press, 0, 9)
  expect progress.reprints(100) == [0, 3]
  progress.report(text_press, 100, 0)
  expect progress.reprints(100) == [0, 3]
}

test "a reprint pays again for the setup of each machine whose run has ended" {
  var progress = started()
  progress.report(text_press, 250, 10, ends_run: true)
  progress.report(folder, 200, 15)
  expect progress.reprints(100) == [0, 5 + 10]
  progress.report(folder, 35, 0, ends_run: true)
  expect progress.reprints(100) == [0, 5 + 10 + 10]
}

test "blank sheets don't hide a press run that ended early" {
  var progress = started()
  progress.report(text_press, 200, 1, ends_run: true)
  expect progress.reprints(100) == [0, 50 + 10]
}

test "books spoiled in the binding are made up in every section" {
  var progress = started()
  progress.report(cover_press, 30, 10, ends_run: true)
  progress.report(text_press, 250, 10, ends_run: true)
  progress.report(folder, 240, 10, ends_run: true)
  progress.report(binder, 110, 10, ends_run: true)
  progress.report(trimmer, 50, 15)
  expect progress.remaining(_ => only_setup).expected() == 95
  expect progress.reprints(100) == [4 + 10, 30 + 10 + 10]
}

test "a run is the pallets of one setup" {
  var progress = started()
  progress.report(text_press, 100, 10)
  progress.report(folder, 50, 1, ends_run: true)
  progress.report(text_press, 20, 2)
  progress.report(folder, 7, 3)
  expect progress.ended_runs.map(run => (run.stop, run.good, run.spoiled)) == [(folder, 50, 1)]

  progress.end_open_runs()
  expect progress.ended_runs.map(run => (run.stop, run.good, run.spoiled)).sorted()
    == [(text_press, 120, 12), (folder, 7, 3), (folder, 50, 1)]
}

type Small = Int where 0 <= it <= 40
type AnyStop = Int where 0 <= it <= 4
type BooksPerSet = Int where 1 <= it <= 3
data Report { stop: AnyStop, good: Small, spoiled: Small, ends_run: Bool }

// Runs each machine in turn, a piece at a time, spoiling what `loss` says. Returns the books made.
fn finish_by_hand(take progress: Progress, loss: Loss, sheets: [Int]) -> Int {
  for section, count in sheets { progress.apply(0, :paper(section, count)) }
  for stop in 0..progress.stops.size {
    var setup: Int = loss.setup, good = 0, spoiled = 0
    if progress.open_runs.get(stop) is some(run) {
      if run.spoiled == setup + (run.good * loss.millionths()).ceil_div(whole) {
        good = run.good
        spoiled = run.spoiled
      } else {
        setup = if run.good > 0 { 0 } else { max(setup - run.spoiled, 0) }
      }
    }

    (good_before, spoiled_before) = (good, spoiled)
    for _ in 0..progress.floor.waiting(progress.stops[stop].place) {
      is_behind = (spoiled - setup) * whole < (good + 1) * loss.millionths()
      if is_behind { spoiled += 1 } else { good += 1 }
    }

    progress.report(stop, good - good_before, spoiled - spoiled_before)
  }

  progress.floor.finished()
}

test "whatever has happened, the reprint finishes the job and a sheet less doesn't" (
  reports: [Report; 12],
  books_per_set: BooksPerSet,
  quantity: Small,
  percent: Small,
) {
  step_loss = Loss { setup: 3, running_percent: loss.Percent.units(percent * 10_000) }
  var progress = Progress.new(booklet(books_per_set))
  progress.apply(0, :paper(0, 30))
  progress.apply(0, :paper(1, 90))
  for report in reports.sorted_by(report => report.stop) {
    waiting = progress.floor.waiting(progress.stops[report.stop].place)
    good = min(report.good, waiting)
    progress.report(report.stop, good, min(report.spoiled / 4, waiting - good), report.ends_run)
  }

  expect progress.remaining(_ => step_loss).expected()
    == finish_by_hand(progress, step_loss, [0, 0])

  reprints = progress.reprints(quantity, step_loss)
  expect finish_by_hand(progress, step_loss, reprints) >= quantity
  for section, sheets in reprints {
    if sheets == 0 { continue }
    var fewer = copy reprints
    fewer[section] -= 1
    expect finish_by_hand(progress, step_loss, fewer) < quantity
  }
}

// ## Any layout, with a loss for each machine and paper

type Few = Int where 1 <= it <= 3
type SmallOrder = Int where 1 <= it <= 100
type PaperId = Int where 1 <= it <= 2
type SmallRate = loss.Percent where 0 <= it <= 40

data DrawnStep { machine_id: Few, cut_into: Few }
data DrawnLine { paper_id: PaperId, per_book: Few, steps: [DrawnStep; 3], step_count: Few }
data DrawnLoss { setup: Small, running_percent: SmallRate }

data Shop {
  sections: [DrawnLine; 3],
  section_count: Few,
  binding: DrawnLine?,
  losses: [[DrawnLoss; 2]; 3],
}

fn DrawnLine.used_steps(self) -> List<Step> {
  @steps[..@step_count].map(step => Step { machine_id: step.machine_id, cut_into: step.cut_into })
}

fn Shop.layout(self) -> Layout {
  Layout {
    sections: List.filled_by(@section_count, at => Section {
      name: "section {at}",
      paper_id: @sections[at].paper_id,
      per_book: @sections[at].per_book,
      steps: @sections[at].used_steps(),
    }),
    binding: @binding.map(drawn => Binding { paper_id: drawn.paper_id, steps: drawn.used_steps() }),
  }
}

fn Shop.loss_of(self, pairing: Pairing) -> Loss {
  drawn = @losses[pairing.machine_id - 1][pairing.paper_id - 1]
  Loss { setup: drawn.setup, running_percent: drawn.running_percent }
}

fn Shop.estimate(self, quantity: Count) -> book.BookPlan {
  @layout().book(pairing => @loss_of(pairing)).plan(quantity) else panic("it's small")
}

fn Shop.books_after_reprint(self, take piles: model.Job, sheets: [(Size, Int)]) -> Int {
  for (section, count) in sheets { piles.issue(section, count) }
  piles.finish(pairing => @loss_of(pairing))
}

fn Shop.is_enough_by_both(
  self,
  safe: Shop,
  piles: model.Job,
  sheets: [(Size, Int)],
  quantity: Count,
) -> Bool {
  @books_after_reprint(piles, sheets) >= quantity
    and safe.books_after_reprint(piles, sheets) >= quantity
}

fn Shop.top_ups(self, safe: Shop, progress: Progress, quantity: Count) -> List<(Size, Int)> {
  progress
    .remaining(pairing => @loss_of(pairing))
    .top_ups(progress.remaining(pairing => safe.loss_of(pairing)), quantity)
    .map(top_up => (top_up.section, Int(top_up.sheets else panic("it's small"))))
}

// The top-ups finish the job in both shops, and a sheet less of any one doesn't. Issuing one clears
// it and its section's shortage, and leaves the others.
fn Shop.expect_right_top_ups(
  self,
  safe: Shop,
  progress: Progress,
  piles: model.Job,
  quantity: Count,
) {
  top_ups = @top_ups(safe, progress, quantity)
  expect @is_enough_by_both(safe, piles, top_ups, quantity)
  for at, (section, sheets) in top_ups {
    var fewer = copy top_ups
    fewer[at].1 -= 1
    expect sheets > 0 and not @is_enough_by_both(safe, piles, fewer, quantity)

    var issued = copy progress
    issued.apply(0, :paper(section, sheets))
    expect @top_ups(safe, issued, quantity) == top_ups[..at] + top_ups[at + 1..]
    shortages = issued.remaining(pairing => @loss_of(pairing)).shortages(quantity)
    expect shortages.all(shortage => shortage.section != section)
  }
}

fn Shop.expect_same_outlook(self, progress: Progress, piles: model.Job, quantity: Count) {
  for at, stop in progress.stops {
    expect progress.floor.waiting(stop.place) == piles.waiting(at)
  }

  expect progress.floor.finished() == piles.books()

  remaining = progress.remaining(pairing => @loss_of(pairing))
  expect remaining.expected() == @books_after_reprint(piles, [])

  reprints = remaining.shortages(quantity)
    .map(shortage => (shortage.section, Int(shortage.sheets else panic("it's small"))))
  expect @books_after_reprint(piles, reprints) >= quantity
  for at in 0..reprints.size {
    var fewer = copy reprints
    fewer[at].1 -= 1
    expect fewer[at].1 >= 0 and @books_after_reprint(piles, fewer) < quantity
  }
}

type Quarters = Int where 0 <= it <= 4

// A machine's turn: it uses some quarters of its pile, or claims one more piece than it has.
type Turn = use(quarters: Quarters, spoiled: Small, ends_run: Bool) | overdraw | get_paper(Small)

test "a job agrees with piles that are moved by hand" (
  shop: Shop,
  safe_losses: [[DrawnLoss; 2]; 3],
  quantity: SmallOrder,
  turns: [Turn; 48],
) {
  var progress = Progress.new(shop.layout()), piles = model.Job.new(shop.layout())
  for section, plan in shop.estimate(quantity).sections {
    progress.apply(0, :paper(section, plan.supply))
    piles.issue(section, plan.supply)
  }

  // Pallets go round the machines in order, so that pieces reach the last of them.
  var stop: Size = 0
  for id, turn in turns {
    waiting = piles.waiting(stop)
    match turn {
      :use(quarters, most_spoiled, ends_run) => {
        spoiled = min(most_spoiled, waiting)
        good = (waiting - spoiled) * quarters / 4
        progress.apply(id, :pallet(Pallet { stop, good, spoiled, ends_run }))
        expect piles.report(id, stop, good, spoiled, ends_run)
        stop = (stop + 1) % piles.machines.size
      }
      :overdraw => {
        expect progress.report(stop, waiting, 1) fails track.NotEnough { .. }
      }
      :get_paper(sheets) => {
        progress.apply(id, :paper(id % shop.section_count, sheets))
        piles.issue(id % shop.section_count, sheets)
      }
    }

    shop.expect_same_outlook(progress, piles, quantity)
    shop.expect_right_top_ups(Shop { ..shop, losses: safe_losses }, progress, piles, quantity)
  }

  progress.end_open_runs()
  piles.close()
  expect progress.ended_runs.sorted_by(run => run.last_entry).map(run => model.Run {
    step: run.stop,
    good: run.good,
    spoiled: run.spoiled,
    last_entry: run.last_entry,
  }) == piles.ended_runs.sorted_by(run => run.last_entry)
}

// This has no rule for what's left of a run. A setup that was allowed for twice would show as a
// warning, and so would a loss that was rounded up twice.
test "a job that goes as it was estimated is never warned, wherever its pallets end" (
  shop: Shop,
  quantity: SmallOrder,
  splits: [(Quarters, Quarters, Bool); 12],
) {
  plan = shop.estimate(quantity)
  var progress = Progress.new(shop.layout())
  for at, section in plan.sections { progress.apply(0, :paper(at, section.supply)) }

  for stop, pass in plan.sections.flat_map(section => section.passes) + plan.binding.passes {
    step_loss = shop.loss_of(progress.stops[stop].pairing)
    setting_up = step_loss.setup * splits[stop].0 / 4
    good = pass.good * splits[stop].1 / 4
    running = good * step_loss.millionths()
    rounds_up = splits[stop].2
    spoiled = step_loss.setup + if rounds_up { running.ceil_div(whole) } else { running / whole }
    pallets = [
      Pallet { stop, good: 0, spoiled: setting_up, ends_run: false },
      Pallet { stop, good, spoiled: spoiled - setting_up, ends_run: false },
      Pallet { stop, good: pass.good - good, spoiled: pass.spoiled - spoiled, ends_run: true },
    ]

    for pallet in pallets {
      progress.apply(0, :pallet(pallet))
      expect progress.remaining(pairing => shop.loss_of(pairing)).shortages(quantity).is_empty()
    }
  }

  expect progress.floor.finished() >= quantity
}
