// How far a job has come, which is worked out by replaying its entries in order.
part history, proofs/progress

import ./book { Book }
import ./floor { Floor, Place }
import ./layout { Layout, Pairing, max_amount }
import ./line { Stage }
import ./loss { Count, Loss }
import ./stop { Stop, are_stops_of, list_stops, pairing_at }
import ./track { Track, made_by, unused_at }

pub type Amount = Int where 0 <= it <= max_amount

// `stop` is a position in `Progress.stops`. The counts are of what was fed, before any cut.
pub data Pallet { stop: Size, good: Amount, spoiled: Amount, ends_run: Bool }

pub type Entry = paper(section: Size, sheets: Amount) | pallet(Pallet)

// The pallets that a machine made from one setup. `last_entry` is the id of the latest.
pub data Run { stop: Size, good: Count, spoiled: Count, last_entry: Int }

pub type Progress {
  pub readonly layout: Layout,
  pub readonly stops: List<Stop>,
  pub readonly floor: Floor,
  open_runs: Map<Size, Run> = Map(),
  pub readonly ended_runs: List<Run> = [],
  pub readonly history: ProofOnly<List<Event>> = proof_only([]),
}
  claim @floor.follows(@layout)
  claim are_stops_of(@stops, @layout)

  // Each machine's counts are the totals of its pallets, so none is lost or counted twice.
  claim every at, stop in @stops {
    @floor.station_at(stop.place) is some(station)
      and station.good == good_in(pallets_at(@history, at))
      and station.spoiled == spoiled_in(pallets_at(@history, at))
  }

  claim every at, feed in @floor.sections {
    feed.track.supplied == sheets_kept(@history, @stops, at)
  }

  claim every stop: Size {
    match @open_runs.get(stop) {
      some(run) => run.stop == stop and is_run_of(run, open_pallets(@history, stop))
      none => open_pallets(@history, stop).is_empty()
    }
  }

  // No piece is left out of the runs, or is in two of them.
  claim pieces_in_runs(@ended_runs) + pieces_in_runs(@open_runs.values())
    == pieces_on_pallets(@history)

pub fn Progress.new(layout: Layout) -> Progress {
  claim result.layout == layout and result.history.is_empty() and result.ended_runs.is_empty()

  Progress { layout, stops: list_stops(layout), floor: Floor.new(layout) }
}

// Fails with track.NotEnough if a pallet has more than was waiting at its machine.
pub fn Progress.apply(edit self, id: Int, entry: Entry) {
  // Every entry that the floor has the pieces for is taken, and any other changes nothing.
  claim succeeds
    == if entry is :pallet(pallet) {
      (old @floor).has_waiting(@stops[pallet.stop].place, pallet.good + pallet.spoiled)
    }

  claim if fails { identical(self, old self) }
  claim if succeeds {
    @history == old @history + [:entry(id, entry)] and @layout == old @layout
  }

  // A run is a stop's pallets up to one that ends it.
  claim if succeeds and entry is :pallet(pallet) and pallet.ends_run {
    @ended_runs.last() is some(run)
      and @ended_runs == old @ended_runs + [run]
      and is_run_of(run, open_pallets(old @history, pallet.stop) + [Counted { id, pallet }])
  } else {
    @ended_runs == old @ended_runs
  }

  // A mistake that's corrected to nothing is as good as deleted.
  claim if is_nothing(entry) {
    succeeds and @floor == old @floor and identical(@open_runs, old @open_runs)
  }

  match entry {
    :paper(section, sheets) => {
      @floor.issue_paper(section, sheets)
      @history = proof_only(@history + [:entry(id, entry)])
    }
    :pallet(pallet) => @count(id, pallet)
  }
}

fn Progress.count(edit self, id: Int, pallet: Pallet) {
  place = @stops[pallet.stop].place
  @floor.count(place, pallet.good, pallet.spoiled)
  @history = proof_only(@history + [:entry(id, :pallet(pallet))])

  // This is a mistake that was corrected to nothing, so it isn't part of a run.
  if pallet.good == 0 and pallet.spoiled == 0 and not pallet.ends_run { return }

  edit run = @open_runs.get_or_insert(pallet.stop, Run {
    stop: pallet.stop,
    good: 0,
    spoiled: 0,
    last_entry: id,
  })

  run.good += pallet.good
  run.spoiled += pallet.spoiled
  run.last_entry = id
  if not pallet.ends_run { return }

  if @open_runs.swap_remove(pallet.stop) is some(ended) { @ended_runs.push(ended) }

  // Printing on the rest would be a reprint, so those sheets mustn't hide a shortage.
  if place.section is some(section) and place.position == 0 {
    // This section keeps what its first step has used, and the others keep what they had.
    prove every at, feed in @floor.sections {
      sheets_kept(@history, @stops, at)
        == if at == section {
          feed.track.stations[0].good + feed.track.stations[0].spoiled
        } else {
          feed.track.supplied
        }
    }

    @floor.return_paper(section)
  }
}

pub fn Progress.end_open_runs(edit self) {
  claim @history == old @history + [:closing] and @layout == old @layout

  // Each stop that has open pallets gets one more run, which is theirs.
  claim (old @ended_runs).is_prefix_of(@ended_runs)
  claim are_open_runs_of(@ended_runs[(old @ended_runs).size..], old @history)

  @ended_runs.append(@open_runs.values())
  @open_runs.clear()
  @history = proof_only(@history + [:closing])
}

// Returns what's left to do: the pieces where they are now, and the losses that are still to come.
pub fn Progress.remaining(self, loss_of: pure fn(Pairing) -> Loss) -> Book {
  claim has_pieces_of(result, @floor)
  claim has_losses_to_come(result, self, loss_of)

  var remaining = @layout.book(loss_of)
  for at, stop in @stops {
    invariant has_shape_of(remaining, @floor)
    invariant every later in at..@stops.size {
      stage_at(remaining, @stops[later].place) is some(stage)
        and @floor.station_at(@stops[later].place) is some(station)
        and stage.loss == loss_of(@stops[later].pairing)
        and stage.prepaid == 0
        and stage.cut_into == station.cut_into
    }

    invariant every done in 0..at {
      stage_at(remaining, @stops[done].place) is some(stage)
        and has_loss_to_come(stage, loss_of(@stops[done].pairing), open_pallets(@history, done))
        and is_stage_of(stage, @floor, @stops[done].place)
    }

    proof any_good_piece_shows_in_total(open_pallets(@history, at))
    position = stop.place.position
    if stop.place.section is some(section) {
      edit stage = remaining.sections[section].line.stages[position]
      resume(edit stage, @open_runs.get(at))
      prove has_loss_to_come(stage, loss_of(stop.pairing), open_pallets(@history, at))
      stage.waiting = @floor.waiting(stop.place)
    } else {
      edit stage = remaining.binding.stages[position]
      resume(edit stage, @open_runs.get(at))
      prove has_loss_to_come(stage, loss_of(stop.pairing), open_pallets(@history, at))

      // Sets that aren't gathered yet are counted with their sections.
      stage.waiting = @floor.binding.waiting(position)
    }
  }

  proof stops_cover_the_floor(remaining, self)
  spec staged = remaining
  for at in 0..remaining.sections.size {
    invariant remaining.binding == staged.binding
      and remaining.sections.size == staged.sections.size
    invariant every other, section in staged.sections {
      remaining.sections[other].line.stages == section.line.stages
        and remaining.sections[other].per_book == section.per_book
    }

    invariant every done in 0..at {
      remaining.sections[done].line.ready
        == made_by(@floor.sections[done].track)
          - @floor.binding.supplied * @floor.sections[done].per_book
    }

    remaining.sections[at].line.ready = @floor.ready(at)
  }

  remaining.binding.ready = @floor.binding.output()
  remaining
}

// A machine is set up once it has made a good piece, and stays so until its run ends.
fn resume(edit stage: Stage, open_run: Run?) {
  run = open_run else return
  stage.prepaid = stage.loss.prepaid(run.good, run.spoiled)
  stage.loss.setup = if run.good > 0 { 0 } else { max(stage.loss.setup - run.spoiled, 0) }
}

// Each step has what's left of the loss of its own machine and paper.
pub spec fn has_losses_to_come(
  book: Book,
  progress: Progress,
  loss_of: pure fn(Pairing) -> Loss,
) -> Bool {
  every at, stop in progress.stops {
    stage_at(book, stop.place) is some(stage)
      and has_loss_to_come(stage, loss_of(stop.pairing), open_pallets(progress.history, at))
  }
}

// What an open run has spoiled counts toward its setup, and a good piece shows that the setup is
// over. A run that has spoiled just what's expected keeps what that was rounded up by.
spec fn has_loss_to_come(stage: Stage, in_full: Loss, open: [Counted]) -> Bool {
  is_set_up = open.any(counted => counted.pallet.good > 0)
  stage.loss.running_percent == in_full.running_percent
    and stage.prepaid == in_full.rounded_up_by(good_in(open), spoiled_in(open))
    and stage.loss.setup == if is_set_up { 0 } else { max(in_full.setup - spoiled_in(open), 0) }
}

spec fn stage_at(book: Book, place: Place) -> Stage? {
  section = place.section else return book.binding.stages.get(place.position)
  (try book.sections.get(section)).line.stages.get(place.position)
}

// Each piece on the floor is in the book once, at the place where it's waiting.
pub spec fn has_pieces_of(book: Book, floor: Floor) -> Bool {
  has_unused_of(book.binding.stages, floor.binding)
    and book.binding.ready == made_by(floor.binding)
    and book.sections.size == floor.sections.size
    and every at, feed in floor.sections {
      has_unused_of(book.sections[at].line.stages, feed.track)
        and book.sections[at].per_book == feed.per_book
        and book.sections[at].line.ready
          == made_by(feed.track) - floor.binding.supplied * feed.per_book
    }
}

spec fn has_unused_of(stages: [Stage], track: Track) -> Bool {
  stages.size == track.stations.size and every at, stage in stages {
    stage.waiting == unused_at(track, at) and stage.cut_into == track.stations[at].cut_into
  }
}
