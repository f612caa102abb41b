// What a job's entries add up to. Only claims use this, so it's never worked out.
part of progress

// `id` is its entry's.
data Counted { id: Int, pallet: Pallet }

pub type Event = entry(id: Int, entry: Entry) | closing

spec fn is_nothing(entry: Entry) -> Bool {
  match entry {
    :paper(_, sheets) => sheets == 0
    :pallet(pallet) => pallet.good == 0 and pallet.spoiled == 0 and not pallet.ends_run
  }
}

spec fn pallets_at(history: [Event], stop: Int) -> [Counted] {
  last = history.last() else return []
  earlier = pallets_at(history[..history.size - 1], stop)
  match last {
    :entry(id, :pallet(pallet)) if pallet.stop == stop => earlier + [Counted { id, pallet }]
    else => earlier
  }
}

spec fn good_in(pallets: [Counted]) -> Int { pallets.sum(counted => counted.pallet.good) }

spec fn spoiled_in(pallets: [Counted]) -> Int { pallets.sum(counted => counted.pallet.spoiled) }

// The sheets that a section was issued, less those that were blank when its first step ended a run.
spec fn sheets_kept(history: [Event], stops: [Stop], section: Int) -> Int {
  last = history.last() else return 0
  earlier = sheets_kept(history[..history.size - 1], stops, section)
  match last {
    :entry(_, :paper(issued_to, sheets)) if issued_to == section => earlier + sheets
    :entry(_, :pallet(pallet)) if pallet.ends_run and is_first_of(section, stops, pallet.stop) => {
      printed = pallets_at(history, pallet.stop)
      good_in(printed) + spoiled_in(printed)
    }
    else => earlier
  }
}

spec fn is_first_of(section: Int, stops: [Stop], at: Int) -> Bool {
  stops.get(at) is some(stop)
    and stop.place.section is some(its)
    and its == section
    and stop.place.position == 0
}

// ## Runs

// A stop's pallets since its last run ended.
spec fn open_pallets(history: [Event], stop: Int) -> [Counted] {
  last = history.last() else return []
  earlier = open_pallets(history[..history.size - 1], stop)
  match last {
    :entry(_, entry) if is_nothing(entry) => earlier
    :entry(_, :pallet(pallet)) if pallet.stop == stop and pallet.ends_run => []
    :entry(id, :pallet(pallet)) if pallet.stop == stop => earlier + [Counted { id, pallet }]
    :entry(_, _) => earlier
    :closing => []
  }
}

spec fn is_run_of(run: Run, pallets: [Counted]) -> Bool {
  pallets.last() is some(last)
    and run.stop == last.pallet.stop
    and run.last_entry == last.id
    and run.good == good_in(pallets)
    and run.spoiled == spoiled_in(pallets)
}

spec fn are_open_runs_of(runs: [Run], history: [Event]) -> Bool {
  (every run in runs { is_run_of(run, open_pallets(history, run.stop)) }) and every stop: Size {
    runs.count(run => run.stop == stop)
      == if open_pallets(history, stop).is_empty() { 0 } else { 1 }
  }
}

spec fn pieces_in_runs(runs: [Run]) -> Int { runs.sum(run => run.good + run.spoiled) }

spec fn pieces_on_pallets(history: [Event]) -> Int {
  history.sum(event => if event is :entry(_, :pallet(pallet)) {
    pallet.good + pallet.spoiled
  } else {
    0
  })
}
