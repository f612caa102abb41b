// What a job's entries add up to. Only claims use this, so it's never worked out.
part of progress

// `id` is its entry's.
data Counted { id: Int, pallet: Pallet }

pub type Event = entry(id: Int, entry: Entry) | closing

spec fn pallets_at(history: [Event], stop: Int) -> [Counted] {
  last = history.last() else return []
  earlier = pallets_at(history[..history.size - 1], stop)
  match last {
    :entry(id, :pallet(pallet)) if pallet.stop == stop => earlier + [Counted { id, pallet }]
    else => earlier
  }
}

spec fn good_in(pallets: [Counted]) -> Int { pallets.sum(counted => counted.pallet.good) }

spec fn spoiled_in(pallets: [Counted]) -> Int { pallets.sum(counted => counted.pallet.spoiled) }

// The sheets that a section was issued, less those that were blank when its first step ended a run.
spec fn sheets_kept(history: [Event], stops: [Stop], section: Int) -> Int {
  last = history.last() else return 0
  earlier = sheets_kept(history[..history.size - 1], stops, section)
  match last {
    :entry(_, :paper(issued_to, sheets)) if issued_to == section => earlier + sheets
    :entry(_, :pallet(pallet)) if pallet.ends_run and is_first_of(section, stops, pallet.stop) => {
      printed = pallets_at(history, pallet.stop)
      good_in(printed) + spoiled_in(printed)
    }
    else => earlier
  }
}

spec fn is_first_of(section: Int, stops: [Stop], at: Int) -> Bool {
  stops.get(at) is some(stop)
    and stop.place.section is some(its)
    and its == section
    and stop.place.position == 0
}
