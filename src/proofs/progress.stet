// Terms and lemmas for the proof of `Progress.remaining`.
part of progress

spec fn has_shape_of(book: Book, floor: Floor) -> Bool {
  book.binding.stages.size == floor.binding.stations.size
    and book.sections.size == floor.sections.size
    and every at, feed in floor.sections {
      book.sections[at].line.stages.size == feed.track.stations.size
        and book.sections[at].per_book == feed.per_book
    }
}

spec fn is_stage_of(stage: Stage, floor: Floor, place: Place) -> Bool {
  track = floor.track_at(place) else return false
  track.stations.get(place.position) is some(station)
    and stage.cut_into == station.cut_into
    and stage.waiting == unused_at(track, place.position)
}

proof fn any_good_piece_shows_in_total(pallets: [Counted]) {
  claim good_in(pallets) >= 0
  claim (good_in(pallets) > 0) == pallets.any(counted => counted.pallet.good > 0)

  if not pallets.is_empty() { any_good_piece_shows_in_total(pallets[..pallets.size - 1]) }
}

proof fn stops_cover_the_floor(book: Book, progress: Progress) {
  require has_shape_of(book, progress.floor)
  require every stop in progress.stops {
    stage_at(book, stop.place) is some(stage) and is_stage_of(stage, progress.floor, stop.place)
  }

  claim has_unused_of(book.binding.stages, progress.floor.binding)
  claim every at, feed in progress.floor.sections {
    has_unused_of(book.sections[at].line.stages, feed.track)
  }

  prove every position, stage in book.binding.stages {
    pairing_at(progress.layout, Place { section: none, position }) is not none
      and is_stage_of(stage, progress.floor, Place { section: none, position })
  }

  prove every at, section in book.sections {
    every position, stage in section.line.stages {
      pairing_at(progress.layout, Place { section: at, position }) is not none
        and is_stage_of(stage, progress.floor, Place { section: at, position })
    }
  }
}
