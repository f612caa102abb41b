// Where a job's pieces are on the shop floor: a track for each section, and one for the binding.
import ./layout { Layout, Step }
import ./line { Pieces, pieces_from }
import ./loss { Count }
import ./track { NotEnough, Station, Track, cuts_of, has_counted, made_by, unused_at }

pub data Feed { track: Track, per_book: Pieces }

// The binding is supplied with sets just as its first machine uses them, so a section that's ahead
// of the others keeps its spare pieces.
pub type Floor { pub readonly sections: List<Feed>, pub readonly binding: Track }
  // Every set that was gathered had its full share of every section.
  claim every feed in @sections { @binding.supplied * feed.per_book <= made_by(feed.track) }

  // No set is gathered until the binding uses it.
  claim @binding.supplied
    == if @binding.stations.first() is some(first) { first.good + first.spoiled } else { 0 }

// A machine's position in a section, or in the binding if `section` is none.
pub data Place { section: Size?, position: Size }

// Whether that many pieces are waiting at a place. At the binding's first machine they're sets,
// each of which takes a share of every section.
pub spec fn Floor.has_waiting(self, place: Place, pieces: Int) -> Bool {
  if place.section is some(section) {
    return @sections.get(section) is some(feed) and pieces <= unused_at(feed.track, place.position)
  }

  if place.position > 0 { return pieces <= unused_at(@binding, place.position) }
  @has_made_sets(@binding.supplied + pieces)
}

spec fn Floor.has_made_sets(self, sets: Int) -> Bool {
  every feed in @sections { sets * feed.per_book <= made_by(feed.track) }
}

pub spec fn Floor.track_at(self, place: Place) -> Track? {
  section = place.section else return @binding
  (try @sections.get(section)).track
}

pub spec fn Floor.station_at(self, place: Place) -> Station? {
  (try @track_at(place)).stations.get(place.position)
}

// The floor has the layout's sections, shares and cuts.
pub spec fn Floor.follows(self, layout: Layout) -> Bool {
  has_cuts_of(@binding, layout.binding_steps())
    and @sections.size == layout.sections.size
    and every at, section in layout.sections {
      @sections[at].per_book == section.per_book and has_cuts_of(@sections[at].track, section.steps)
    }
}

spec fn has_cuts_of(track: Track, steps: [Step]) -> Bool {
  track.stations.size == steps.size
    and every at, step in steps { track.stations[at].cut_into == step.cut_into }
}

pub fn Floor.new(layout: Layout) -> Floor {
  claim result.follows(layout)
  claim every feed in result.sections { feed.track.supplied == 0 }
  claim every place: Place {
    if result.station_at(place) is some(station) { station.good == 0 and station.spoiled == 0 }
  }

  sections = layout.sections.map(section => Feed {
    track: track_of(section.steps),
    per_book: section.per_book,
  })

  Floor {
    sections,
    binding: if layout.binding is some(binding) { track_of(binding.steps) } else { track_of([]) },
  }
}

fn track_of(steps: [Step]) -> Track { Track.new(steps.map(step => step.cut_into)) }

// Returns how many of a section's pieces are made and not yet gathered.
pub fn Floor.ready(self, section: Size) -> Count {
  require section < @sections.size

  claim result
    == made_by(@sections[section].track) - @binding.supplied * @sections[section].per_book

  feed = @sections[section]
  feed.track.output() - @binding.supplied * feed.per_book
}

// Returns how many sets could be gathered now.
fn Floor.sets_ready(self) -> Count {
  // That's as many as the scarcest section allows.
  claim every feed in @sections {
    (@binding.supplied + result) * feed.per_book <= made_by(feed.track)
  }

  claim any feed in @sections {
    (@binding.supplied + result + 1) * feed.per_book > made_by(feed.track)
  }

  sets = @sections.map(feed => feed.track.output() / feed.per_book).min()
    else panic("a job has a section")
  sets - @binding.supplied
}

pub fn Floor.waiting(self, place: Place) -> Count {
  claim @has_waiting(place, result) and not @has_waiting(place, result + 1)

  if place.section is some(section) { return @sections[section].track.waiting(place.position) }
  if place.position == 0 { @sets_ready() } else { @binding.waiting(place.position) }
}

pub fn Floor.station(self, place: Place) -> Station {
  claim result == @station_at(place)

  if place.section is some(section) { return @sections[section].track.stations[place.position] }
  @binding.stations[place.position]
}

// Returns how many books are done. Without a binding, a set is a book.
pub fn Floor.finished(self) -> Count {
  claim match @binding.stations.last() {
    some(last) => result == last.good * last.cut_into
    none => @has_made_sets(result) and not @has_made_sets(result + 1)
  }

  // No book is counted as done without its share of every section.
  claim every feed in @sections {
    result * feed.per_book <= made_by(feed.track) * pieces_from(cuts_of(@binding.stations))
  }

  proof track.only_cuts_add_pieces(@binding, @binding.stations.size)
  if @binding.stations.is_empty() { @sets_ready() } else { @binding.output() }
}

pub fn Floor.issue_paper(edit self, section: Size, sheets: Count) {
  @sections[section].track.supply(sheets)
}

// Sends a section's blank sheets back to stock.
pub fn Floor.return_paper(edit self, section: Size) { @sections[section].track.return_unused() }

// Fails with NotEnough if that many aren't waiting there.
pub fn Floor.count(edit self, place: Place, good: Count, spoiled: Count) {
  claim succeeds == (old self).has_waiting(place, good + spoiled)
  claim if fails { self == old self }

  // The count goes to that machine, and to no other.
  claim if succeeds {
    match place.section {
      some(section) => @binding == old @binding
        and @sections.size == (old @sections).size
        and every at, was in old @sections {
          if at == section {
            has_counted(
              @sections[at].track.stations,
              was.track.stations,
              place.position,
              good,
              spoiled,
            )
              and @sections[at].track.supplied == was.track.supplied
              and @sections[at].per_book == was.per_book
          } else {
            @sections[at] == was
          }
        }
      none => @sections == old @sections
        and has_counted(@binding.stations, (old @binding).stations, place.position, good, spoiled)
    }
  }

  if place.section is some(section) {
    return @sections[section].track.count(place.position, good, spoiled)
  }

  if place.position == 0 {
    waiting = @sets_ready()
    if good > waiting - spoiled { fail NotEnough { waiting } }
    @binding.supply(good + spoiled)
  }

  @binding.count(place.position, good, spoiled)
}
