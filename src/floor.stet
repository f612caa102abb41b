// Where a job's pieces are on the shop floor: a track for each section, and one for the binding.
import ./layout { Layout, Step }
import ./line { Pieces }
import ./loss { Count }
import ./track { NotEnough, Track, made_by }

pub data Feed { track: Track, per_book: Pieces }

// The binding is supplied with sets just as its first machine uses them, so a section that's ahead
// of the others keeps its spare pieces.
pub type Floor { pub readonly sections: List<Feed>, pub readonly binding: Track }
  // Every set that was gathered had its full share of every section.
  claim every feed in @sections { @binding.supplied * feed.per_book <= made_by(feed.track) }

// A machine's position in a section, or in the binding if `section` is none.
pub data Place { section: Size?, position: Size }

pub fn Floor.new(layout: Layout) -> Floor {
  sections = layout.sections.map(section => Feed {
    track: track_of(section.steps),
    per_book: section.per_book,
  })

  Floor {
    sections,
    binding: if layout.binding is some(binding) { track_of(binding.steps) } else { track_of([]) },
  }
}

fn track_of(steps: [Step]) -> Track { Track.new(steps.map(step => step.cut_into)) }

// Returns how many of a section's pieces are made and not yet gathered.
pub fn Floor.ready(self, section: Size) -> Count {
  require section < @sections.size

  claim result
    == made_by(@sections[section].track) - @binding.supplied * @sections[section].per_book

  feed = @sections[section]
  feed.track.output() - @binding.supplied * feed.per_book
}

// Returns how many sets could be gathered now.
fn Floor.sets_ready(self) -> Count {
  // That's as many as the scarcest section allows.
  claim every feed in @sections {
    (@binding.supplied + result) * feed.per_book <= made_by(feed.track)
  }

  claim any feed in @sections {
    (@binding.supplied + result + 1) * feed.per_book > made_by(feed.track)
  }

  sets = @sections.map(feed => feed.track.output() / feed.per_book).min()
    else panic("a job has a section")
  sets - @binding.supplied
}

pub fn Floor.waiting(self, place: Place) -> Count {
  if place.section is some(section) { return @sections[section].track.waiting(place.position) }
  if place.position == 0 { @sets_ready() } else { @binding.waiting(place.position) }
}

pub fn Floor.station(self, place: Place) -> track.Station {
  if place.section is some(section) { return @sections[section].track.stations[place.position] }
  @binding.stations[place.position]
}

// Returns how many books are done. Without a binding, a set is a book.
pub fn Floor.finished(self) -> Count {
  if @binding.stations.is_empty() { @sets_ready() } else { @binding.output() }
}

pub fn Floor.issue_paper(edit self, section: Size, sheets: Count) {
  @sections[section].track.supply(sheets)
}

// Sends a section's blank sheets back to stock.
pub fn Floor.return_paper(edit self, section: Size) { @sections[section].track.return_unused() }

// Fails with NotEnough if that many aren't waiting there.
pub fn Floor.count(edit self, place: Place, good: Count, spoiled: Count) {
  if place.section is some(section) {
    return @sections[section].track.count(place.position, good, spoiled)
  }

  if place.position == 0 {
    waiting = @sets_ready()
    if good > waiting - spoiled { fail NotEnough { waiting } }
    @binding.supply(good + spoiled)
  }

  @binding.count(place.position, good, spoiled)
}
