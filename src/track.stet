// What has been counted at each machine of one line. What's waiting at a machine is never stored:
// it's what reached the machine, less what it has used.
import ./line { Pieces, pieces_from }
import ./loss { Count }

// `good` is counted before the cut.
pub data Station { cut_into: Pieces, good: Count = 0, spoiled: Count = 0 }

pub type Track { pub readonly supplied: Count, pub readonly stations: List<Station> }
  // No machine has used more than reached it.
  claim every at, station in @stations {
    station.good + station.spoiled <= reaching(@supplied, @stations, at)
  }

spec fn reaching(supplied: Int, stations: [Station], at: Int) -> Int {
  if stations.get(at - 1) is some(before) { before.good * before.cut_into } else { supplied }
}

pub spec fn made_by(track: Track) -> Int {
  reaching(track.supplied, track.stations, track.stations.size)
}

// Each piece that reached a machine is good, spoiled or still waiting.
pub spec fn unused_at(track: Track, at: Int) -> Int {
  station = track.stations.get(at) else return 0
  reaching(track.supplied, track.stations, at) - station.good - station.spoiled
}

// The station at `at` has that many more of each, and the others are as they were.
pub spec fn has_counted(
  now: [Station],
  before: [Station],
  at: Int,
  good: Int,
  spoiled: Int,
) -> Bool {
  now.size == before.size and every other, was in before {
    if other == at {
      now[at].good == was.good + good
        and now[at].spoiled == was.spoiled + spoiled
        and now[at].cut_into == was.cut_into
    } else {
      now[other] == was
    }
  }
}

// A count was for more than the machine had waiting.
pub data NotEnough { waiting: Int }

pub fn Track.new(cuts: [Pieces]) -> Track {
  Track { supplied: 0, stations: cuts.map(cut_into => Station { cut_into }) }
}

fn Track.reached(self, at: Size) -> Count {
  require at <= @stations.size

  if at == 0 { @supplied } else { @stations[at - 1].good * @stations[at - 1].cut_into }
}

// Returns how many pieces have come off the end.
pub fn Track.output(self) -> Count {
  claim result == made_by(self)

  @reached(@stations.size)
}

pub fn Track.waiting(self, at: Size) -> Count {
  require at < @stations.size

  // Each piece that reached a machine is good, spoiled or still waiting.
  claim result + @stations[at].good + @stations[at].spoiled == reaching(@supplied, @stations, at)

  @reached(at) - @stations[at].good - @stations[at].spoiled
}

pub fn Track.supply(edit self, pieces: Count) {
  claim @supplied == old @supplied + pieces and @stations == old @stations

  @supplied += pieces
}

// Takes away what's waiting at the first machine.
pub fn Track.return_unused(edit self) {
  require not @stations.is_empty()

  claim @stations == old @stations and @supplied == @stations[0].good + @stations[0].spoiled

  @supplied = @stations[0].good + @stations[0].spoiled
}

pub fn Track.count(edit self, at: Size, good: Count, spoiled: Count) {
  require at < @stations.size

  claim fails
    == (good + spoiled + (old @stations)[at].good + (old @stations)[at].spoiled
      > reaching(old @supplied, old @stations, at))
  claim if fails { self == old self }
  claim made_by(self) >= made_by(old self)
  claim @supplied == old @supplied and @stations.size == (old @stations).size
  claim if succeeds { has_counted(@stations, old @stations, at, good, spoiled) }

  waiting = @waiting(at)
  if good > waiting - spoiled { fail NotEnough { waiting } }
  @stations[at].good += good
  @stations[at].spoiled += spoiled
}

pub spec fn cuts_of(stations: [Station]) -> [Pieces] { stations.map(station => station.cut_into) }

pub proof fn only_cuts_add_pieces(track: Track, at: Int) {
  require 0 <= at <= track.stations.size

  claim reaching(track.supplied, track.stations, at)
    <= track.supplied * pieces_from(cuts_of(track.stations)[..at])

  if at > 0 { only_cuts_add_pieces(track, at - 1) }
}
