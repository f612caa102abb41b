// A job's steps in one list, which is how operators number them.
import ./floor { Place }
import ./layout { Layout, Pairing, Step }

// A step of the job, wherever it is in the layout.
pub data Stop { place: Place, pairing: Pairing }

// The stops are the layout's steps in order, each once, with its own machine and paper.
pub spec fn are_stops_of(stops: [Stop], layout: Layout) -> Bool {
  (every stop in stops { pairing_at(layout, stop.place) == stop.pairing })
    and (every place: Place {
      if pairing_at(layout, place) is not none {
        any stop in stops { stop.place == place }
      }
    })
    and are_in_order(stops)
}

pub spec fn pairing_at(layout: Layout, place: Place) -> Pairing? {
  if place.section is some(at) {
    section = try layout.sections.get(at)
    step = try section.steps.get(place.position)
    return Pairing { machine_id: step.machine_id, paper_id: section.paper_id }
  }

  binding = try layout.binding
  step = try binding.steps.get(place.position)
  Pairing { machine_id: step.machine_id, paper_id: binding.paper_id }
}

spec fn are_in_order(stops: [Stop]) -> Bool {
  every later in 0..stops.size {
    every earlier in 0..later { comes_before(stops[earlier].place, stops[later].place) }
  }
}

// The binding comes after every section.
spec fn comes_before(place: Place, other: Place) -> Bool {
  if place.section == other.section { return place.position < other.position }
  place.section is some(section) and if other.section is some(later) { section < later }
}

pub fn list_stops(layout: Layout) -> List<Stop> {
  claim are_stops_of(result, layout)

  var stops = List<Stop>()
  for at, section in layout.sections {
    invariant are_in_order(stops)
    invariant every stop in stops {
      pairing_at(layout, stop.place) == stop.pairing
        and stop.place.section is some(done)
        and done < at
    }

    invariant every place: Place {
      if pairing_at(layout, place) is not none and place.section is some(done) and done < at {
        any stop in stops { stop.place == place }
      }
    }

    stops.append(stops_of(section.steps, at, section.paper_id))
  }

  if layout.binding is some(binding) {
    stops.append(stops_of(binding.steps, none, binding.paper_id))
  }

  stops
}

fn stops_of(steps: [Step], section: Size?, paper_id: Int) -> List<Stop> {
  List.filled_by(steps.size, position => Stop {
    place: Place { section, position },
    pairing: Pairing { machine_id: steps[position].machine_id, paper_id },
  })
}
