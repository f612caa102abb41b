// What callers are shown of a job.
import format { Flat }
import json { Json }
import server/row_ids { Id }
import ./access { Jobs }
import ./book { Book, Section, books_from, is_enough_by_both, is_least, is_top_up, is_uncountable }
import ./job_store { Job }
import ./line { Line }
import ./losses { Losses }
import ./margin { Safety }
import ./progress { Progress, has_losses_to_come, has_pieces_of }

type Status = enough | short | complete | closed

data Shortage { section: Text, sheets: Int?, enough_for: Int }
Shortage is Json { writes_null = true }

data TopUp { section: Text, sheets: Int? }
TopUp is Json { writes_null = true }

// Whether a job will finish. `expected` is how many books it comes to with no more paper.
pub data Outlook is Json {
  id: Id<Jobs>,
  name: Text,
  quantity: Int,
  safety: Int,
  status: Status,
  finished: Int,
  expected: Int,
  shortages: List<Shortage>,
  top_ups: List<TopUp>,
}

// A section's name is part of its job's row.
pub Outlook is row_ids.Searchable {
  skip shortages
  skip top_ups
}

pub fn outlook(job: Job, progress: Progress, learned: Losses) -> Outlook {
  claim result.id == job.id and result.name == job.name and result.quantity == job.quantity
  claim result.safety == job.safety
  claim result.finished == progress.floor.finished()
  claim if job.is_closed { result.expected == result.finished }
  claim (result.status is :closed) == job.is_closed
  claim (result.status is :short) == not result.shortages.is_empty()
  claim if not job.is_closed {
    result.expected == remaining_of(progress, learned, 0).expected()
      and are_shortages_of(result.shortages, remaining_of(progress, learned, 0), job)
  }

  claim if job.is_closed {
    result.top_ups.is_empty()
  } else {
    are_top_ups_of(
      result.top_ups,
      remaining_of(progress, learned, 0),
      remaining_of(progress, learned, job.safety),
      job,
    )
  }

  // No job falls short without a warning, and no job that's done is told to reprint.
  claim result.finished <= result.expected
  claim if not job.is_closed {
    (result.status is :short) == (result.expected < job.quantity)
      and (result.status is :complete) == (result.finished >= job.quantity)
  }

  Forecast { status, finished, expected, shortages, top_ups } = if job.is_closed {
    forecast_closed(progress)
  } else {
    forecast_running(job, progress, learned)
  }

  Outlook {
    id: job.id,
    name: job.name,
    quantity: job.quantity,
    safety: job.safety,
    status,
    finished,
    expected,
    shortages,
    top_ups,
  }
}

// The part of an Outlook that's worked out, and isn't stored with the job.
data Forecast {
  status: Status,
  finished: Int,
  expected: Int,
  shortages: List<Shortage>,
  top_ups: List<TopUp>,
}

// A closed job makes no more books, so it needs no more paper.
fn forecast_closed(progress: Progress) -> Forecast {
  finished = progress.floor.finished()
  Forecast { status: :closed, finished, expected: finished, shortages: [], top_ups: [] }
}

fn forecast_running(job: Job, progress: Progress, learned: Losses) -> Forecast {
  claim result.finished <= result.expected

  finished = progress.floor.finished()
  ordinary = remaining_of(progress, learned, 0)
  safe = remaining_of(progress, learned, job.safety)

  // The books that are done are among those that each section is enough for.
  prove every section in ordinary.sections { finished <= books_from(section, ordinary.binding, 0) }

  shortages = ordinary.shortages(job.quantity).map(shortage => Shortage {
    section: job.layout.value.sections[shortage.section].name,
    sheets: shortage.sheets,
    enough_for: shortage.enough_for,
  })

  top_ups = ordinary.top_ups(safe, job.quantity).map(top_up => TopUp {
    section: job.layout.value.sections[top_up.section].name,
    sheets: top_up.sheets,
  })

  status = running_status(is_short: not shortages.is_empty(), is_done: finished >= job.quantity)
  Forecast { status, finished, expected: ordinary.expected(), shortages, top_ups }
}

table running_status(is_short: Bool, is_done: Bool) -> Status {
  true  | _     => :short
  false | true  => :complete
  false | false => :enough
}

fn remaining_of(progress: Progress, learned: Losses, safety: Safety) -> Book {
  claim has_pieces_of(result, progress.floor)
  claim has_losses_to_come(result, progress, pairing => learned.safe(pairing, safety))

  // At safety 0 those are the ordinary losses, which a job's status and shortages go by.
  claim if safety == 0 {
    has_losses_to_come(result, progress, pairing => learned.of(pairing))
  }

  progress.remaining(pairing => learned.safe(pairing, safety))
}

pub proof fn safety_never_changes_a_warning(
  job: Job,
  progress: Progress,
  learned: Losses,
  safety: Safety,
) {
  claim if outlook(job, progress, learned) returns before
      and outlook(Job { ..job, safety }, progress, learned) returns after {
    after.status == before.status
      and after.expected == before.expected
      and after.shortages == before.shortages
  }
}

// Each section that falls short is named, and each warning has the figures of the section it names.
spec fn are_shortages_of(shortages: [Shortage], remaining: Book, job: Job) -> Bool {
  named = job.layout.value.sections
  (every at, section in remaining.sections {
    if books_from(section, remaining.binding, 0) < job.quantity {
      at < named.size and any shortage in shortages { shortage.section == named[at].name }
    }
  })
    and every shortage in shortages {
      any at, section in remaining.sections {
        at < named.size
          and shortage.section == named[at].name
          and has_figures_of(shortage, section, remaining.binding, job.quantity)
      }
    }
}

spec fn has_figures_of(shortage: Shortage, section: Section, binding: Line, quantity: Int) -> Bool {
  shortage.enough_for == books_from(section, binding, 0)
    and shortage.enough_for < quantity
    and match shortage.sheets {
      some(sheets) => is_least(sheets, section, binding, quantity)
      none => is_uncountable(section, binding, quantity)
    }
}

// Each section that falls short by either forecast is named, and each top-up has its own sheets.
spec fn are_top_ups_of(top_ups: [TopUp], ordinary: Book, safe: Book, job: Job) -> Bool {
  named = job.layout.value.sections
  (every at in 0..ordinary.sections.size {
    if not is_enough_by_both(ordinary, safe, at, 0, job.quantity) {
      at < named.size and any top_up in top_ups { top_up.section == named[at].name }
    }
  })
    and every top_up in top_ups {
      any at, section in named {
        top_up.section == section.name
          and is_top_up(top_up.sheets, ordinary, safe, at, job.quantity)
      }
    }
}

pub data JobView is Json {
  outlook: Flat<Outlook>,
  sections: List<SectionView>,
  binding: List<StepView>,
}

pub JobView is row_ids.Searchable { skip sections }

// `sheets` is the paper that it has been issued and hasn't returned.
data SectionView { name: Text, per_book: Int, sheets: Int, ready: Int, steps: List<StepView> }

// Steps are numbered from 1 through the whole job, and operators report by those numbers.
data StepView {
  step: Int,
  machine_id: Int,
  paper_id: Int,
  cut_into: Int,
  waiting: Int,
  good: Int,
  spoiled: Int,
}

pub fn in_full(job: Job, progress: Progress, learned: Losses) -> JobView {
  claim last outlook returned shown and shown == result.outlook.value

  sections = job.layout.value.sections
  JobView {
    outlook: Flat(outlook(job, progress, learned)),
    sections: List.filled_by(sections.size, at => SectionView {
      name: sections[at].name,
      per_book: sections[at].per_book,
      sheets: progress.floor.sections[at].track.supplied,
      ready: progress.floor.ready(at),
      steps: steps_of(progress, at),
    }),
    binding: steps_of(progress, none),
  }
}

fn steps_of(progress: Progress, section: Size?) -> List<StepView> {
  var steps = List<StepView>()
  for at, stop in progress.stops {
    if stop.place.section != section { continue }
    station = progress.floor.station(stop.place)
    steps.push(StepView {
      step: at + 1,
      machine_id: stop.pairing.machine_id,
      paper_id: stop.pairing.paper_id,
      cut_into: station.cut_into,
      waiting: progress.floor.waiting(stop.place),
      good: station.good,
      spoiled: station.spoiled,
    })
  }

  steps
}
