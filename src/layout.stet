// How a job is made: its sections, the machines that each goes through, and its binding.
import json { Json }
import unicode
import ./book { Book }
import ./line { Line, Pieces, Stage }
import ./loss { Loss }
import ./names { Name }

// The most books in an order, sheets for a section, or pieces on a pallet.
pub const max_amount = 100_000_000

pub type Quantity = Int where 1 <= it <= max_amount

pub data Step { machine_id: Int, cut_into: Pieces = 1 }

pub type Steps = List<Step>
  where 1 <= it.size <= 10 and has_few_enough_cuts(it),
    "must be 1 to 10 steps, which together cut a piece into no more than 1000"

fn has_few_enough_cuts(steps: [Step]) -> Bool {
  var pieces: Pieces = 1
  for step in steps { pieces = Pieces.of(pieces * step.cut_into) else return false }
  true
}

pub data Section { name: Name, paper_id: Int, per_book: Pieces = 1, steps: Steps }

pub type Sections = List<Section>
  where 1 <= it.size <= 100 and has_distinct_names(it),
    "must be 1 to 100 sections, each with a name of its own"

fn has_distinct_names(sections: [Section]) -> Bool {
  Set.of(sections.map(section => unicode.name_key(section.name))).size == sections.size
}

// A book may have several papers, so `paper_id` says which one its losses are filed under.
pub data Binding { paper_id: Int, steps: Steps }

pub data Layout { sections: Sections, binding: Binding? = none }
pub Layout is Json { is_saved = true }

// Losses are learned for each of these.
pub data Pairing { machine_id: Int, paper_id: Int }

pub fn Layout.pairings(self) -> Set<Pairing> {
  var pairings = Set<Pairing>()
  for section in @sections {
    pairings.extend(pairings_of(section.steps, section.paper_id))
  }

  if @binding is some(binding) {
    pairings.extend(pairings_of(binding.steps, binding.paper_id))
  }

  pairings
}

fn pairings_of(steps: [Step], paper_id: Int) -> List<Pairing> {
  steps.map(step => Pairing { machine_id: step.machine_id, paper_id })
}

pub fn Layout.step_count(self) -> Int {
  @sections.sum(section => section.steps.size) + (@binding?.steps.size else 0)
}

pub fn Layout.find_section(self, name: Str) -> Size? {
  @sections.find_where(section => section.name == name)
}

pub fn Layout.binds_its_own_paper(self) -> Bool {
  binding = @binding else return true
  @sections.any(section => section.paper_id == binding.paper_id)
}

// Returns the book as it is before any paper is issued.
pub fn Layout.book(self, loss_of: fn(Pairing) -> Loss) -> Book {
  sections = @sections.map(section => book.Section {
    line: empty_line(section.steps, section.paper_id, loss_of),
    per_book: section.per_book,
  })

  binding = @binding else return Book { sections, binding: Line { stages: [] } }
  Book { sections, binding: empty_line(binding.steps, binding.paper_id, loss_of) }
}

fn empty_line(steps: [Step], paper_id: Int, loss_of: fn(Pairing) -> Loss) -> Line {
  stages = steps.map(step => Stage {
    loss: loss_of(Pairing { machine_id: step.machine_id, paper_id }),
    cut_into: step.cut_into,
  })

  Line { stages }
}
