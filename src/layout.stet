// How a job is made: its sections, the machines that each goes through, and its binding.
import json { Json }
import unicode
import ./book { Book, books_from, is_uncountable }
import ./line { Line, Pieces, Stage, output_of, pieces_from }
import ./loss { Loss }
import ./names { Name }

// The most books in an order, sheets for a section, or pieces on a pallet.
pub const max_amount = 100_000_000

pub type Quantity = Int where 1 <= it <= max_amount

pub data Step { machine_id: Int, cut_into: Pieces = 1 }

pub type Steps = List<Step>
  where 1 <= it.size <= 10 and has_few_enough_cuts(it),
    "must be 1 to 10 steps, which together cut a piece into no more than 1000"

fn has_few_enough_cuts(steps: [Step]) -> Bool {
  claim if result { pieces_from(cuts_of(steps)) <= 1000 }

  var pieces: Pieces = 1
  for step in steps { pieces = Pieces.of(pieces * step.cut_into) else return false }
  true
}

spec fn cuts_of(steps: [Step]) -> [Pieces] { steps.map(step => step.cut_into) }

pub data Section { name: Name, paper_id: Int, per_book: Pieces = 1, steps: Steps }

pub type Sections = List<Section>
  where 1 <= it.size <= 100 and has_distinct_names(it),
    "must be 1 to 100 sections, each with a name of its own"

fn has_distinct_names(sections: [Section]) -> Bool {
  Set.of(sections.map(section => unicode.name_key(section.name))).size == sections.size
}

// A book may have several papers, so `paper_id` says which one its losses are filed under.
pub data Binding { paper_id: Int, steps: Steps }

pub data Layout { sections: Sections, binding: Binding? = none }
pub Layout is Json { is_saved = true }

// Losses are learned for each of these.
pub data Pairing { machine_id: Int, paper_id: Int }

pub fn Layout.pairings(self) -> Set<Pairing> {
  var pairings = Set<Pairing>()
  for section in @sections {
    pairings.extend(pairings_of(section.steps, section.paper_id))
  }

  if @binding is some(binding) {
    pairings.extend(pairings_of(binding.steps, binding.paper_id))
  }

  pairings
}

fn pairings_of(steps: [Step], paper_id: Int) -> List<Pairing> {
  steps.map(step => Pairing { machine_id: step.machine_id, paper_id })
}

pub fn Layout.step_count(self) -> Int {
  @sections.sum(section => section.steps.size) + (@binding?.steps.size else 0)
}

pub fn Layout.find_section(self, name: Str) -> Size? {
  @sections.find_where(section => section.name == name)
}

pub fn Layout.binds_its_own_paper(self) -> Bool {
  claim result
    == if @binding is some(bound) {
      any section in @sections { section.paper_id == bound.paper_id }
    }

  binding = @binding else return true
  @sections.any(section => section.paper_id == binding.paper_id)
}

pub spec fn Layout.binding_steps(self) -> [Step] {
  if @binding is some(binding) { binding.steps } else { [] }
}

// The book has the layout's sections and steps, with their whole losses and no pieces.
pub spec fn is_unstarted(made: Book, layout: Layout, loss_of: pure fn(Pairing) -> Loss) -> Bool {
  is_empty_line(made.binding, layout.binding_steps(), layout.binding?.paper_id else 0, loss_of)
    and made.sections.size == layout.sections.size
    and every at, section in layout.sections {
      made.sections[at].per_book == section.per_book
        and is_empty_line(made.sections[at].line, section.steps, section.paper_id, loss_of)
    }
}

spec fn is_empty_line(
  made: Line,
  steps: [Step],
  paper_id: Int,
  loss_of: pure fn(Pairing) -> Loss,
) -> Bool {
  made.ready == 0 and made.stages.size == steps.size and every at, step in steps {
    made.stages[at].loss == loss_of(Pairing { machine_id: step.machine_id, paper_id })
      and made.stages[at].cut_into == step.cut_into
      and made.stages[at].waiting == 0
      and made.stages[at].prepaid == 0
  }
}

// Returns the book as it is before any paper is issued.
pub fn Layout.book(self, loss_of: pure fn(Pairing) -> Loss) -> Book {
  claim is_unstarted(result, self, loss_of)

  sections = @sections.map(section => book.Section {
    line: empty_line(section.steps, section.paper_id, loss_of),
    per_book: section.per_book,
  })

  binding = @binding else return Book { sections, binding: Line { stages: [] } }
  Book { sections, binding: empty_line(binding.steps, binding.paper_id, loss_of) }
}

fn empty_line(steps: [Step], paper_id: Int, loss_of: pure fn(Pairing) -> Loss) -> Line {
  stages = steps.map(step => Stage {
    loss: loss_of(Pairing { machine_id: step.machine_id, paper_id }),
    cut_into: step.cut_into,
  })

  Line { stages }
}

// With the limit on cuts, the sheets that a section may have never come to too many pieces.
pub proof fn allowed_sheets_can_be_counted(
  made: Book,
  layout: Layout,
  loss_of: pure fn(Pairing) -> Loss,
  quantity: Int,
) {
  require is_unstarted(made, layout, loss_of)

  claim every at, section in made.sections {
    if is_uncountable(section, made.binding, quantity) {
      books_from(section, made.binding, max_amount) < quantity
    }
  } by {
    spec sets = output_of(section.line, max_amount) / section.per_book
    line.only_cuts_add_pieces(section.line.stages, cuts_of(layout.sections[at].steps), max_amount)
    line.only_cuts_add_pieces(made.binding.stages, cuts_of(layout.binding_steps()), sets)
  }
}
