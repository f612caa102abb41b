// Several sections, each made on a line of its own, that are gathered into sets and then bound.
import ./line { Line, Pieces, Plan, adds_up, most_fed, output_of, spoils_no_more }
import ./loss { Count }

// Each set takes `per_book` of the pieces that come off the section's line.
pub data Section { line: Line, per_book: Pieces }

pub data Book { sections: List<Section>, binding: Line } where not sections.is_empty()

// `binding.supply` is in sets, and each section's is in sheets.
pub data BookPlan { sections: List<Plan>, binding: Plan }

// How many books a section is enough for, if it's given `sheets` more.
pub spec fn books_from(section: Section, binding: Line, sheets: Int) -> Int {
  output_of(binding, output_of(section.line, sheets) / section.per_book)
}

// Returns how many books this section is enough for, with no more paper.
pub fn Section.enough_for(self, binding: Line) -> Count {
  claim result == books_from(self, binding, 0)

  binding.output(@line.output(0) / @per_book)
}

// Returns how many books there will be, with no more paper.
pub fn Book.expected(self) -> Count {
  // The scarcest section limits the number of books, and nothing else does.
  claim every section in @sections { result <= books_from(section, @binding, 0) }
  claim any section in @sections { result == books_from(section, @binding, 0) }

  @sections.map(section => section.enough_for(@binding)).min() else panic("a book has a section")
}

// Works out the sheets that this section needs for its share of `sets`.
fn Section.plan(self, sets: Count) -> Plan? {
  claim if result is some(plan) { is_least_for_sets(plan.supply, self, sets) }
  claim if result is some(plan) { makes(plan, @line, sets * @per_book) }
  claim if result is none {
    every sheets: Count {
      if output_of(@line, sheets) >= sets * @per_book { overflows(@line, sheets) }
    }
  }

  pieces = try sets.checked_mul(@per_book)
  @line.plan(pieces) catch _ { return none }
}

// Works out the sheets that each section of a new order needs, or returns none if they're too many
// to count. A running job's reprints come from `shortages`.
pub fn Book.plan(self, quantity: Count) -> BookPlan? {
  // That many sheets fill the order, as do any more, and no fewer would.
  claim if result is some(plan) {
    plan.sections.size == @sections.size and every at, section in @sections {
      is_least(plan.sections[at].supply, section, @binding, quantity)
    }
  }

  claim if result is some(plan) { has_right_passes(plan, self, quantity) }
  claim if result is none {
    any section in @sections { is_uncountable(section, @binding, quantity) }
  }

  binding = @binding.plan(quantity) catch _ { return none }
  var sections = List<Plan>()
  for at, section in @sections {
    // Each section that's done has the fewest sheets that fill the order.
    invariant every done in 0..at {
      is_least(sections[done].supply, @sections[done], @binding, quantity)
    }

    plan = try section.plan(binding.supply)
    proof least_sets_need_least_sheets(section, @binding, quantity, binding.supply, plan.supply)
    sections.push(plan)
  }

  BookPlan { sections, binding }
}

// Works out the sheets that this one section needs besides what it has.
fn Section.reprint(self, binding: Line, quantity: Count) -> Count? {
  claim match result {
    some(sheets) => is_least(sheets, self, binding, quantity)
    none => is_uncountable(self, binding, quantity)
  }

  sets = (binding.plan(quantity) catch _ { return none }).supply
  sheets = (try @plan(sets)).supply
  proof least_sets_need_least_sheets(self, binding, quantity, sets, sheets)
  sheets
}

// `section` is a position in the book. `sheets` is none if the reprint is too large to count.
pub data Shortage { section: Size, enough_for: Count, sheets: Count? }

pub fn Book.shortages(self, quantity: Count) -> List<Shortage> {
  // Each section that falls short is named, and no other is.
  claim every at, section in @sections {
    result.any(shortage => shortage.section == at) == (books_from(section, @binding, 0) < quantity)
  }

  claim every shortage in result {
    shortage.section < @sections.size
      and if shortage.sheets is some(sheets) {
        is_least(sheets, @sections[shortage.section], @binding, quantity)
      }
  }

  // Only a section's own reprint can be too large, so one section never hides another's sheets.
  claim every shortage in result {
    if shortage.sheets is none {
      is_uncountable(@sections[shortage.section], @binding, quantity)
    }
  }

  claim every shortage in result {
    shortage.enough_for == books_from(@sections[shortage.section], @binding, 0)
  }

  // Nobody is told to reprint a section twice, or to reprint nothing.
  claim every at in 1..result.size { result[at - 1].section < result[at].section }
  claim every shortage in result { shortage.enough_for < quantity and shortage.sheets != 0 }

  var shortages = List<Shortage>()
  for at, section in @sections {
    enough_for = section.enough_for(@binding)
    if enough_for >= quantity { continue }
    sheets = section.reprint(@binding, quantity)
    shortages.push(Shortage { section: at, enough_for, sheets })
  }

  shortages
}

// Its fields are as in a Shortage.
pub data TopUp { section: Size, sheets: Count? }

// `safe` is this book as it's forecast with the safe losses. That can need fewer sheets, since an
// open run is only rounded up once by a loss that it has matched exactly.
pub fn Book.top_ups(self, safe: Book, quantity: Count) -> List<TopUp> {
  require safe.sections.size == @sections.size

  // Each section that falls short by either forecast is named, and no other is.
  claim every at in 0..@sections.size {
    result.any(top_up => top_up.section == at) == not is_enough_by_both(self, safe, at, 0, quantity)
  }

  claim every top_up in result {
    is_top_up(top_up.sheets, self, safe, top_up.section, quantity)
  }

  claim every at in 1..result.size { result[at - 1].section < result[at].section }

  var top_ups = List<TopUp>()
  for at, section in @sections {
    enough_for = min(section.enough_for(@binding), safe.sections[at].enough_for(safe.binding))
    if enough_for >= quantity { continue }
    top_ups.push(TopUp { section: at, sheets: @larger_reprint(safe, at, quantity) })
  }

  top_ups
}

fn Book.larger_reprint(self, other: Book, at: Size, quantity: Count) -> Count? {
  max(
    try @sections[at].reprint(@binding, quantity),
    try other.sections[at].reprint(other.binding, quantity),
  )
}

// Whether the section at `at` fills the order by both forecasts, if it's given `sheets` more.
pub spec fn is_enough_by_both(
  ordinary: Book,
  safe: Book,
  at: Int,
  sheets: Int,
  quantity: Int,
) -> Bool {
  ordinary.sections.get(at) is some(section)
    and safe.sections.get(at) is some(safe_section)
    and books_from(section, ordinary.binding, sheets) >= quantity
    and books_from(safe_section, safe.binding, sheets) >= quantity
}

// The section needs paper, and `needed` is the fewest sheets that make it enough by both forecasts.
pub spec fn is_top_up(needed: Int?, ordinary: Book, safe: Book, at: Int, quantity: Int) -> Bool {
  ordinary.sections.get(at) is some(section)
    and safe.sections.get(at) is some(safe_section)
    and not is_enough_by_both(ordinary, safe, at, 0, quantity)
    and match needed {
      some(least) => every sheets: Count {
        is_enough_by_both(ordinary, safe, at, sheets, quantity) == (sheets >= least)
      }
      none => is_uncountable(section, ordinary.binding, quantity)
        or is_uncountable(safe_section, safe.binding, quantity)
    }
}

// The binding's passes make the books, and each section's make its share of the binding's sets.
pub spec fn has_right_passes(plan: BookPlan, book: Book, quantity: Int) -> Bool {
  makes(plan.binding, book.binding, quantity)
    and plan.sections.size == book.sections.size
    and every at, section in book.sections {
      makes(plan.sections[at], section.line, plan.binding.supply * section.per_book)
    }
}

spec fn makes(plan: Plan, line: Line, wanted: Int) -> Bool {
  adds_up(plan, line.stages, max(wanted - line.ready, 0))
}

// Any number of sheets that fills the order comes to more pieces than an Int can count.
pub spec fn is_uncountable(section: Section, binding: Line, quantity: Int) -> Bool {
  every sheets: Count {
    if books_from(section, binding, sheets) >= quantity {
      overflows(section.line, sheets)
        or overflows(binding, output_of(section.line, sheets) / section.per_book)
    }
  }
}

spec fn overflows(line: Line, supply: Int) -> Bool {
  max(most_fed(line.stages, supply), output_of(line, supply)) > Int.max_value()
}

pub spec fn is_least(needed: Int, section: Section, binding: Line, quantity: Int) -> Bool {
  every sheets: Count {
    (books_from(section, binding, sheets) >= quantity) == (sheets >= needed)
  }
}

spec fn is_least_for_sets(needed: Int, section: Section, sets: Int) -> Bool {
  every sheets: Count {
    (output_of(section.line, sheets) >= sets * section.per_book) == (sheets >= needed)
  }
}

proof fn least_sets_need_least_sheets(
  section: Section,
  binding: Line,
  quantity: Int,
  sets: Count,
  needed: Count,
) {
  require every supply: Count { (output_of(binding, supply) >= quantity) == (supply >= sets) }
  require is_least_for_sets(needed, section, sets)

  claim is_least(needed, section, binding, quantity)

  prove every sheets: Count {
    (books_from(section, binding, sheets) >= quantity) == (sheets >= needed)
  } by {
    spec gathered = output_of(section.line, sheets) / section.per_book
    if gathered >= sets { line.more_never_gives_less(binding, sets, gathered) }
  }
}

pub proof fn more_sheets_never_give_less(fewer: Count, more: Count) {
  require fewer <= more

  claim every section: Section, binding: Line {
    books_from(section, binding, fewer) <= books_from(section, binding, more)
  } by {
    spec fewer_sets = output_of(section.line, fewer) / section.per_book
    spec more_sets = output_of(section.line, more) / section.per_book
    line.more_never_gives_less(section.line, fewer, more)
    line.more_never_gives_less(binding, fewer_sets, more_sets)
  }
}

pub proof fn worse_losses_never_give_more(better: Book, worse: Book, at: Size, sheets: Count) {
  require at < better.sections.size, at < worse.sections.size
  require better.sections[at].per_book == worse.sections[at].per_book
  require spoils_no_more(better.sections[at].line.stages, worse.sections[at].line.stages)
  require spoils_no_more(better.binding.stages, worse.binding.stages)
  require worse.sections[at].line.ready == 0, worse.binding.ready == 0

  claim books_from(worse.sections[at], worse.binding, sheets)
    <= books_from(better.sections[at], better.binding, sheets)

  spec fewer_sets = output_of(worse.sections[at].line, sheets) / worse.sections[at].per_book
  spec more_sets = output_of(better.sections[at].line, sheets) / better.sections[at].per_book
  line.worse_losses_never_give_more(
    better.sections[at].line.stages,
    worse.sections[at].line.stages,
    sheets,
  )
  line.worse_losses_never_give_more(better.binding.stages, worse.binding.stages, fewer_sets)
  line.more_never_gives_less(better.binding, fewer_sets, more_sets)
}
