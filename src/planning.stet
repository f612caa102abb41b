// How many sheets each section of a new order gets, whether for an estimate or to start a job.
import error
import ./book { Book, BookPlan, books_from, has_right_passes, is_least }
import ./layout { Layout, Quantity, allowed_sheets_can_be_counted, is_unstarted, max_amount }
import ./loss { Count }
import ./losses { Losses }
import ./margin { Safety }

// A small order's margin can come to nothing, so at any safety above 0 it gets this many spare.
const least_spare = 10
const largest_small_order = 250

// `sheets` has what each section gets, which may be more than its supply in `fewest`.
pub data OrderPlan { fewest: BookPlan, sheets: List<Count> }

// Plans an order from scratch, or fails with 422 if it can't be made.
pub fn plan_order(
  layout: Layout,
  quantity: Quantity,
  safety: Safety,
  learned: Losses,
) -> OrderPlan {
  spec safe = book_of(layout, safety, learned)
  spec ordinary = book_of(layout, 0, learned)

  // An order is refused for these two reasons, and for no other.
  claim fails
    == (not layout.binds_its_own_paper() or any at in 0..layout.sections.size {
      not is_ample(max_amount, at, quantity, safety, safe, ordinary)
    })

  // Each section gets the fewest sheets that are ample, and its steps don't count the added ones.
  claim if succeeds {
    result.sheets.size == layout.sections.size and every at, given in result.sheets {
      every sheets: Count {
        is_ample(sheets, at, quantity, safety, safe, ordinary) == (sheets >= given)
      }
    }
  }

  claim if succeeds { has_right_passes(result.fewest, safe, quantity) }

  // No section runs out if every machine spoils its safe loss, or gets more than can be issued.
  claim if succeeds {
    every at, section in safe.sections {
      books_from(section, safe.binding, result.sheets[at]) >= quantity
        and result.sheets[at] <= max_amount
    }
  }

  fewest = plan_fewest(layout, quantity, safety, learned)
  if safety == 0 {
    return OrderPlan { sheets: fewest.sections.map(section => section.supply), fewest }
  }

  proof book.more_sheets_never_give_less(max_amount - least_spare, max_amount)

  // A large order keeps the floor of the largest small one, or it could get fewer sheets than that.
  small = plan_fewest(layout, min(quantity, largest_small_order), 0, learned)
  sheets: List<Count> = List.filled_by(layout.sections.size, at => {
    max(fewest.sections[at].supply, small.sections[at].supply + least_spare)
  })

  if sheets.any(count => count > max_amount) { fail too_many_sheets() }
  OrderPlan { fewest, sheets }
}

// That many sheets of the section at `at` fill the order by the safe losses. At a safety above 0,
// ten fewer would fill it by the ordinary ones, or make 250 books of a larger order.
spec fn is_ample(
  sheets: Int,
  at: Int,
  quantity: Int,
  safety: Int,
  safe: Book,
  ordinary: Book,
) -> Bool {
  safe.sections.get(at) is some(safe_section)
    and ordinary.sections.get(at) is some(section)
    and books_from(safe_section, safe.binding, sheets) >= quantity
    and if safety > 0 {
      sheets >= 10 and books_from(section, ordinary.binding, sheets - 10) >= min(quantity, 250)
    }
}

// Plans the fewest sheets that fill an order by the safe losses.
fn plan_fewest(layout: Layout, quantity: Quantity, safety: Safety, learned: Losses) -> BookPlan {
  spec made = book_of(layout, safety, learned)

  // An order is refused for these two reasons, and for no other.
  claim fails
    == (not layout.binds_its_own_paper()
      or any section in made.sections { books_from(section, made.binding, max_amount) < quantity })

  claim if succeeds {
    has_right_passes(result, made, quantity) and every at, section in made.sections {
      is_least(result.sections[at].supply, section, made.binding, quantity)
    }
  }

  if not layout.binds_its_own_paper() {
    fail error.new(
      422,
      "The binding's paper has to be one of the sections'.",
      code: "binding_paper",
    )
  }

  proof allowed_sheets_can_be_counted(
    made,
    layout,
    pairing => learned.safe(pairing, safety),
    quantity,
  )
  plan = book_of(layout, safety, learned).plan(quantity)
  if plan is some(found) and found.sections.all(section => section.supply <= max_amount) {
    return found
  }

  fail too_many_sheets()
}

fn too_many_sheets() -> error.Error {
  error.new(422, "A section would need over {max_amount} sheets.", code: "too_many_sheets")
}

fn book_of(layout: Layout, safety: Safety, learned: Losses) -> Book {
  claim is_unstarted(result, layout, pairing => learned.safe(pairing, safety))

  layout.book(pairing => learned.safe(pairing, safety))
}

// Neither a higher safety nor a larger order gets a section fewer sheets.
pub proof fn asking_more_never_gets_less(
  layout: Layout,
  learned: Losses,
  smaller: Quantity,
  larger: Quantity,
  lower: Safety,
  higher: Safety,
  less: OrderPlan,
  more: OrderPlan,
) {
  require smaller <= larger, lower <= higher
  require plan_order(layout, smaller, lower, learned) returns planned and planned == less
  require plan_order(layout, larger, higher, learned) returns planned and planned == more

  claim every at in 0..layout.sections.size { less.sheets[at] <= more.sheets[at] } by {
    spec better = book_of(layout, lower, learned)
    spec worse = book_of(layout, higher, learned)
    losses.higher_safety_never_lowers_loss(learned, lower, higher)
    book.worse_losses_never_give_more(better, worse, at, more.sheets[at])
  }
}
