// Answers how much paper an order needs.
import error
import format { Flat }
import json { Json }
import server/db { Tx }
import server/http { SignedIn }
import server/verbs { Verbs }
import ./access { Caller }
import ./book { Book, BookPlan, books_from, has_right_passes, is_least }
import ./layout {
  Layout, Pairing, Quantity, Section, Step, allowed_sheets_can_be_counted, is_unstarted, max_amount,
}
import ./line { Plan }
import ./loss { Count }
import ./losses { LossView, Losses }
import ./margin { Safety }
import ./queries

pub fn add_routes(edit router: http.Router<Caller>) { router.query("POST /estimates", estimate) }

// A small order's margin can come to nothing, so at any safety above 0 it gets this many spare.
const least_spare = 10
const largest_small_order = 250

// `sheets` has what each section gets, which may be more than its supply in `fewest`.
pub data OrderPlan { fewest: BookPlan, sheets: List<Count> }

// Plans an order from scratch, or fails with 422 if it can't be made.
pub fn plan_order(
  layout: Layout,
  quantity: Quantity,
  safety: Safety,
  learned: Losses,
) -> OrderPlan {
  spec safe = book_of(layout, safety, learned)
  spec ordinary = book_of(layout, 0, learned)

  // An order is refused for these two reasons, and for no other.
  claim fails
    == (not layout.binds_its_own_paper() or any at in 0..layout.sections.size {
      not is_ample(max_amount, at, quantity, safety, safe, ordinary)
    })

  // Each section gets the fewest sheets that are ample, and its steps don't count the added ones.
  claim if succeeds {
    result.sheets.size == layout.sections.size and every at, given in result.sheets {
      every sheets: Count {
        is_ample(sheets, at, quantity, safety, safe, ordinary) == (sheets >= given)
      }
    }
  }

  claim if succeeds { has_right_passes(result.fewest, safe, quantity) }

  // No section runs out if every machine spoils its safe loss, or gets more than can be issued.
  claim if succeeds {
    every at, section in safe.sections {
      books_from(section, safe.binding, result.sheets[at]) >= quantity
        and result.sheets[at] <= max_amount
    }
  }

  fewest = plan_fewest(layout, quantity, safety, learned)
  if safety == 0 {
    return OrderPlan { sheets: fewest.sections.map(section => section.supply), fewest }
  }

  proof book.more_sheets_never_give_less(max_amount - least_spare, max_amount)

  // A large order keeps the floor of the largest small one, or it could get fewer sheets than that.
  small = plan_fewest(layout, min(quantity, largest_small_order), 0, learned)
  sheets: List<Count> = List.filled_by(layout.sections.size, at => {
    max(fewest.sections[at].supply, small.sections[at].supply + least_spare)
  })

  if sheets.any(count => count > max_amount) { fail too_many_sheets() }
  OrderPlan { fewest, sheets }
}

// That many sheets of the section at `at` fill the order by the safe losses. At a safety above 0,
// ten fewer would fill it by the ordinary ones, or make 250 books of a larger order.
spec fn is_ample(
  sheets: Int,
  at: Int,
  quantity: Int,
  safety: Int,
  safe: Book,
  ordinary: Book,
) -> Bool {
  safe.sections.get(at) is some(safe_section)
    and ordinary.sections.get(at) is some(section)
    and books_from(safe_section, safe.binding, sheets) >= quantity
    and if safety > 0 {
      sheets >= 10 and books_from(section, ordinary.binding, sheets - 10) >= min(quantity, 250)
    }
}

// Plans the fewest sheets that fill an order by the safe losses.
fn plan_fewest(layout: Layout, quantity: Quantity, safety: Safety, learned: Losses) -> BookPlan {
  spec made = book_of(layout, safety, learned)

  // An order is refused for these two reasons, and for no other.
  claim fails
    == (not layout.binds_its_own_paper()
      or any section in made.sections { books_from(section, made.binding, max_amount) < quantity })

  claim if succeeds {
    has_right_passes(result, made, quantity) and every at, section in made.sections {
      is_least(result.sections[at].supply, section, made.binding, quantity)
    }
  }

  if not layout.binds_its_own_paper() {
    fail error.new(
      422,
      "The binding's paper has to be one of the sections'.",
      code: "binding_paper",
    )
  }

  proof allowed_sheets_can_be_counted(
    made,
    layout,
    pairing => learned.safe(pairing, safety),
    quantity,
  )
  plan = book_of(layout, safety, learned).plan(quantity)
  if plan is some(found) and found.sections.all(section => section.supply <= max_amount) {
    return found
  }

  fail too_many_sheets()
}

fn too_many_sheets() -> error.Error {
  error.new(422, "A section would need over {max_amount} sheets.", code: "too_many_sheets")
}

fn book_of(layout: Layout, safety: Safety, learned: Losses) -> Book {
  claim is_unstarted(result, layout, pairing => learned.safe(pairing, safety))

  layout.book(pairing => learned.safe(pairing, safety))
}

// Neither a higher safety nor a larger order gets a section fewer sheets.
pub proof fn asking_more_never_gets_less(
  layout: Layout,
  learned: Losses,
  smaller: Quantity,
  larger: Quantity,
  lower: Safety,
  higher: Safety,
  less: OrderPlan,
  more: OrderPlan,
) {
  require smaller <= larger, lower <= higher
  require plan_order(layout, smaller, lower, learned) returns planned and planned == less
  require plan_order(layout, larger, higher, learned) returns planned and planned == more

  claim every at in 0..layout.sections.size { less.sheets[at] <= more.sheets[at] } by {
    spec better = book_of(layout, lower, learned)
    spec worse = book_of(layout, higher, learned)
    losses.higher_safety_never_lowers_loss(learned, lower, higher)
    book.worse_losses_never_give_more(better, worse, at, more.sheets[at])
  }
}

data Order is Json { quantity: Quantity, safety: Safety = 0, layout: Flat<Layout> }

data Estimate is Json {
  papers: List<PaperEstimate>,
  sections: List<SectionEstimate>,
  binding: List<StepEstimate>,
}

// `spare` is how many of the sheets are beyond what safety 0 would give.
data PaperEstimate { paper_id: Int, sheets: Int, spare: Int }

data SectionEstimate {
  name: Text,
  paper_id: Int,
  sheets: Int,
  spare: Int,
  steps: List<StepEstimate>,
}

data StepEstimate { machine_id: Int, good: Int, spoiled: Int, loss: Flat<LossView> }

fn estimate(_: SignedIn<Caller>, edit tx: Tx, request: http.Request, order: Order) -> Estimate {
  // The reply shows the plans for this very order, with the losses that were just read.
  claim before plan_order(planned, quantity, _, used) {
    planned == order.layout.value
      and quantity == order.quantity
      and last losses.load returned loaded
      and identical(loaded, used)
  }

  claim before show_plan(shown, plan, ordinary, safety, _) {
    shown == order.layout.value
      and safety == order.safety
      and (any plan_order(safety: used) returned planned { used == safety and planned == plan })
      and (any plan_order(safety: used) returned planned { used == 0 and planned == ordinary })
  }

  claim if succeeds { last show_plan returned shown and shown == result }

  claim if succeeds and order.safety > 0 and order.quantity <= 250 {
    every section in result.sections { section.spare >= 10 }
  }

  queries.refuse_unknown(request)
  layout = order.layout.value
  learned = losses.load(edit tx, layout.pairings())
  plan = plan_order(layout, order.quantity, order.safety, learned)
  ordinary = plan_order(layout, order.quantity, 0, learned)
  show_plan(layout, plan, ordinary, order.safety, learned)
}

fn show_plan(
  layout: Layout,
  plan: OrderPlan,
  ordinary: OrderPlan,
  safety: Safety,
  learned: Losses,
) -> Estimate {
  claim shows_passes(result.binding, layout.binding_steps(), plan.fewest.binding)
  claim result.sections.size == layout.sections.size and every at, section in layout.sections {
    plan.sheets.get(at) == result.sections[at].sheets
      and plan.fewest.sections.get(at) is some(planned)
      and shows_section(result.sections[at], section, planned)
  }

  claim every at, section in result.sections {
    ordinary.sheets.get(at) is some(usual) and section.spare == section.sheets - usual
  }

  // Each paper's sheets are those of its sections, and no sheet is left out or listed twice.
  claim every paper in result.papers { paper.sheets == sheets_on(paper.paper_id, result.sections) }
  claim every paper in result.papers { paper.spare == spare_on(paper.paper_id, result.sections) }
  claim result.papers.sum(paper => paper.sheets) == result.sections.sum(section => section.sheets)
  claim every at, paper in result.papers {
    every earlier in 0..at { result.papers[earlier].paper_id != paper.paper_id }
  }

  var sections = List<SectionEstimate>(), by_paper = Map<Int, Int>()
  for at, section in layout.sections {
    invariant every paper_id: Int {
      (by_paper.get(paper_id) else 0) == sheets_on(paper_id, sections)
    }

    invariant by_paper.values().sum() == sections.sum(shown => shown.sheets)

    sheets = plan.sheets[at]
    spare = sheets - ordinary.sheets[at]
    steps = show_steps(section.steps, section.paper_id, plan.fewest.sections[at], safety, learned)
    sections.push(SectionEstimate {
      name: section.name,
      paper_id: section.paper_id,
      sheets,
      spare,
      steps,
    })

    by_paper.get_or_insert(section.paper_id, 0) += sheets
  }

  Estimate {
    papers: by_paper.map((paper_id, sheets) => PaperEstimate {
      paper_id,
      sheets,
      spare: sections.sum(shown => if shown.paper_id == paper_id { shown.spare } else { 0 }),
    }),
    sections,
    binding: match layout.binding {
      some(binding) =>
        show_steps(binding.steps, binding.paper_id, plan.fewest.binding, safety, learned)
      none => []
    },
  }
}

fn show_steps(
  steps: [Step],
  paper_id: Int,
  plan: Plan,
  safety: Safety,
  learned: Losses,
) -> List<StepEstimate> {
  List.filled_by(steps.size, at => StepEstimate {
    machine_id: steps[at].machine_id,
    good: plan.passes[at].good,
    spoiled: plan.passes[at].spoiled,
    loss: Flat(learned.view(Pairing { machine_id: steps[at].machine_id, paper_id }, safety)),
  })
}

spec fn shows_section(shown: SectionEstimate, section: Section, plan: Plan) -> Bool {
  shown.name == section.name
    and shown.paper_id == section.paper_id
    and shows_passes(shown.steps, section.steps, plan)
}

spec fn shows_passes(shown: [StepEstimate], steps: [Step], plan: Plan) -> Bool {
  shown.size == steps.size and every at, step in shown {
    plan.passes.get(at) is some(pass)
      and step.machine_id == steps[at].machine_id
      and step.good == pass.good
      and step.spoiled == pass.spoiled
  }
}

spec fn sheets_on(paper_id: Int, sections: [SectionEstimate]) -> Int {
  sections.sum(section => if section.paper_id == paper_id { section.sheets } else { 0 })
}

spec fn spare_on(paper_id: Int, sections: [SectionEstimate]) -> Int {
  sections.filter(section => section.paper_id == paper_id).sum(section => section.spare)
}
