// Answers how much paper an order needs.
import format { Flat }
import json { Json }
import server/db { Tx }
import server/http { SignedIn }
import server/verbs { Verbs }
import ./access { Caller }
import ./layout { Layout, Pairing, Quantity, Section, Step }
import ./line { Plan }
import ./losses { LossView, Losses }
import ./margin { Safety }
import ./planning { OrderPlan, plan_order }
import ./queries

pub fn add_routes(edit router: http.Router<Caller>) { router.query("POST /estimates", estimate) }

data Order is Json { quantity: Quantity, safety: Safety = 0, layout: Flat<Layout> }

data Estimate is Json {
  papers: List<PaperEstimate>,
  sections: List<SectionEstimate>,
  binding: List<StepEstimate>,
}

// `spare` is how many of the sheets are beyond what safety 0 would give.
data PaperEstimate { paper_id: Int, sheets: Int, spare: Int }

data SectionEstimate {
  name: Text,
  paper_id: Int,
  sheets: Int,
  spare: Int,
  steps: List<StepEstimate>,
}

data StepEstimate { machine_id: Int, good: Int, spoiled: Int, loss: Flat<LossView> }

fn estimate(_: SignedIn<Caller>, edit tx: Tx, request: http.Request, order: Order) -> Estimate {
  // The reply shows the plans for this very order, with the losses that were just read.
  claim before plan_order(planned, quantity, _, used) {
    planned == order.layout.value
      and quantity == order.quantity
      and last losses.load returned loaded
      and identical(loaded, used)
  }

  claim before show_plan(shown, plan, ordinary, safety, _) {
    shown == order.layout.value
      and safety == order.safety
      and (any plan_order(safety: used) returned planned { used == safety and planned == plan })
      and (any plan_order(safety: used) returned planned { used == 0 and planned == ordinary })
  }

  claim if succeeds { last show_plan returned shown and shown == result }

  claim if succeeds and order.safety > 0 and order.quantity <= 250 {
    every section in result.sections { section.spare >= 10 }
  }

  queries.refuse_unknown(request)
  layout = order.layout.value
  learned = losses.load(edit tx, layout.pairings())
  plan = plan_order(layout, order.quantity, order.safety, learned)
  ordinary = plan_order(layout, order.quantity, 0, learned)
  show_plan(layout, plan, ordinary, order.safety, learned)
}

fn show_plan(
  layout: Layout,
  plan: OrderPlan,
  ordinary: OrderPlan,
  safety: Safety,
  learned: Losses,
) -> Estimate {
  claim shows_passes(result.binding, layout.binding_steps(), plan.fewest.binding)
  claim result.sections.size == layout.sections.size and every at, section in layout.sections {
    plan.sheets.get(at) == result.sections[at].sheets
      and plan.fewest.sections.get(at) is some(planned)
      and shows_section(result.sections[at], section, planned)
  }

  claim every at, section in result.sections {
    ordinary.sheets.get(at) is some(usual) and section.spare == section.sheets - usual
  }

  // Each paper's sheets are those of its sections, and no sheet is left out or listed twice.
  claim every paper in result.papers { paper.sheets == sheets_on(paper.paper_id, result.sections) }
  claim every paper in result.papers { paper.spare == spare_on(paper.paper_id, result.sections) }
  claim result.papers.sum(paper => paper.sheets) == result.sections.sum(section => section.sheets)
  claim every at, paper in result.papers {
    every earlier in 0..at { result.papers[earlier].paper_id != paper.paper_id }
  }

  var sections = List<SectionEstimate>(), by_paper = Map<Int, Int>()
  for at, section in layout.sections {
    invariant every paper_id: Int {
      (by_paper.get(paper_id) else 0) == sheets_on(paper_id, sections)
    }

    invariant by_paper.values().sum() == sections.sum(shown => shown.sheets)

    sheets = plan.sheets[at]
    spare = sheets - ordinary.sheets[at]
    steps = show_steps(section.steps, section.paper_id, plan.fewest.sections[at], safety, learned)
    sections.push(SectionEstimate {
      name: section.name,
      paper_id: section.paper_id,
      sheets,
      spare,
      steps,
    })

    by_paper.get_or_insert(section.paper_id, 0) += sheets
  }

  Estimate {
    papers: by_paper.map((paper_id, sheets) => PaperEstimate {
      paper_id,
      sheets,
      spare: sections.sum(shown => if shown.paper_id == paper_id { shown.spare } else { 0 }),
    }),
    sections,
    binding: match layout.binding {
      some(binding) =>
        show_steps(binding.steps, binding.paper_id, plan.fewest.binding, safety, learned)
      none => []
    },
  }
}

fn show_steps(
  steps: [Step],
  paper_id: Int,
  plan: Plan,
  safety: Safety,
  learned: Losses,
) -> List<StepEstimate> {
  List.filled_by(steps.size, at => StepEstimate {
    machine_id: steps[at].machine_id,
    good: plan.passes[at].good,
    spoiled: plan.passes[at].spoiled,
    loss: Flat(learned.view(Pairing { machine_id: steps[at].machine_id, paper_id }, safety)),
  })
}

spec fn shows_section(shown: SectionEstimate, section: Section, plan: Plan) -> Bool {
  shown.name == section.name
    and shown.paper_id == section.paper_id
    and shows_passes(shown.steps, section.steps, plan)
}

spec fn shows_passes(shown: [StepEstimate], steps: [Step], plan: Plan) -> Bool {
  shown.size == steps.size and every at, step in shown {
    plan.passes.get(at) is some(pass)
      and step.machine_id == steps[at].machine_id
      and step.good == pass.good
      and step.spoiled == pass.spoiled
  }
}

spec fn sheets_on(paper_id: Int, sections: [SectionEstimate]) -> Int {
  sections.sum(section => if section.paper_id == paper_id { section.sheets } else { 0 })
}

spec fn spare_on(paper_id: Int, sections: [SectionEstimate]) -> Int {
  sections.filter(section => section.paper_id == paper_id).sum(section => section.spare)
}
