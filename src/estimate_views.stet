// What callers are shown of an order's plan.
import format { Flat }
import json { Json }
import ./layout { Layout, Pairing, Section, Step }
import ./line { Plan }
import ./losses { LossView, Losses }
import ./margin { Safety }
import ./planning { OrderPlan }

pub data Estimate is Json {
  papers: List<PaperEstimate>,
  sections: List<SectionEstimate>,
  binding: List<StepEstimate>,
}

// `spare` is how many of the sheets are beyond what safety 0 would give.
data PaperEstimate { paper_id: Int, sheets: Int, spare: Int }

pub data SectionEstimate {
  name: Text,
  paper_id: Int,
  sheets: Int,
  spare: Int,
  steps: List<StepEstimate>,
}

data StepEstimate { machine_id: Int, good: Int, spoiled: Int, loss: Flat<LossView> }

// `ordinary` is the same order's plan at safety 0.
pub fn show_plan(
  layout: Layout,
  plan: OrderPlan,
  ordinary: OrderPlan,
  safety: Safety,
  learned: Losses,
) -> Estimate {
  claim shows_passes(result.binding, layout.binding_steps(), plan.fewest.binding)
  claim result.sections.size == layout.sections.size and every at, section in layout.sections {
    plan.sheets.get(at) == result.sections[at].sheets
      and plan.fewest.sections.get(at) is some(planned)
      and shows_section(result.sections[at], section, planned)
  }

  claim every at, section in result.sections {
    ordinary.sheets.get(at) is some(usual) and section.spare == section.sheets - usual
  }

  claim are_totals_of(result.papers, result.sections)

  sections = List.filled_by(layout.sections.size, at => {
    section = layout.sections[at]
    SectionEstimate {
      name: section.name,
      paper_id: section.paper_id,
      sheets: plan.sheets[at],
      spare: plan.sheets[at] - ordinary.sheets[at],
      steps: show_steps(section.steps, section.paper_id, plan.fewest.sections[at], safety, learned),
    }
  })

  Estimate {
    papers: total_by_paper(sections),
    sections,
    binding: match layout.binding {
      some(binding) =>
        show_steps(binding.steps, binding.paper_id, plan.fewest.binding, safety, learned)
      none => []
    },
  }
}

// Lists the papers in the order that the sections first use them.
fn total_by_paper(sections: [SectionEstimate]) -> List<PaperEstimate> {
  claim are_totals_of(result, sections)

  var totals = Map<Int, PaperEstimate>()
  for at, section in sections {
    invariant every paper_id: Int {
      match totals.get(paper_id) {
        some(total) => total.paper_id == paper_id
          and total.sheets == sheets_on(paper_id, sections[..at])
          and total.spare == spare_on(paper_id, sections[..at])
        none => sheets_on(paper_id, sections[..at]) == 0 and spare_on(paper_id, sections[..at]) == 0
      }
    }

    invariant totals.values().sum(total => total.sheets) == sections[..at].sum(done => done.sheets)

    paper_id = section.paper_id
    edit total = totals.get_or_insert(paper_id, PaperEstimate { paper_id, sheets: 0, spare: 0 })
    total.sheets += section.sheets
    total.spare += section.spare
  }

  totals.values()
}

fn show_steps(
  steps: [Step],
  paper_id: Int,
  plan: Plan,
  safety: Safety,
  learned: Losses,
) -> List<StepEstimate> {
  List.filled_by(steps.size, at => StepEstimate {
    machine_id: steps[at].machine_id,
    good: plan.passes[at].good,
    spoiled: plan.passes[at].spoiled,
    loss: Flat(learned.view(Pairing { machine_id: steps[at].machine_id, paper_id }, safety)),
  })
}

spec fn shows_section(shown: SectionEstimate, section: Section, plan: Plan) -> Bool {
  shown.name == section.name
    and shown.paper_id == section.paper_id
    and shows_passes(shown.steps, section.steps, plan)
}

spec fn shows_passes(shown: [StepEstimate], steps: [Step], plan: Plan) -> Bool {
  shown.size == steps.size and every at, step in shown {
    plan.passes.get(at) is some(pass)
      and step.machine_id == steps[at].machine_id
      and step.good == pass.good
      and step.spoiled == pass.spoiled
  }
}

// Each paper's sheets are those of its sections, and no sheet is left out or listed twice.
spec fn are_totals_of(papers: [PaperEstimate], sections: [SectionEstimate]) -> Bool {
  (every paper in papers { paper.sheets == sheets_on(paper.paper_id, sections) })
    and (every paper in papers { paper.spare == spare_on(paper.paper_id, sections) })
    and papers.sum(paper => paper.sheets) == sections.sum(section => section.sheets)
    and every at, paper in papers {
      every earlier in 0..at { papers[earlier].paper_id != paper.paper_id }
    }
}

spec fn sheets_on(paper_id: Int, sections: [SectionEstimate]) -> Int {
  sections.sum(section => if section.paper_id == paper_id { section.sheets } else { 0 })
}

spec fn spare_on(paper_id: Int, sections: [SectionEstimate]) -> Int {
  sections.filter(section => section.paper_id == paper_id).sum(section => section.spare)
}
