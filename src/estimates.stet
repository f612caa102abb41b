// Answers how much paper an order needs.
import format { Flat }
import json { Json }
import server/db { Tx }
import server/http { SignedIn }
import server/verbs { Verbs }
import ./access { Caller }
import ./estimate_views { Estimate, show_plan }
import ./layout { Layout, Quantity }
import ./losses
import ./margin { Safety }
import ./planning { plan_order }
import ./queries

pub fn add_routes(edit router: http.Router<Caller>) { router.query("POST /estimates", estimate) }

data Order is Json { quantity: Quantity, safety: Safety = 0, layout: Flat<Layout> }

fn estimate(_: SignedIn<Caller>, edit tx: Tx, request: http.Request, order: Order) -> Estimate {
  // The reply shows the plans for this very order, with the losses that were just read.
  claim before plan_order(planned, quantity, _, used) {
    planned == order.layout.value
      and quantity == order.quantity
      and last losses.load returned loaded
      and identical(loaded, used)
  }

  claim before show_plan(shown, plan, ordinary, safety, _) {
    shown == order.layout.value
      and safety == order.safety
      and (any plan_order(safety: used) returned planned { used == safety and planned == plan })
      and (any plan_order(safety: used) returned planned { used == 0 and planned == ordinary })
  }

  claim if succeeds { last show_plan returned shown and shown == result }

  claim if succeeds and order.safety > 0 and order.quantity <= 250 {
    every section in result.sections { section.spare >= 10 }
  }

  queries.refuse_unknown(request)
  layout = order.layout.value
  learned = losses.load(edit tx, layout.pairings())
  plan = plan_order(layout, order.quantity, order.safety, learned)
  ordinary = plan_order(layout, order.quantity, 0, learned)
  show_plan(layout, plan, ordinary, order.safety, learned)
}
