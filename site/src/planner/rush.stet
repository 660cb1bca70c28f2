// Sees that ordinary orders cost the rush orders nothing. Large orders can draw a search away from
// a small rush order, so if the rush orders go short, they're also planned by themselves.
import ../amend { amend }
import ../document { Week }
import ../rules/plan { Plan }
import ../rules/steps { Load, Step }
import ../rules/stone { Weight }
import ../rules/tally
import ../rules/yard { Order, Yard }
import ./score { Score, rank }
import ./search { Effort, usual_effort }

part rush_proofs

// Returns the plan, unless the rush orders do better alone. Then the others are fitted round them.
pub fn put_rush_first(plan: Plan, effort: Effort) -> Plan {
  proved require plan.is_whole()
  claim result.yard() == plan.yard() and result.is_whole()
  claim rank(plan.yard(), result.steps) <= rank(plan.yard(), plan.steps)
  claim if plan_rush_only(plan.yard()) returns alone {
    costs_rush_nothing(plan.yard(), result.steps, alone.plan)
  }

  (yard, score) = (plan.yard(), Score.of(plan))
  if score.rush_short == 0 or yard.orders.all(order => order.is_rush) { return plan }
  alone = plan_rush_only(yard).in_whole_yard(yard)
  alone_score = Score.of(alone)
  if alone_score.rush_short >= score.rush_short or alone_score > score { return plan }
  search.find_plan(yard, effort, previous: alone)
}

// Whether the rush orders get at least what they do `alone`. The limit on screen changes outranks
// them, so that plan has to be within it.
pub spec fn costs_rush_nothing(yard: Yard, steps: [Step], alone: Plan) -> Bool {
  (over_limit, rush_short, _, _) = rank(alone.yard(), alone.steps)
  yard.orders.all(order => order.is_rush)
    or over_limit > 0
    or tally.rush_short(yard, steps) <= rush_short
}

// `places` has the position that each of the plan's orders has in the whole yard.
pub data RushOnly { plan: Plan, places: List<Size> }

// Returns the first plan that the page would make if the rush orders were the only ones. An
// ordinary order that was loaded on a worked day can't go, so it's cut to what it has had.
pub fn plan_rush_only(yard: Yard) -> RushOnly {
  claim has_its_rush_orders(result.plan.yard(), result.places, yard)
  claim tally.rush_short(result.plan.yard(), result.plan.steps) >= 0
  claim if yard.worked is none {
    result.plan.yard() == Yard { ..yard, orders: yard.orders.filter(order => order.is_rush) }
  }

  worked = Plan.so_far(Frozen.of(yard)) else panic("a yard's worked days keep the rules")
  var orders = List<Order>(), places = List<Size>()
  for at, order in yard.orders {
    invariant stand_for(orders, places, yard.orders)
    invariant rush_ordered(orders) == rush_ordered(yard.orders[..at])
    invariant if yard.worked is none { orders == yard.orders[..at].filter(order => order.is_rush) }

    had = worked.ledger.deliveries[at].tons()
    if not order.is_rush and had == 0 { continue }
    orders.push(if order.is_rush { order } else { Order { ..order, tons: Weight(had) } })
    places.push(at)
  }

  alone = amend(yard, Yard { ..yard, orders }) catch _ { panic("every worked load has its order") }
  RushOnly { plan: search.find_plan(alone, usual_effort), places }
}

fn RushOnly.in_whole_yard(self, yard: Yard) -> Plan {
  proved require has_its_rush_orders(@plan.yard(), @places, yard)
  claim result.yard() == yard and result.is_whole()
  claim tally.rush_short(yard, result.steps) == tally.rush_short(@plan.yard(), @plan.steps)
  claim tally.screen_changes(yard, result.steps) == tally.screen_changes(@plan.yard(), @plan.steps)

  var steps = List<Step>()
  for step in @plan.steps {
    steps.push(match step {
      :load(load) => :load(Load { ..load, order: @places[load.order] })
      else => step
    })
  }

  proof renumbering_keeps_the_figures(@plan.yard(), @plan.steps, @places, yard, steps)
  Week { yard, steps }.replay() else panic("other orders rule out no step")
}
