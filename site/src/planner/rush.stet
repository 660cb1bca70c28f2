// Sees that ordinary orders cost the rush orders nothing.
import ../amend { amend }
import ../rules/plan { Plan }
import ../rules/steps { Step }
import ../rules/stone { Weight }
import ../rules/tally
import ../rules/yard { Order, Yard }
import ./score { rank }
import ./search { usual_effort }

// Whether the rush orders get at least what the page's first plan would give them as the only
// orders. The limit on screen changes outranks them, so that plan has to be within it.
pub spec fn costs_rush_nothing(yard: Yard, steps: [Step]) -> Bool {
  if yard.orders.all(order => order.is_rush) { return true }
  alone = rush_only(yard).yard
  (over_limit, rush_short, _, _) = rank(alone, search.find_plan(alone, usual_effort).steps)
  over_limit > 0 or tally.rush_short(yard, steps) <= rush_short
}

// `places` has the position that each of its orders had in the whole yard.
data RushOnly { yard: Yard, places: List<Size> }

// An ordinary order that was loaded on a worked day can't go, so it's cut to what it has had.
fn rush_only(yard: Yard) -> RushOnly {
  worked = Plan.so_far(Frozen.of(yard)) else panic("a yard's worked days keep the rules")
  var orders = List<Order>(), places = List<Size>()
  for at, order in yard.orders {
    had = worked.ledger.deliveries[at].tons()
    if not order.is_rush and had == 0 { continue }
    orders.push(if order.is_rush { order } else { Order { ..order, tons: Weight(had) } })
    places.push(at)
  }

  alone = amend(yard, Yard { ..yard, orders }) catch _ { panic("every worked load has its order") }
  RushOnly { yard: alone, places }
}
