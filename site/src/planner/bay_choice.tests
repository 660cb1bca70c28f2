// Yards whose orders can all be filled, but only by the right choice of bays.
import ../rules/plan { Plan }
import ../rules/samples { order, stock }
import ../rules/stone { Weight }
import ../rules/yard { Bay, Order, Pile, Setup, Stock, Yard, no_stock }
import ../rules/yields { Yield }
import ./cramped_yards { cramped_yard }
import ./search { find_plan, usual_effort }

const all_small = Yield { fines: 0, small: 90, medium: 0, coarse: 0 }

fn jaw_yard(slab: Weight, concrete: Yield) -> Yard {
  Yard {
    piles: [Pile { id: 1, name: "Slab", rubble: :concrete, tons: slab }],
    setups: [Setup { id: 21, name: "Jaw", screens: :a, gap: 50, tons_an_hour: 100, concrete }],
    fitted: 21,
  }
}

fn bay(id: Int, capacity: Weight, opening: Stock = no_stock) -> Bay {
  Bay { id, name: "Bay {id}", capacity, opening }
}

fn in_each_order(take bays: List<Bay>) -> List<Bay> {
  for at in 1..bays.size { bays.swap(at, each(0..at + 1)) }
  bays
}

// Returns the id of the bay that each of an order's loads is from.
fn loaded_from(plan: Plan, at: Size) -> List<Int> {
  plan.steps.filter_map(step => match step {
    :load(load) if load.order == at => some(plan.yard().bays[load.bay].id)
    else => none
  })
}

fn clean_and_mixed() -> Yard {
  Yard {
    ..jaw_yard(200, all_small),
    bays: [
      bay(1, 200, opening: stock(20, :clean, :medium)),
      bay(2, 200, opening: stock(100, :mixed, :medium)),
    ],
    orders: [order(31, 20, :mixed, :medium), order(32, 180, :clean, :small)],
  }
}

test "an order that would take mixed stone is loaded with clean, to empty a bay for a run" {
  yard = Yard { ..clean_and_mixed(), bays: in_each_order(clean_and_mixed().bays) }
  plan = find_plan(yard, usual_effort)
  expect plan.tons_short() == 0 and loaded_from(plan, 0) == [1]
}

test "of two bays of one product, the one that's needed for a run is emptied" {
  var yard = jaw_yard(200, all_small)
  yard.shifts[5].hours = 0
  yard.bays = in_each_order([
    bay(1, 30, opening: stock(20, :clean, :medium)),
    bay(2, 200, opening: stock(50, :clean, :medium)),
  ])

  yard.orders = [
    order(31, 50, :clean, :medium),
    Order { ..order(32, 180, :clean, :small), first_day: :saturday },
  ]
  plan = find_plan(yard, usual_effort)
  expect plan.tons_short() == 0 and loaded_from(plan, 0) == [2]
}

test "it fills orders that are just what a crew loaded, choosing its bays at random" {
  expect find_plan(cramped_yard(each(0..150)), usual_effort).tons_short() == 0
}
