// Shows that a plan for the rush orders alone does as much for them in the whole yard. None of this
// is run.
part of rush

spec fn rush_ordered(orders: [Order]) -> Int {
  orders.sum(order => if order.is_rush { order.tons.units } else { 0 })
}

spec fn stand_for(orders: [Order], places: [Size], all: [Order]) -> Bool {
  places.size == orders.size and every at, place in places {
    place < all.size and all[place].is_rush == orders[at].is_rush
  }
}

pub spec fn has_its_rush_orders(alone: Yard, places: [Size], yard: Yard) -> Bool {
  stand_for(alone.orders, places, yard.orders)
    and rush_ordered(alone.orders) == rush_ordered(yard.orders)
    and alone == Yard { ..yard, orders: alone.orders, worked: alone.worked }
}

spec fn are_renumbered(steps: [Step], renumbered: [Step], places: [Size]) -> Bool {
  steps.size == renumbered.size and every at, step in steps {
    match step {
      :load(load) => load.order < places.size
        and renumbered[at] == :load(Load { ..load, order: places[load.order] })
      else => renumbered[at] == step
    }
  }
}

proof fn renumbering_keeps_the_figures(
  alone: Yard,
  steps: [Step],
  places: [Size],
  yard: Yard,
  renumbered: [Step],
) {
  require has_its_rush_orders(alone, places, yard) and are_renumbered(steps, renumbered, places)
  claim tally.rush_short(yard, renumbered) == tally.rush_short(alone, steps)
  claim tally.screens_after(yard, renumbered) == tally.screens_after(alone, steps)
  claim tally.screen_changes(yard, renumbered) == tally.screen_changes(alone, steps)

  if steps.is_empty() {
    no_steps_load_nothing(alone, steps)

    // The two yards start with the same rush tons to fill.
    no_steps_load_nothing(yard, renumbered)
    return
  }

  last = steps.size - 1
  renumbering_keeps_the_figures(alone, steps[..last], places, yard, renumbered[..last])

  // The last step fills as many of them in each yard.
  last_step_counts(alone, steps)
  last_step_counts(yard, renumbered)
}

proof fn no_steps_load_nothing(yard: Yard, steps: [Step]) {
  require steps.is_empty()
  claim tally.rush_short(yard, steps) == rush_ordered(yard.orders)
}

proof fn last_step_counts(yard: Yard, steps: [Step]) {
  require not steps.is_empty()
  claim tally.rush_short(yard, steps)
    == tally.rush_short(yard, steps[..steps.size - 1]) - rush_loaded(yard, steps[steps.size - 1])

  earlier = steps[..steps.size - 1]
  last = steps[steps.size - 1]
  prove every at in 0..yard.orders.size {
    tally.lacking(at, yard, steps)
      == tally.lacking(at, yard, earlier)
        - if last is :load(load) and load.order == at { load.tons.units } else { 0 }
  }

  :load(load) = last else return
  if load.order >= yard.orders.size { return }
  sum_differs_at(
    range_list(0, yard.orders.size),
    load.order,
    at => if yard.orders[at].is_rush { tally.lacking(at, yard, steps) } else { 0 },
    at => if yard.orders[at].is_rush { tally.lacking(at, yard, earlier) } else { 0 },
  )
}

spec fn rush_loaded(yard: Yard, step: Step) -> Int {
  :load(load) = step else return 0
  if yard.orders.get(load.order) is some(order) and order.is_rush { load.tons.units } else { 0 }
}
