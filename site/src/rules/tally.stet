// A week's figures, counted from its yard and its steps alone. A Plan's own figures are proved to
// equal these, so nothing here may use the ledger.
import ./steps { Step }
import ./yard { Screens, Yard }

// Counts the steps that fit other screens than those on the machine, or that fit an empty machine.
pub spec fn screen_changes(yard: Yard, steps: [Step]) -> Int {
  if steps.is_empty() { return 0 }
  earlier = steps[..steps.size - 1]
  is_change = screens_after(yard, steps) != screens_after(yard, earlier)
  screen_changes(yard, earlier) + if is_change { 1 } else { 0 }
}

pub spec fn screens_after(yard: Yard, steps: [Step]) -> Screens? {
  last = steps.last() else return yard.setups.first_where(setup => yard.fitted == setup.id)?.screens
  :fit(at) = last else return screens_after(yard, steps[..steps.size - 1])
  yard.setups.get(at)?.screens
}

// What's loaded for one order, in tenths of a ton.
pub spec fn loaded_for(order: Int, steps: [Step]) -> Int {
  steps.sum(step => if step is :load(load) and load.order == order { load.tons.units } else { 0 })
}

// What the order then lacks.
pub spec fn lacking(order: Int, yard: Yard, steps: [Step]) -> Int {
  wanted = yard.orders.get(order) else return 0
  wanted.tons.units - loaded_for(order, steps)
}

pub spec fn short(yard: Yard, steps: [Step]) -> Int {
  range_list(0, yard.orders.size).sum(at => lacking(at, yard, steps))
}

pub spec fn rush_short(yard: Yard, steps: [Step]) -> Int {
  range_list(0, yard.orders.size)
    .sum(at => if yard.orders[at].is_rush { lacking(at, yard, steps) } else { 0 })
}
