// Carries the yard over from the end of one week to the start of the next.
import ./ledger { Ledger }
import ./yard { Bay, Order, Pile, Shift, Yard }

// Orders that went short stay, for what they lack, and can be collected from Monday. Pins go.
pub fn next_week(end: Ledger) -> Yard {
  var yard = copy end.yard.value
  yard.piles =
    end.piles.filter(pile => pile.tons > 0).map(pile => Pile { ..pile, arrives: :monday })
  for at, edit bay in yard.bays { bay.opening = end.stocks[at] }
  for at, edit order in yard.orders { (order.tons, order.first_day) = (end.owed(at), :monday) }
  yard.orders.retain(order => order.tons > 0)
  for edit shift in yard.shifts { shift.pin = :free }
  yard.fitted = end.setup.map(at => end.yard.setups[at].id)
  yard
}
