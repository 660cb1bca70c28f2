// Carries the yard over from the end of one week to the start of the next.
import ./bays
import ./clearing { clear_bays }
import ./ledger { Ledger }
import ./stone { Weight }
import ./yard { Bay, Order, Pile, Shift, Yard }

// Orders that went short stay, for what they lack, and can be collected from Monday. The days' pins
// go, and no day has been worked. Bays with less than `clear_under` are cleared, if they can be.
pub fn next_week(end: Ledger, clear_under: Weight = 0) -> Yard {
  // Each bay opens with just what it closed with, unless it's cleared, so mixed stone stays mixed.
  spec left = clear_bays(end, clear_under)
  claim result.bays.size == end.stocks.size
  claim every at, bay in result.bays {
    bay == Bay { ..end.yard.bays[at], opening: left.stocks[at] }
  }

  // Each pile that has anything left stays, with its weight and its kind of rubble.
  claim result.piles
    == left.piles.filter(it => it.tons > 0).map(it => Pile { ..it, arrives: :monday })

  // Every ton that the week began with or gained by its counts is carried over, unless it was
  // collected or rejected.
  claim tons_in_yard(result)
      + end.deliveries.sum(it => it.clean.units + it.mixed.units)
      + end.rejects.units
    == tons_in_yard(end.yard.value) + bays.total_in(end.counted)

  // Nothing is carried over as clean that wasn't.
  claim clean_in_yard(result) + end.deliveries.sum(it => it.clean.units)
    <= clean_in_yard(end.yard.value) + bays.clean_in(end.counted)

  // No order that's carried over loses stone that it could have been loaded with.
  claim every at, stock in end.stocks {
    every order in result.orders {
      not order.accepts(stock.product) or result.bays[at].opening == stock
    }
  }

  // Each order that's short stays, and no other. One for clean concrete still needs that.
  claim every at in 0..end.yard.orders.size {
    lacking(end, at) == 0 or any order in result.orders { is_rest_of(order, end, at) }
  }

  claim every order in result.orders {
    order.tons > 0 and any at in 0..end.yard.orders.size { is_rest_of(order, end, at) }
  }

  claim result.orders.sum(it => it.tons.units)
    == range_list(0, end.yard.orders.size).sum(at => lacking(end, at))

  // The machine starts as it was left, and nothing else changes but the pins and the mark.
  claim result.fitted == if end.setup is some(at) { some(end.yard.setups[at].id) } else { none }
  claim every at, shift in result.shifts {
    shift == Shift { hours: end.yard.shifts[at].hours, pin: :free }
  }

  claim result == Yard {
    ..end.yard.value,
    piles: result.piles,
    bays: result.bays,
    orders: result.orders,
    shifts: result.shifts,
    fitted: result.fitted,
    worked: none,
  }

  cleared = clear_bays(end, clear_under)
  var yard = copy end.yard.value
  yard.piles =
    cleared.piles.filter(pile => pile.tons > 0).map(pile => Pile { ..pile, arrives: :monday })
  for at, edit bay in yard.bays { bay.opening = cleared.stocks[at] }
  for at, edit order in yard.orders { (order.tons, order.first_day) = (end.owed(at), :monday) }
  yard.orders.retain(order => order.tons > 0)
  for edit shift in yard.shifts { shift.pin = :free }
  yard.fitted = end.setup.map(at => end.yard.setups[at].id)
  yard.worked = none
  prove yard.bays.map(bay => bay.opening) == cleared.stocks
  prove ledger.rubble_in(yard.piles) == ledger.rubble_in(cleared.piles)
  prove ledger.concrete_in(yard.piles) == ledger.concrete_in(cleared.piles)
  yard
}

// The claims count in tenths of a ton.
spec fn tons_in_yard(yard: Yard) -> Int {
  ledger.rubble_in(yard.piles) + bays.total_in(yard.bays.map(bay => bay.opening))
}

spec fn clean_in_yard(yard: Yard) -> Int {
  ledger.concrete_in(yard.piles) + bays.clean_in(yard.bays.map(bay => bay.opening))
}

spec fn lacking(end: Ledger, at: Int) -> Int {
  end.yard.orders[at].tons.units - end.deliveries[at].clean.units - end.deliveries[at].mixed.units
}

spec fn is_rest_of(order: Order, end: Ledger, at: Int) -> Bool {
  order.tons.units == lacking(end, at)
    and order == Order { ..end.yard.orders[at], tons: order.tons, first_day: :monday }
}
