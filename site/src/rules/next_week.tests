import ./samples { order, small_yard }
import ./yard { Order, Worked }

test "next week has no pins, and an order that went short can be collected from Monday" {
  late = Order { ..order(31, 40, :clean, :medium), first_day: :thursday, last_day: :friday }
  var yard = Yard { ..small_yard(), orders: [late] }
  yard.shifts[2].pin = :idle
  yard.shifts[2].hours = 5
  next = next_week(Ledger(Frozen.of(yard)))
  expect next.shifts[2].pin == :free and next.shifts[2].hours == 5
  expect next.orders == [Order { ..late, first_day: :monday }]
}

test "next week starts with no day worked" {
  yard = Yard { ..small_yard(), worked: Worked { through: :monday, steps: [] } }
  expect next_week(Ledger(Frozen.of(yard))).worked is none
}
