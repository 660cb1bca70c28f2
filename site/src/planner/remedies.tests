import ../marking
import ../rules/samples { order, small_yard }
import ../rules/yard { Order }

const quick = Effort { rounds: 4, tries: 500 }

fn advice_for(yard: Yard) -> List<Text> {
  advise(search.find_plan(yard, quick), quick)
    .map(advice => "{advice.label}: {weight(advice.gain)}")
}

test "when there's nowhere to put the unwanted size, another bay helps" {
  // Each run makes two sizes, so one bay is no use at all.
  var yard = Yard { ..small_yard(), orders: [order(1, 40, :clean, :medium)] }
  yard.bays.truncate(1)
  expect advice_for(yard) == ["Add a bay that holds 100 t: 40 t"]
}

test "when the concrete runs out, more brick is no help to a clean order" {
  var yard = Yard { ..small_yard(), orders: [order(1, 70, :clean, :small)] }
  yard.piles.retain(pile => pile.rubble == :brick)
  expect advice_for(yard) == ["Bring in 300 t more concrete by Monday: 70 t"]
}

test "when time runs out, more hours or a later day help, and the better comes first" {
  // After the change of screens, Monday has six hours, which make 252 t.
  yard = Yard {
    ..small_yard(),
    orders: [Order { ..order(1, 350, :clean, :small), last_day: :monday }],
  }

  expect advice_for(yard) == [
    "Give Customer 1 until Tuesday: 98 t",
    "Crush for up to two more hours each working day: 84 t",
  ]
}

test "a pin or a limit that's in the way is named" {
  var yard = Yard { ..small_yard(), orders: [order(1, 70, :clean, :small)] }
  expect advice_for(Yard { ..yard, max_screen_changes: 0 })
    == ["Lift the limit on screen changes: 70 t"]
  for day in 0..6 {
    yard.shifts[day].hours = if day == 2 { 8 } else { 0 }
  }

  yard.shifts[2].pin = :setup(21)
  expect advice_for(yard) == ["Unpin Wednesday: 70 t"]
}

test "a poor plan is blamed on the plan, and not on the yard" {
  yard = Yard { ..small_yard(), orders: [order(1, 70, :clean, :small)] }
  expect advise(Plan(Frozen.of(yard)), quick).map(advice => advice.week.yard) == [yard]
}

test "nothing is advised that fills more tons by taking them from a rush order" {
  // With longer days there's time for Monday's pin, and the limit then keeps its screens on.
  rush = Order { ..order(1, 40, :clean, :medium), is_rush: true }
  var yard = Yard {
    ..small_yard(),
    orders: [rush, order(2, 210, :clean, :small)],
    max_screen_changes: 0,
  }

  (yard.shifts[0].hours, yard.shifts[0].pin) = (1, :setup(23))
  expect advice_for(yard) == ["Lift the limit on screen changes: 210 t"]
}

// Nothing was done on the days that are marked.
fn idle_through(day: Day, yard: Yard) -> Yard { marking.mark(Plan(Frozen.of(yard)), day).yard }

test "midweek, extra rubble arrives on the first day that's left" {
  var yard = Yard { ..small_yard(), orders: [order(1, 70, :clean, :small)] }
  yard.piles.retain(pile => pile.rubble == :brick)
  found = advise(search.find_plan(idle_through(:wednesday, yard), quick), quick)
  expect found.map(advice => advice.label) == ["Bring in 300 t more concrete by Thursday"]
  expect found[0].week.yard.piles.last()?.arrives == :thursday
}

test "midweek, only the days that are left get more hours" {
  // After the change of screens, Saturday has six hours, which make 252 t.
  yard = Yard { ..small_yard(), orders: [order(1, 350, :clean, :small)] }
  found = advise(search.find_plan(idle_through(:friday, yard), quick), quick)
  expect found.map(advice => "{advice.label}: {weight(advice.gain)}")
    == ["Crush for up to two more hours each working day from Saturday: 84 t"]
  expect found[0].week.yard.shifts.map(shift => shift.hours) == [8, 8, 8, 8, 8, 10]
}

test "a worked day isn't unpinned, and an order's later day is one that's left" {
  due = each(Day.monday, :tuesday, :wednesday)
  var yard = Yard {
    ..small_yard(),
    orders: [Order { ..order(1, 40, :clean, :medium), last_day: due }],
  }

  for day in 0..3 { yard.shifts[day].pin = :idle }
  expect advice_for(idle_through(:wednesday, yard)) == ["Give Customer 1 until Thursday: 40 t"]
}

test "with Saturday worked, nothing is advised" {
  yard = Yard {
    ..small_yard(),
    orders: [Order { ..order(1, 40, :clean, :medium), last_day: :monday }],
  }

  expect advice_for(idle_through(:friday, yard)) == ["Give Customer 1 until Saturday: 40 t"]
  expect advice_for(idle_through(:saturday, yard)).is_empty()
}
