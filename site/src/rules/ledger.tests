import ./samples { counted, crush, load, order, small_yard, stock }
import ./yard { Order, Pin, Worked }

fn after(yard: Yard, steps: [Step]) -> Ledger {
  var ledger = Ledger(Frozen.of(yard))
  for step in steps { ledger.apply(step) }
  ledger
}

test "a run turns rubble into products and rejects, and takes time" {
  ledger = after(small_yard(), [crush(:pile(0), 10, 0, 1)])
  expect ledger.piles[0].tons == 900
  expect ledger.stocks[..2] == [stock(40, :clean, :medium), stock(50, :clean, :coarse)]
  expect ledger.rejects == 10 and ledger.minutes == 100
}

test "a bay can be filled to the brim, and no further" {
  expect after(small_yard(), [crush(:pile(0), 20, 0, 1)]).stocks[1].tons == 100
  expect after(small_yard(), [crush(:pile(0), 21, 0, 1)]) fails Refusal.overflow
}

test "two sizes can't share a bay, and nor can two qualities" {
  expect after(small_yard(), [crush(:pile(0), 1, 0, 0)]) fails Refusal.other_product
  steps = [crush(:pile(0), 1, 0, 1), crush(:pile(1), 1, 0, 2)]
  expect after(small_yard(), steps) fails Refusal.other_product
}

test "a bay that has been emptied takes another product" {
  yard = Yard { ..small_yard(), orders: [order(1, 4, :clean, :medium)] }
  ledger = after(yard, [crush(:pile(0), 1, 0, 1), load(0, 0, 4), crush(:pile(1), 1, 2, 0)])
  expect ledger.stocks[0] == stock(3, :mixed, :coarse)
}

test "a pile can't be crushed before it arrives, or beyond what it has" {
  expect after(small_yard(), [:next_day, crush(:pile(2), 1, 0, 1)]) fails Refusal.not_there
  expect after(small_yard(), [:next_day, :next_day, crush(:pile(2), 20, 0, 1)]).piles[2].tons == 0
  expect after(small_yard(), [
    :next_day, :next_day, crush(:pile(2), 21, 0, 1),
  ]) fails Refusal.not_there
}

test "coarse stone is crushed again only once it's been made" {
  made = [crush(:pile(0), 10, 0, 1), :next_day, :fit(1)]
  ledger = after(small_yard(), made + [crush(:bay(1), 5, 0, 1)])
  expect ledger.stocks[..2] == [stock(80, :clean, :medium), stock(10, :clean, :coarse)]
  expect after(small_yard(), made + [crush(:bay(1), 6, 0, 1)]) fails Refusal.not_there
  expect after(small_yard(), made + [crush(:bay(0), 1, 2, 3)]) fails Refusal.not_there
}

test "a bay isn't given another product by the run that empties it" {
  steps = [crush(:pile(0), 10, 0, 1), :next_day, :fit(1), crush(:bay(1), 5, 1, 2)]
  expect after(small_yard(), steps) fails Refusal.other_product
}

test "stone with brick in it stays mixed when it's crushed again" {
  ledger =
    after(small_yard(), [crush(:pile(1), 10, 0, 1), :next_day, :fit(1), crush(:bay(1), 3, 2, 3)])
  expect ledger.stocks[2] == stock(24, :mixed, :medium)
}

test "concrete comes out mixed after brick, until the next day" {
  brick = crush(:pile(1), 1, 0, 1)
  concrete = crush(:pile(0), 1, 2, 3)
  expect after(small_yard(), [brick, concrete]).stocks[2] == stock(4, :mixed, :medium)
  expect after(small_yard(), [brick, :next_day, concrete]).stocks[2] == stock(4, :clean, :medium)
}

test "an order gets only its own product, on its own days, up to what it asked for" {
  yard = Yard {
    ..small_yard(),
    orders: [
      order(1, 30, :clean, :medium),
      Order { ..order(2, 30, :mixed, :medium), first_day: :tuesday },
    ],
  }

  made = [crush(:pile(0), 10, 0, 1), crush(:pile(1), 4, 2, 3)]
  expect after(yard, made + [load(0, 2, 5)]) fails Refusal.wrong_product
  expect after(yard, made + [load(0, 1, 5)]) fails Refusal.wrong_product
  expect after(yard, made + [load(0, 0, 30.1)]) fails Refusal.more_than_ordered
  expect after(yard, made + [load(1, 2, 5)]) fails Refusal.order_not_open
  expect after(yard, made + [:next_day, load(1, 2, 20.1)]) fails Refusal.not_there
  ledger = after(yard, made + [load(0, 0, 30), :next_day, load(1, 2, 20), load(1, 0, 10)])
  expect ledger.deliveries == [Delivery { clean: 30 }, Delivery { clean: 10, mixed: 20 }]
}

test "other screens take two hours and are counted, and another gap takes 20 minutes" {
  changed = after(small_yard(), [:fit(2)])
  expect changed.minutes == 120 and changed.screen_changes == 1
  adjusted = after(small_yard(), [:fit(1)])
  expect adjusted.minutes == 20 and adjusted.screen_changes == 0
  expect after(Yard { ..small_yard(), fitted: none }, [:fit(0)]).screen_changes == 1
  expect after(small_yard(), [crush(:pile(0), 1, 0, 1), :fit(1)]) fails Refusal.day_has_begun
}

test "the machine keeps to the day's hours and its pin, and to feeds that were measured" {
  var yard = small_yard()
  yard.shifts[0].hours = 1
  expect after(yard, [crush(:pile(0), 6, 0, 1)]).minutes_left() == 0
  expect after(yard, [crush(:pile(0), 7, 0, 1)]) fails Refusal.out_of_time
  expect after(yard, [:fit(2)]) fails Refusal.out_of_time
  expect after(yard, [:fit(1), crush(:pile(0), 1, 0, 1)]) fails Refusal.not_measured
  for pin in [Pin.idle, :setup(22)] {
    yard.shifts[0].pin = pin
    expect after(yard, [crush(:pile(0), 1, 0, 1)]) fails Refusal.against_pin
    expect after(yard, [:fit(0)]) fails Refusal.against_pin
  }
}

test "a day can't end without its pinned setup, unless it's too short for the change" {
  var yard = small_yard()
  (yard.shifts[1].pin, yard.shifts[1].hours) = (:setup(23), 2)
  expect not after(yard, []).can_end_week()
  expect after(yard, [:next_day, :next_day]) fails Refusal.against_pin
  expect after(yard, [:next_day, :fit(2), :next_day]).can_end_week()
  expect after(yard, [:fit(2)]).can_end_week()
  yard.screen_change_minutes = 121
  expect after(yard, [:next_day, :next_day]).can_end_week()
}

// Bay 1 has 40 t of clean medium, Bay 2 has 30 t of mixed coarse, and Monday has been worked.
fn after_counts(counts: [Count]) -> Ledger {
  var yard = Yard { ..small_yard(), worked: Worked { through: :monday, steps: [] } }
  (yard.bays[0].opening, yard.bays[1].opening) =
    (stock(40, :clean, :medium), stock(30, :mixed, :coarse))
  after(yard, counts.map(count => Step.count(count)))
}

test "a count sets a bay's weight, from nothing to what it holds, and books the difference" {
  tons = each(stone.Weight(0), 12.5, 40, 100)
  ledger = after_counts([counted(0, tons, :clean, :medium)])
  expect ledger.stocks[0] == stock(tons, :clean, :medium)
  expect ledger.counted.sum(it => it.tons) == tons - 40
  expect after_counts([counted(0, 100.1, :clean, :medium)]) fails Refusal.overflow
}

test "a count never changes the stone's size, or makes it clean" {
  expect after_counts([counted(0, 40, :clean, :small)]) fails Refusal.other_product
  expect after_counts([counted(1, 30, :clean, :coarse)]) fails Refusal.other_product
  expect after_counts([counted(2, 5, :clean, :medium)]) fails Refusal.other_product
  expect after_counts([
    counted(0, 0, :clean, :medium), counted(0, 5, :clean, :medium),
  ]) fails Refusal.other_product
  expect after_counts([counted(2, 5, :mixed, :small)]).stocks[2] == stock(5, :mixed, :small)
}

test "clean stone is counted as mixed just when brick is found in it" {
  ledger = after_counts([counted(0, 35, :mixed, :medium, found_brick: true)])
  expect ledger.stocks[0] == stock(35, :mixed, :medium)
  expect ledger.counted == [stock(-40, :clean, :medium), stock(35, :mixed, :medium)]
  expect after_counts([counted(0, 35, :mixed, :medium)]) fails Refusal.other_product
  expect after_counts([
    counted(0, 35, :clean, :medium, found_brick: true),
  ]) fails Refusal.other_product
}

test "a plan can't count a bay on a day that hasn't been worked" {
  step = Step.count(counted(0, 5, :mixed, :small))
  expect after(small_yard(), [step]) fails Refusal.not_worked
  expect after(after_counts([]).yard.value, [:next_day, step]) fails Refusal.not_worked
}
