// Yards whose orders can all be filled, but only by the right choice of bays.
import random
import ../marking { mark }
import ../rules/plan { Plan }
import ../rules/samples { makes, order, slab_and_jaw, stock }
import ../rules/stone { Day, Grade, Quality, Weight }
import ../rules/yard { Bay, Order, Stock, Yard, no_stock }
import ../rules/yields { Yield }
import ./cramped_yards { cramped_yard }
import ./search { Effort, find_plan, usual_effort }

fn bay(id: Int, capacity: Weight, opening: Stock = no_stock) -> Bay {
  Bay { id, name: "Bay {id}", capacity, opening }
}

fn in_each_order(take bays: List<Bay>) -> List<Bay> {
  for at in 1..bays.size { bays.swap(at, each(0..at + 1)) }
  bays
}

// Returns the id of the bay that each of an order's loads is from.
fn loaded_from(plan: Plan, at: Size) -> List<Int> {
  plan.steps.filter_map(step => match step {
    :load(load) if load.order == at => some(plan.yard().bays[load.bay].id)
    else => none
  })
}

fn clean_and_mixed() -> Yard {
  Yard {
    ..slab_and_jaw(200, makes(small: 90)),
    bays: [
      bay(1, 200, opening: stock(20, :clean, :medium)),
      bay(2, 200, opening: stock(100, :mixed, :medium)),
    ],
    orders: [order(31, 20, :mixed, :medium), order(32, 180, :clean, :small)],
  }
}

test "an order that would take mixed stone is loaded with clean, to empty a bay for a run" {
  yard = Yard { ..clean_and_mixed(), bays: in_each_order(clean_and_mixed().bays) }
  plan = find_plan(yard, usual_effort)
  expect plan.tons_short() == 0 and loaded_from(plan, 0) == [1]
}

test "of two bays of one product, the one that's needed for a run is emptied" {
  var yard = slab_and_jaw(200, makes(small: 90))
  yard.shifts[5].hours = 0
  yard.bays = in_each_order([
    bay(1, 30, opening: stock(20, :clean, :medium)),
    bay(2, 200, opening: stock(50, :clean, :medium)),
  ])

  yard.orders = [
    order(31, 50, :clean, :medium),
    Order { ..order(32, 180, :clean, :small), first_day: :saturday },
  ]
  plan = find_plan(yard, usual_effort)
  expect plan.tons_short() == 0 and loaded_from(plan, 0) == [2]
}

test "it fills orders that are just what a crew loaded, choosing its bays at random" {
  expect find_plan(cramped_yard(each(0..150)), usual_effort).tons_short() == 0
}

// Bays that are full of medium, which no order here could use up.
fn with_full_bays(take yard: Yard, count: Int) -> Yard {
  for at in 0..count {
    yard.bays.insert(at, bay(100 + at, 500, opening: stock(500, :mixed, :medium)))
  }

  yard
}

test "two bays are emptied at once, for a run that makes two sizes" {
  var yard = clean_and_mixed()
  yard.setups[0].concrete = makes(fines: 10, small: 90)
  yard.bays.push(bay(3, 200, opening: stock(30, :clean, :coarse)))
  yard.bays.push(bay(4, 200, opening: stock(100, :mixed, :coarse)))
  yard.orders.push(order(33, 30, :mixed, :coarse))
  expect find_plan(with_full_bays(yard, each(0, 4, 10)), usual_effort).tons_short() == 0
}

test "an order passes over the stock, to take away what would otherwise stop a run" {
  // 290 t of small comes with 147 t of medium, and there's room for just 30 t of that.
  yard = Yard {
    ..slab_and_jaw(2000, makes(small: 60, medium: 30)),
    bays: in_each_order([
      bay(1, 30),
      bay(2, 30),
      bay(3, 300, opening: stock(300, :mixed, :medium)),
    ]),
    orders: [order(31, 120, :mixed, :medium), order(32, 290, :clean, :small)],
  }

  expect find_plan(yard, usual_effort).tons_short() == 0
}

test "midweek, a bay is emptied on the days that are left" {
  yard = mark(Plan(Frozen.of(clean_and_mixed())), each(Day.monday, :friday)).yard
  expect find_plan(yard, usual_effort).tons_short() == 0
}

test "the bay is still emptied after an order is cut, without another search" {
  var yard = clean_and_mixed()
  first = find_plan(yard, usual_effort)
  yard.orders[1].tons = 171
  expect find_plan(yard, Effort { rounds: 0, tries: 0 }, previous: first).tons_short() == 0
}

test "clean stone isn't used up to empty a bay, unless that fills more" {
  var yard = clean_and_mixed()
  first = find_plan(yard, usual_effort)

  // With another bay Birch needs no help, and with no rubble he's past it.
  if each(true, false) { yard.bays.push(bay(3, 200)) } else { yard.piles[0].tons = 0 }
  expect loaded_from(find_plan(yard, usual_effort), 0) == [2]
  expect loaded_from(find_plan(yard, usual_effort, previous: first), 0) == [2]
}

test "a run is tipped into an empty bay, so that the large one can be emptied" {
  var yard = slab_and_jaw(2000, makes(medium: 10, coarse: 80))
  yard.shifts[5].hours = 0
  yard.bays =
    in_each_order([bay(1, 400, opening: stock(20, :clean, :medium)), bay(2, 100), bay(3, 100)])
  yard.orders = [
    Order { ..order(31, 400, :clean, :coarse), last_day: :monday },
    Order { ..order(32, 20, :clean, :medium), first_day: :tuesday, last_day: :tuesday },
    Order { ..order(33, 400, :clean, :coarse), first_day: :saturday },
  ]
  expect find_plan(yard, usual_effort).tons_short() == 0
}

// The large bay starts with a little of what a run makes on the side, and an order for just that
// much comes after the first runs. Saturday's order needs the large bay, and the small ones have
// room for all else.
fn one_large_bay(seed: Int) -> Yard {
  var rng = random.new(seed), grades = [0, 1, 2, 3], shares = [0; 4]
  rng.shuffle(edit grades)
  (shares[grades[0]], shares[grades[1]]) = (10 * rng.between(6, 8), 5 * rng.between(1, 4))
  (main, side) = (Grade.all[grades[0]], Grade.all[grades[1]])
  measured = Yield { fines: shares[0], small: shares[1], medium: shares[2], coarse: shares[3] }
  (early, late) = (rng.between(10, 30), rng.between(40, 60))
  (left, due) = (Weight.units(rng.between(1, 500)), Day.all[rng.between(1, 3)])
  var yard = slab_and_jaw(2000, measured)
  quality = Quality.all[rng.below(2)]
  if quality == :mixed {
    (yard.piles[0].rubble, yard.setups[0].brick) = (:brick, measured)
  }

  yard.shifts[5].hours = 0
  yard.bays = [
    bay(1, measured.made(main, late), opening: stock(left, quality, side)),
    bay(2, measured.made(side, early + late)),
    bay(3, 50),
  ]
  rng.shuffle(edit yard.bays)
  yard.orders = [
    Order { ..order(31, measured.made(main, early), quality, main), last_day: :monday },
    Order { ..order(32, left, quality, side), first_day: due, last_day: due },
    Order { ..order(33, measured.made(main, late), quality, main), first_day: :saturday },
  ]
  yard
}

test "whatever the sizes and weights, no run tops up a bay that a later order needs empty" {
  expect find_plan(one_large_bay(each(0..40)), usual_effort).tons_short() == 0
}
