// Yards of all sorts, with odd weights, short days and pins.
import random { Rng }
import ../rules/ledger { Ledger }
import ../rules/plan { Plan }
import ../rules/samples { order, small_yard, stock }
import ../rules/steps { Conveyors, Load, Run, Step }
import ../rules/stone { Day, Grade, Product, Quality, Weight }
import ../rules/yard { Bay, Order, Pile, Rubble, Screens, Setup, Shift, Stock, Yard }
import ../rules/yields { Yield }

pub fn random_yard(seed: Int) -> Yard {
  var rng = random.new(seed)
  var yard = Yard { fitted: if rng.chance(0.8) { 0 } else { none } }
  for id in 0..rng.between(1, 4) {
    yard.piles.push(Pile {
      id,
      name: "Pile",
      rubble: Rubble.all[rng.below(2)],
      tons: any_weight(edit rng, 900),
      arrives: Day.all[rng.below(3)],
    })
  }

  for id in 0..rng.between(1, 8) { yard.bays.push(random_bay(id, edit rng)) }
  for id in 0..rng.between(1, 4) { yard.setups.push(random_setup(id, edit rng)) }
  for id in 0..rng.between(1, 8) { yard.orders.push(random_order(id, edit rng)) }
  for edit shift in yard.shifts {
    shift = Shift { hours: rng.between(0, 10) }
    if rng.chance(0.2) { shift.pin = :setup(rng.below(yard.setups.size)) }
    if rng.chance(0.1) { shift.pin = :idle }
  }

  yard
}

fn any_weight(edit rng: Rng, most: Int) -> Weight { Weight.units(rng.between(0, most * 10)) }

fn random_bay(id: Int, edit rng: Rng) -> Bay {
  capacity = any_weight(edit rng, 400)
  product = Product { grade: Grade.all[rng.below(4)], quality: Quality.all[rng.below(2)] }
  tons = if rng.chance(0.3) { min(capacity, any_weight(edit rng, 200)) } else { 0 }
  Bay { id, name: "Bay", capacity, opening: Stock { product, tons } }
}

pub fn random_setup(id: Int, edit rng: Rng) -> Setup {
  Setup {
    id,
    name: "Setup",
    screens: Screens.all[rng.below(3)],
    gap: rng.between(1, 3) * 20,
    tons_an_hour: rng.between(20, 120),
    concrete: random_yield(edit rng),
    brick: random_yield(edit rng),
    coarse: random_yield(edit rng),
  }
}

fn random_yield(edit rng: Rng) -> Yield? {
  if rng.chance(0.2) { return none }
  var left = 100
  var shares = List.filled_by(4, _ => {
    share = if rng.chance(0.3) { 0 } else { rng.between(0, left) }
    left -= share
    share
  })

  rng.shuffle(edit shares)
  Yield { fines: shares[0], small: shares[1], medium: shares[2], coarse: shares[3] }
}

fn random_order(id: Int, edit rng: Rng) -> Order {
  first = rng.below(6)
  Order {
    id,
    customer: "Customer",
    grade: Grade.all[rng.below(4)],
    needs_clean: rng.chance(0.5),
    tons: any_weight(edit rng, 300),
    first_day: Day.all[first],
    last_day: Day.all[rng.between(first, 5)],
    is_rush: rng.chance(0.2),
  }
}

// All the orders are for clean medium, which is in stock and is made from piles that arrive all
// week. There are hours and bays to spare.
pub fn one_product_yard(seed: Int) -> Yard {
  var yard = small_yard(), rng = random.new(seed)
  yard.setups.truncate(1)
  yard.setups[0].tons_an_hour = 200
  for edit bay in yard.bays { bay.capacity = 1000 }
  yard.bays[0].opening = stock(any_weight(edit rng, 300), :clean, :medium)
  for edit pile in yard.piles {
    (pile.rubble, pile.arrives) = (:concrete, Day.all[rng.between(1, 5)])
    pile.tons = Weight.units(100 * rng.below(40))
  }

  yard.orders = List.filled_by(rng.between(2, 8), id => Order {
    ..random_order(id, edit rng),
    grade: :medium,
    tons: any_weight(edit rng, 150),
  })

  for edit order in yard.orders {
    if rng.chance(0.5) { (order.first_day, order.last_day) = (:monday, :saturday) }
  }

  yard
}

// A yard that has stock, and rubble arriving all week. Its orders each have one day, and there are
// enough of them to want the same stone.
pub fn contested_yard(seed: Int) -> Yard {
  var yard = random_yard(seed), rng = random.stream(seed, 3)
  for edit pile in yard.piles {
    (pile.tons, pile.arrives) = (any_weight(edit rng, 300), Day.all[rng.between(1, 5)])
  }

  for edit shift in yard.shifts { shift = Shift {} }
  grades = [Grade.all[rng.below(3)], :coarse]
  yard.bays = List.filled_by(6, id => Bay { id, name: "Bay", capacity: 400 })
  for at, grade in grades {
    product = Product { grade, quality: Quality.all[rng.below(2)] }
    yard.bays[at].opening = Stock { product, tons: any_weight(edit rng, 300) }
  }

  yard.orders = List.filled_by(rng.between(4, 10), id => {
    day = Day.all[rng.below(6)]
    Order {
      ..random_order(id, edit rng),
      grade: grades[rng.below(2)],
      first_day: day,
      last_day: day,
    }
  })

  yard
}

// Large orders keep the first setup busy every day. The rush orders are small and due early, and
// need the other setups, one of which only crushes coarse stone again.
pub fn busy_yard(seed: Int) -> Yard {
  var rng = random.stream(seed, 8)
  nothing = Yield { fines: 0, small: 0, medium: 0, coarse: 0 }
  usual = Setup { id: 0, name: "Setup", screens: :a, gap: 50, tons_an_hour: rng.between(60, 120) }
  coarse = Yield { ..nothing, small: rng.between(0, 20), coarse: 70 }
  var yard = Yard {
    piles: [Pile { id: 0, name: "Pile", rubble: :concrete, tons: 6000 }],
    bays: List.filled_by(5, id => Bay { id, name: "Bay", capacity: 500 }),
    setups: [
      Setup { ..usual, concrete: Yield { ..nothing, medium: 90 } },
      Setup { ..usual, id: 1, screens: :b, concrete: coarse },
      Setup {
        ..usual,
        id: 2,
        screens: :c,
        coarse: Yield { ..nothing, fines: rng.between(50, 90) },
      },
    ],
    fitted: 0,
  }

  for id, day in Day.all {
    large = order(id, any_weight(edit rng, 900), :clean, :medium)
    yard.orders.push(Order { ..large, first_day: day, last_day: day })
  }

  for id in 6..rng.between(7, 8) {
    grade: Grade = if rng.chance(0.7) { :fines } else { :small }
    small = order(id, any_weight(edit rng, 80), :clean, grade)
    yard.orders.push(Order { ..small, last_day: Day.all[rng.between(1, 3)], is_rush: true })
  }

  rng.shuffle(edit yard.orders)
  yard
}

// Gives about half of the orders an earlier first day, a later last day or both.
pub fn with_more_days(take yard: Yard, seed: Int) -> Yard {
  var rng = random.stream(seed, 1)
  for edit order in yard.orders {
    if rng.chance(0.5) { continue }
    order.first_day = Day.all[rng.between(0, Int(order.first_day))]
    order.last_day = Day.all[rng.between(Int(order.last_day), 5)]
  }

  yard
}

// A plan that a file could hold, and that the planner wouldn't make: it's whichever of some random
// steps the ledger accepts. Most orders are then cut to what they got, so that it's hard to better.
pub fn random_plan(seed: Int) -> Plan {
  var yard = random_yard(seed), rng = random.stream(seed, 2)
  if rng.chance(0.5) { yard.max_screen_changes = rng.below(3) }
  var plan = Plan(Frozen.of(yard))
  for _ in 0..rng.between(300, 900) {
    plan.add(random_step(plan.ledger, edit rng)) catch _ { continue }
  }

  while not plan.ledger.can_end_week() {
    plan.add(random_step(plan.ledger, edit rng)) catch _ { continue }
  }

  for at, edit order in yard.orders {
    if rng.chance(0.8) { order.tons = plan.ledger.deliveries[at].tons() }
  }

  Plan.replay(Frozen.of(yard), plan.steps) else panic("no order was cut to less than it got")
}

fn random_step(ledger: Ledger, edit rng: Rng) -> Step {
  yard = ledger.yard
  bays = List.filled_by(5, _ => Size(rng.below(yard.bays.size)))
  match rng.below(100) {
    0 => :next_day
    1..=3 => :fit(rng.below(yard.setups.size))
    4..=49 => :crush(Run {
      source: if rng.chance(0.7) { :pile(rng.below(yard.piles.size)) } else { :bay(bays[4]) },
      lots: rng.between(1, 12),
      conveyors: Conveyors { fines: bays[0], small: bays[1], medium: bays[2], coarse: bays[3] },
    })
    else => {
      order = Size(rng.below(yard.orders.size))
      tons = min(any_weight(edit rng, 100), min(ledger.owed(order), ledger.stocks[bays[0]].tons))
      :load(Load { order, bay: bays[0], tons })
    }
  }
}
