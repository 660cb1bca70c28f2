import ../example { example_yard }
import ../marking
import ./audit
import ./recipe { Batch, Material }
import ./random_yards { contested_yard, one_product_yard, random_plan, random_yard, with_more_days }
import ../rules/samples { order, small_yard, stock }
import ../rules/steps { Step }
import ../rules/stone { Day }
import ../rules/yard { Order, Pile, Setup }
import ../rules/yields { Yield }

const quick = Effort { rounds: 4, tries: 1000 }

fn lots_from_piles(plan: Plan) -> Int {
  plan.steps.sum(step => if step is :crush(run) and run.source is :pile(_) { run.lots } else { 0 })
}

test "it crushes no more than the orders need" {
  plan = find_plan(Yard { ..small_yard(), orders: [order(1, 80, :clean, :coarse)] }, quick)
  expect plan.tons_short() == 0 and lots_from_piles(plan) == 16
}

test "it saves the concrete when brick will do" {
  plan = find_plan(Yard { ..small_yard(), orders: [order(1, 50, :mixed, :medium)] }, quick)
  expect plan.tons_short() == 0 and plan.ledger.piles.map(pile => pile.tons) == [1000, 400, 200]
}

test "it uses stock before it crushes anything" {
  var yard = Yard { ..small_yard(), orders: [order(1, 80, :mixed, :coarse)] }
  yard.bays[2].opening = stock(90, :clean, :coarse)
  plan = find_plan(yard, quick)
  expect plan.tons_short() == 0 and not plan.steps.any(step => step is :crush(_) | :fit(_))
}

test "it crushes surplus coarse stone again when the bays would otherwise fill" {
  // Rough alone would make 500 tons of coarse on the way, and the bays hold 400 in all.
  plan = find_plan(Yard { ..small_yard(), orders: [order(1, 400, :clean, :medium)] }, quick)
  expect plan.tons_short() == 0 and plan.ledger.screen_changes == 0
  expect plan.steps.any(step => step is :crush(run) and run.source is :bay(_))
}

// Small stone needs screens B and the others need A, so making each order on its own day would take
// three changes.
fn alternating_yard() -> Yard {
  Yard {
    ..small_yard(),
    orders: [
      Order { ..order(1, 40, :clean, :medium), first_day: :monday, last_day: :monday },
      Order { ..order(2, 35, :clean, :small), first_day: :tuesday, last_day: :tuesday },
      Order { ..order(3, 50, :clean, :coarse), first_day: :thursday, last_day: :thursday },
      Order { ..order(4, 35, :clean, :small), first_day: :friday, last_day: :friday },
    ],
  }
}

test "it makes stone ahead of time to save changing the screens" {
  plan = find_plan(alternating_yard(), quick)
  expect plan.tons_short() == 0 and plan.ledger.screen_changes == 1
}

test "it keeps to a limit on screen changes, though orders go short" {
  plan = find_plan(Yard { ..alternating_yard(), max_screen_changes: 0 }, quick)
  expect plan.tons_short() == 70 and plan.ledger.screen_changes == 0
}

test "a pin counts for more than the limit" {
  var yard = Yard { ..alternating_yard(), max_screen_changes: 0 }
  yard.shifts[1].pin = :setup(23)
  plan = find_plan(yard, quick)
  expect plan.tons_short() == 0 and plan.ledger.screen_changes == 1
}

test "a rush order is filled even if an earlier one has to go short" {
  var yard = Yard { ..small_yard(), piles: [] }
  yard.bays[0].opening = stock(100, :clean, :small)
  yard.orders = [
    Order { ..order(1, 80, :clean, :small), last_day: :monday },
    Order { ..order(2, 70, :clean, :small), first_day: :friday, is_rush: true },
  ]
  expect find_plan(yard, quick).ledger.deliveries.map(it => it.clean) == [30, 70]
}

test "of plans that are as many tons short, it picks one that leaves fewer customers short" {
  var yard = Yard { ..small_yard(), piles: [] }
  yard.bays[0].opening = stock(100, :clean, :small)
  yard.orders = [
    order(1, 110, :clean, :small), order(2, 20, :clean, :small), order(3, 20, :clean, :small),
  ]
  expect find_plan(yard, quick).ledger.deliveries.map(it => it.clean) == [60, 20, 20]
}

// The first order could take the stock on Monday, and the second can only come on Tuesday.
fn stock_for_one() -> Yard {
  var yard = small_yard()
  yard.piles = [yard.piles[2]]
  yard.bays[0].opening = stock(50, :clean, :coarse)
  yard.orders = [
    order(1, 50, :clean, :coarse),
    Order { ..order(2, 50, :clean, :coarse), first_day: :tuesday, last_day: :tuesday },
  ]
  yard
}

test "a rush order waits for just as much as it can without loss" {
  var yard = stock_for_one()
  yard.orders[0].is_rush = true
  yard.piles[0].tons = 70
  expect find_plan(yard, quick).ledger.deliveries.map(it => it.clean) == [50, 35]
}

test "no order waits once the reason for it has gone" {
  var yard = stock_for_one()
  first = find_plan(yard, quick)
  expect first.deliveries_by(:tuesday).map(it => it.clean) == [0, 50]
  yard.bays[0].opening.tons = 100
  again = find_plan(yard, quick, previous: first)
  expect again.deliveries_by(:monday).map(it => it.clean) == [50, 0]
}

test "an order goes on waiting after some other change, without another search" {
  var yard = stock_for_one()
  first = find_plan(yard, quick)
  yard.orders[1].customer = "Birch"
  expect find_plan(yard, Effort { rounds: 0, tries: 0 }, previous: first).steps == first.steps
}

test "on its last day, an order lets clean coarse stone be crushed again and takes mixed" {
  var yard = stock_for_one()
  yard.shifts[0].hours = 0
  yard.piles = [Pile { id: 1, name: "Walls", rubble: :brick, tons: 100, arrives: :tuesday }]
  yard.setups = [
    Setup { ..yard.setups[1], brick: Yield { fines: 0, small: 0, medium: 0, coarse: 50 } },
  ]
  yard.fitted = 22
  (yard.orders[0].needs_clean, yard.orders[0].last_day) = (false, :tuesday)
  (yard.orders[1].grade, yard.orders[1].tons) = (:medium, 40)
  expect find_plan(yard, quick).tons_short() == 0
}

test "with only brick to crush, an order for clean concrete gets nothing" {
  var yard = Yard {
    ..small_yard(),
    orders: [order(1, 50, :clean, :medium), order(2, 50, :mixed, :medium)],
  }

  yard.piles.retain(pile => pile.rubble == :brick)
  expect find_plan(yard, quick).ledger.deliveries.map(it => it.tons()) == [0, 50]
}

test "the example's orders are all filled, with one change of screens" {
  for seed in 0..5 {
    plan = find_plan(example_yard(), Effort { rounds: 4, tries: 2000, seed })
    expect plan.tons_short() == 0 and plan.ledger.screen_changes == 1
  }
}

test "a yard that lacks piles, bays or setups still gets a plan" {
  yard = Yard { ..small_yard(), orders: [order(1, 50, :clean, :medium)] }
  for lacking in [
    Yard { ..yard, piles: [] },
    Yard { ..yard, bays: [] },
    Yard { ..yard, setups: [] },
  ] {
    expect find_plan(lacking, quick).tons_short() == 50
  }
}

test "a plan for any yard passes a separate audit, which agrees with its figures" (seed: u32) {
  yard = random_yard(seed)
  plan = find_plan(yard, Effort { rounds: 1, tries: 150 })
  model = audit.audit(yard, plan.steps)
  expect model.delivered == plan.ledger.deliveries.map(delivery => delivery.tons().units)
  expect model.rejects == plan.ledger.rejects.units
  expect model.screen_changes == plan.ledger.screen_changes
  expect model.day == 5
}

// Ranks a plan by the audit's figures, and not by the planner's own.
fn standing(yard: Yard, plan: Plan) -> (Int, Int, Int, Int) {
  model = audit.audit(yard, plan.steps)
  var rush_short = 0, short = 0
  for at, wanted in yard.orders {
    short += wanted.tons.units - model.delivered[at]
    if wanted.is_rush { rush_short += wanted.tons.units - model.delivered[at] }
  }

  over_limit = yard.max_screen_changes.map(limit => max(0, model.screen_changes - limit)) else 0
  (over_limit, rush_short, short, model.screen_changes)
}

test "replanning the same yard never gives a worse plan" (seed: u32) {
  yard = random_yard(seed)
  first = find_plan(yard, Effort { rounds: 1, tries: 150 })
  again = find_plan(yard, Effort { rounds: 0, tries: 1, seed: 1 }, previous: first)
  expect standing(yard, again) <= standing(yard, first)
}

test "replanning never gives a worse plan than one that was made by hand" (seed: u32) {
  by_hand = random_plan(seed)
  yard = by_hand.yard()
  again = find_plan(yard, Effort { rounds: 1, tries: 30 }, previous: by_hand)
  expect standing(yard, again) <= standing(yard, by_hand)
}

test "giving orders more days never gives a worse plan" (seed: u32, is_by_hand: Bool) {
  had = if is_by_hand {
    random_plan(seed)
  } else {
    find_plan(random_yard(seed), Effort { rounds: 1, tries: 150 })
  }

  yard = with_more_days(had.yard(), seed)
  again = find_plan(yard, Effort { rounds: 1, tries: 30 }, previous: had)
  expect again.yard() == yard
  expect standing(yard, again) <= standing(had.yard(), had)
}

test "more rubble doesn't cost an order its stone" {
  // The hour is just enough for 70 t in one run, and not in two.
  var yard = Yard {
    ..small_yard(),
    orders: [Order { ..order(1, 28, :clean, :medium), last_day: :monday }],
  }

  (yard.shifts[0].hours, yard.setups[0].tons_an_hour) = (1, 70)
  (yard.piles[0].tons, yard.piles[2].arrives) = (5, :monday)
  first = find_plan(yard, quick)
  expect first.tons_short() == 0
  yard.piles[0].tons = 15
  expect find_plan(yard, quick, previous: first).tons_short() == 0
}

test "a new pin is kept, though the previous plan has no run on that day" {
  var yard = Yard { ..small_yard(), orders: [order(1, 40, :clean, :medium)] }
  yard.orders[0].last_day = :monday
  first = find_plan(yard, quick)
  yard.shifts[4].pin = :setup(23)
  yard.orders[0].last_day = :tuesday
  expect Plan.replay(Frozen.of(yard), first.steps) is none
  expect not first.steps.has(:fit(2))
  expect find_plan(yard, quick, previous: first).steps.has(:fit(2))
}

test "a plan for one yard is a safe start for any other" (seed: u32, other: u32) {
  first = find_plan(random_yard(seed), Effort { rounds: 1, tries: 60 })
  yard = random_yard(other)
  _ = audit.audit(yard, find_plan(yard, Effort { rounds: 1, tries: 60 }, previous: first).steps)
}

fn daily_setups(plan: Plan) -> List<Size?> {
  resume.recipes(plan, plan.yard())[0].days.map(day => day.setup)
}

test "a small change to an order leaves the setups where they were" {
  first = find_plan(example_yard(), quick)
  var yard = example_yard()
  yard.orders[0].tons -= 20
  again = find_plan(yard, Effort { ..quick, seed: 1 }, previous: first)
  expect daily_setups(again) == daily_setups(first)
}

// Cuts the orders down to what a random recipe delivers, so that they can all be filled. Returns
// the screen changes that it takes.
fn order_what_can_be_made(edit yard: Yard, seed: Int) -> Int {
  var recipe = Recipe.idle(yard), rng = random.new(seed)
  for edit day in recipe.days {
    day.setup = Size(rng.below(yard.setups.size))
    day.batches = Material.all.map(material => Batch { material, lots: rng.below(20) })
  }

  known = Site(Frozen.of(yard)).follow(recipe).plan.ledger
  for at, delivery in known.deliveries { yard.orders[at].tons = delivery.tons() }
  known.screen_changes
}

test "it fills orders that are exactly what some random recipe delivers" {
  seed = each(0..40)
  var yard = random_yard(seed)
  changes = order_what_can_be_made(edit yard, seed)
  plan = find_plan(yard, Effort { rounds: 8, tries: 2000 })
  expect plan.tons_short() == 0 and plan.ledger.screen_changes <= changes
}

// The most that some orders can get, if hours and bays are no limit and concrete gives 40% medium.
// Each is loaded on its last day, from all the stone that could exist by then.
fn most_for(orders: [Order], yard: Yard) -> Int {
  var in_bays = yard.bays.sum(bay => bay.opening.tons.units), loaded = 0
  for day in Day.all {
    in_bays += yard.piles
      .filter(pile => pile.arrives == day)
      .sum(pile => pile.tons.units * 40 / 100)
    due = orders.filter(it => it.last_day == day).sum(it => it.tons.units)
    loaded += min(due, in_bays)
    in_bays -= min(due, in_bays)
  }

  loaded
}

test "orders that share one kind of stone get as much as they could by waiting for each other" {
  yard = one_product_yard(each(0..60))
  rush = yard.orders.filter(it => it.is_rush)
  (_, rush_short, short, _) = standing(yard, find_plan(yard, Effort { rounds: 8, tries: 2000 }))
  expect rush_short == rush.sum(it => it.tons.units) - most_for(rush, yard)
  expect short == yard.orders.sum(it => it.tons.units) - most_for(yard.orders, yard)
}

test "orders that can all be filled on set days are all filled when some would take other days" {
  seed = each(0..60)
  var yard = contested_yard(seed)
  changes = order_what_can_be_made(edit yard, seed)
  yard = with_more_days(yard, seed)
  (_, _, short, changed) = standing(yard, find_plan(yard, Effort { rounds: 8, tries: 2000 }))
  expect short == 0 and changed <= changes
}

// Marks a week as worked through some day, and then adds orders for any of its days.
fn midweek(plan: Plan, through: Day, seed: Int) -> Plan {
  var week = marking.mark(plan, through)
  for order in random_yard(seed + 1).orders {
    week.yard.orders.push(Order { ..order, id: 100 + order.id })
  }

  week.replay() else panic("new orders rule out no step")
}

fn steps_by_day(steps: [Step]) -> List<List<Step>> {
  var days = List.filled(6, List<Step>()), day = 0
  for step in steps {
    if step is :next_day { day += 1 } else { days[day].push(step) }
  }

  days
}

test "worked days stay as they were, and the whole week passes the audit" (
  seed: u32,
  through: Day,
  is_by_hand: Bool,
) {
  first = if is_by_hand {
    random_plan(seed)
  } else {
    find_plan(random_yard(seed), Effort { rounds: 1, tries: 100 })
  }

  had = midweek(first, through, seed)
  yard = with_more_days(had.yard(), seed)
  again = find_plan(yard, Effort { rounds: 1, tries: 100 }, previous: had)
  afresh = find_plan(yard, Effort { rounds: 1, tries: 100 })
  for plan in [again, afresh] {
    expect steps_by_day(plan.steps)[..Int(through) + 1]
      == steps_by_day(first.steps)[..Int(through) + 1]
    _ = audit.audit(yard, plan.steps)
  }

  expect standing(yard, again) <= standing(had.yard(), had)
}

test "changes already made count towards the limit, and only a pin goes past it" (
  seed: u32,
  through: Day,
) {
  var yard = copy midweek(random_plan(seed), through, seed).yard()
  yard.max_screen_changes = seed % 3
  for at, edit shift in yard.shifts {
    if at > Int(through) { shift.pin = :free }
  }

  made = audit.audit(yard, yard.worked?.steps else []).screen_changes
  plan = find_plan(yard, Effort { rounds: 1, tries: 100 })
  expect audit.audit(yard, plan.steps).screen_changes <= max(made, seed % 3)
}

test "a pin on a day that's left is fitted, though the worked days have passed the limit" {
  var yard = marking.mark(find_plan(alternating_yard(), quick), :thursday).yard
  (yard.max_screen_changes, yard.shifts[5].pin) = (0, :setup(21))
  plan = find_plan(yard, quick)
  expect plan.tons_short() == 0 and plan.ledger.screen_changes == 2
}

test "midweek, it fills orders that are exactly what some random recipe goes on to deliver" {
  seed = each(0..40)
  var yard = copy midweek(random_plan(seed), Day.all[seed % 5], seed).yard()
  yard.max_screen_changes = none
  changes = order_what_can_be_made(edit yard, seed)
  plan = find_plan(yard, Effort { rounds: 8, tries: 2000 })
  expect plan.tons_short() == 0 and plan.ledger.screen_changes <= changes
}
