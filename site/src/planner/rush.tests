import ../marking { mark }
import ../rules/stone { Day }
import ./audit { audit }
import ./planner { plan_week }
import ./random_yards { busy_yard, random_plan, random_yard }
import ./remedies
import ./search { Effort }

// What the rush orders get in all, by the audit's figures.
fn rush_tons(week: Week) -> Int {
  var tons = 0
  for at, delivered in audit(week.yard, week.steps).delivered {
    if week.yard.orders[at].is_rush { tons += delivered }
  }

  tons
}

fn first_plan(yard: Yard) -> Week { plan_week(yard, none, usual_effort) }

fn without_ordinary(yard: Yard) -> Yard {
  Yard { ..yard, orders: yard.orders.filter(order => order.is_rush) }
}

test "small rush orders get as much among large orders as they do alone" {
  yard = busy_yard(each(0..30))
  expect rush_tons(first_plan(yard)) >= rush_tons(first_plan(without_ordinary(yard)))
}

const hasty = Effort { rounds: 1, tries: 20 }

test "they do so however short the search, and whatever the pins, the limit and the last plan" {
  seed = each(0..40)
  had = random_plan(seed)
  var yard = copy had.yard()
  for at, edit order in yard.orders {
    (order.tons, order.is_rush) = (random_yard(seed).orders[at].tons, at % 2 == 1)
  }

  week = plan_week(yard, Week { yard: had.yard(), steps: had.steps }, hasty)
  expect rush_tons(week) >= rush_tons(first_plan(without_ordinary(yard)))
}

test "they do so in the plan that comes with a piece of advice" {
  var yard = busy_yard(each(0..8))
  yard.max_screen_changes = 0
  for advice in remedies.advise(search.find_plan(yard, hasty), Effort { rounds: 1, tries: 300 }) {
    expect rush_tons(advice.week) >= rush_tons(first_plan(without_ordinary(advice.week.yard)))
  }
}

test "midweek, new ordinary orders cost the rush orders nothing" {
  seed = each(0..40)
  var yard = mark(random_plan(seed), Day.all[seed % 3]).yard
  loaded = audit(yard, yard.worked?.steps else []).delivered
  for at, edit order in yard.orders { order.tons = Weight.units(loaded[at]) }
  var without = copy yard
  for at, order in random_yard(seed + 1).orders {
    added = Order { ..order, id: 100 + at, is_rush: at % 2 == 1 }
    yard.orders.push(added)
    if added.is_rush { without.orders.push(added) }
  }

  alone = amend(without, Yard {
    ..without,
    orders: without.orders.filter(order => order.is_rush or order.tons > 0),
  })

  expect rush_tons(plan_week(yard, none, hasty)) >= rush_tons(first_plan(alone))
}

test "the other orders are filled on the days that a small rush order leaves free" {
  var yard = busy_yard(each(0..30))
  for edit order in yard.orders {
    if order.is_rush {
      (order.tons, order.grade, order.last_day) = (10, :fines, :tuesday)
    } else if Day.wednesday.is_before(order.first_day) {
      order.tons = min(order.tons, 300)
    }
  }

  week = first_plan(yard)
  for at, delivered in audit(yard, week.steps).delivered {
    order = yard.orders[at]
    if order.is_rush or Day.wednesday.is_before(order.first_day) {
      expect delivered == order.tons.units
    }
  }
}
