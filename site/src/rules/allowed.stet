// When a step may be taken, and how long it takes. The ledger is proved to accept just these steps.
// Nothing here calls the code that it judges, so that a slip there would show.
import ./bays
import ./ledger { Ledger }
import ./steps { Count, Load, Run, Step }
import ./stone { Day, Grade, Product, Quality }
import ./yard { Setup }

pub spec fn is_allowed(ledger: Ledger, step: Step) -> Bool {
  is_in_time =
    minutes_for(ledger, step) <= ledger.yard.shifts[Int(ledger.day)].hours * 60 - ledger.minutes
  match step {
    :fit(at) => ledger.minutes == 0 and keeps_pin(ledger, at) and is_in_time
    :crush(run) => ledger.setup is some(at)
      and keeps_pin(ledger, at)
      and is_in_time
      and is_there(ledger, run)
      and has_bays_for(ledger, run)
    :load(load) => may_load(ledger, load)
    :count(count) => may_count(ledger, count)
    :next_day => ledger.day != :saturday and not skips_pin(ledger, ledger.day)
  }
}

// A plan's steps may stop early, but not before a pinned setup that's still to be fitted.
pub spec fn may_end_week(ledger: Ledger) -> Bool {
  every day: Day { Int(day) < Int(ledger.day) or not skips_pin(ledger, day) }
}

// Whether the machine, left as it is, would miss a day's pinned setup that there's time to fit.
pub spec fn skips_pin(ledger: Ledger, day: Day) -> Bool {
  shift = ledger.yard.shifts[Int(day)]
  :setup(id) = shift.pin else return false
  at = ledger.yard.setups.find_where(setup => setup.id == id) else return false
  ledger.setup != at and minutes_for(ledger, :fit(at)) <= shift.hours * 60
}

// How long a step keeps the machine busy. A run's time is rounded up to a whole minute.
pub spec fn minutes_for(ledger: Ledger, step: Step) -> Int {
  match step {
    :fit(at) => {
      next = ledger.yard.setups.get(at) else return 0
      fitted = fitted_setup(ledger) else return ledger.yard.screen_change_minutes
      if fitted.screens != next.screens { return ledger.yard.screen_change_minutes }
      if fitted.gap != next.gap { ledger.yard.gap_change_minutes } else { 0 }
    }
    :crush(run) => {
      fitted = fitted_setup(ledger) else return 0
      (run.lots * 10 * 60).ceil_div(fitted.tons_an_hour)
    }
    :load(_) | :count(_) | :next_day => 0
  }
}

spec fn fitted_setup(ledger: Ledger) -> Setup? { ledger.yard.setups.get(try ledger.setup) }

spec fn keeps_pin(ledger: Ledger, at: Size) -> Bool {
  pin = ledger.yard.shifts[Int(ledger.day)].pin
  ledger.yard.setups.get(at) is some(setup) and (pin == :free or pin == :setup(setup.id))
}

spec fn is_there(ledger: Ledger, run: Run) -> Bool {
  match run.source {
    :pile(at) => ledger.piles.get(at) is some(pile)
      and Int(pile.arrives) <= Int(ledger.day)
      and pile.tons.units >= run.lots * 100
    :bay(at) => ledger.stocks.get(at) is some(stock)
      and stock.product.grade == :coarse
      and stock.tons.units >= run.lots * 100
  }
}

spec fn has_bays_for(ledger: Ledger, run: Run) -> Bool {
  measured = ledger.measured_for(run.source) else return false
  includes_brick = ledger.has_brick_inside or ledger.is_brick_in(run.source)
  quality = if includes_brick { Quality.mixed } else { Quality.clean }
  bays.can_hold(ledger.stocks, ledger.yard.bays, run, measured, quality)
}

spec fn may_load(ledger: Ledger, load: Load) -> Bool {
  order = ledger.yard.orders.get(load.order) else return false
  stock = ledger.stocks.get(load.bay) else return false
  had = ledger.deliveries[load.order]
  Int(order.first_day) <= Int(ledger.day) <= Int(order.last_day)
    and stock.product.grade == order.grade
    and (stock.product.quality == :clean or not order.needs_clean)
    and 0 < load.tons.units <= stock.tons.units
    and had.clean.units + had.mixed.units + load.tons.units <= order.tons.units
}

spec fn may_count(ledger: Ledger, count: Count) -> Bool {
  worked = ledger.yard.worked else return false
  bay = ledger.yard.bays.get(count.bay) else return false
  held = ledger.stocks[count.bay]
  is_clean = held.tons > 0 and held.product.quality == :clean and not count.found_brick
  is_its_product = (held.tons == 0 or count.product.grade == held.product.grade)
    and (count.product.quality == :clean) == is_clean
  Int(ledger.day) <= Int(worked.through)
    and count.tons <= bay.capacity
    and (count.tons == 0 or is_its_product)
}
