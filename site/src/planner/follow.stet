// Follows a recipe through the week, and writes down the steps that it takes.
import ../rules/allowed { skips_pin }
import ../rules/ledger { Delivery, Ledger }
import ../rules/plan { Plan, keeps_worked_days }
import ../rules/steps { Load, Step }
import ../rules/stone { Day, Product, Quality, Tons }
import ../rules/yard { Yard }
import ./recipe { Batch, Recipe, Wishes }
import ./runs

// A plan, and its recipe with each batch cut down to what was really crushed.
pub data Outcome { plan: Plan, recipe: Recipe }

// A yard, with what's worth working out once for the thousands of recipes that are tried on it.
// Each of them carries on from `start`.
pub type Site { pub readonly yard: Frozen<Yard>, pub readonly start: Plan, queue: List<Size> }
  claim @start.ledger.yard == @yard and @start.is_just_the_worked_days()

// Trucks are loaded for rush orders first, then for those due soonest, and then for the fussiest.
pub fn Site.new(yard: Frozen<Yard>) -> Site {
  var queue = List.filled_by(yard.orders.size, at => Size(at))
  queue.sort_by(at => {
    order = yard.orders[at]
    (not order.is_rush, Int(order.last_day), not order.needs_clean)
  })

  start = Plan.so_far(yard) else panic("a yard's worked days keep the rules")
  Site { yard, start, queue }
}

pub fn Site.follow(self, take recipe: Recipe) -> Outcome {
  claim result.plan.ledger.yard == @yard and result.plan.is_whole()

  var plan = copy @start
  for at in @yard.days_worked()..Day.all.size {
    invariant plan.ledger.yard == @yard and Int(plan.ledger.day) == max(at - 1, 0)
    invariant if at == 0 {
      plan.ledger.minutes == 0
    } else {
      not skips_pin(plan.ledger, plan.ledger.day)
    }

    invariant keeps_worked_days(@yard.value, plan.steps)

    day = Day.all[at]
    if day != :monday { take_step(edit plan, :next_day) }
    wishes = recipe.wishes_on(day)
    @load_trucks(edit plan, wishes)
    edit today = recipe.on(day)
    set_up(edit plan, today.setup)
    today.setup = plan.ledger.setup
    for edit batch in today.batches { batch.lots = @crush(edit plan, batch, wishes) }
    today.batches.retain(batch => batch.lots > 0)
  }

  Outcome { plan, recipe }
}

fn take_step(edit plan: Plan, step: Step) {
  plan.add(step) catch _ { panic("the planner only takes steps that fit") }
}

// The day's pin overrides the recipe. A change that there's no time for is left out.
fn set_up(edit plan: Plan, wished: Size?) {
  proved require plan.ledger.minutes == 0
  claim not skips_pin(plan.ledger, plan.ledger.day) and plan.steps.starts_with((old plan).steps)
  claim plan.ledger.yard == (old plan).ledger.yard and plan.ledger.day == (old plan).ledger.day

  ledger = plan.ledger
  chosen = match ledger.yard.shift(ledger.day).pin {
    :free => wished
    :idle => none
    :setup(id) => ledger.yard.setup_position(id)
  }

  setup = chosen else return
  if ledger.setup == setup or ledger.minutes_to_fit(setup) > ledger.minutes_left() { return }
  take_step(edit plan, :fit(setup))
}

// Whether `a` has carried on from `b` within one shift.
spec fn is_same_shift(a: Plan, b: Plan) -> Bool {
  a.ledger.yard == b.ledger.yard
    and a.steps.starts_with(b.steps)
    and (a.ledger.day, a.ledger.setup) == (b.ledger.day, b.ledger.setup)
}

// Trucks are loaded after each run, which may make room for another. Returns the lots crushed.
fn Site.crush(self, edit plan: Plan, batch: Batch, wishes: Wishes) -> Int {
  claim is_same_shift(plan, old plan)

  var done = 0
  while done < batch.lots
      and runs.longest_run(plan.ledger, batch, batch.lots - done, wishes.emptyings) is some(run) {
    take_step(edit plan, :crush(run))
    @load_trucks(edit plan, wishes)
    done += run.lots
  }

  done
}

fn Site.load_trucks(self, edit plan: Plan, wishes: Wishes) {
  claim is_same_shift(plan, old plan) and plan.ledger.minutes == (old plan).ledger.minutes

  for at in @queue {
    order = @yard.orders[at]
    if not order.is_open(plan.ledger.day) or plan.ledger.owed(at) == 0 { continue }

    allowance = wishes.allowances[at]
    for emptying in wishes.emptyings {
      if order.accepts(emptying.product)
          and plan.ledger.stocks[emptying.bay].tons_of(emptying.product) > 0 {
        load_from(edit plan, at, emptying.bay, allowance)
      }
    }

    // Otherwise an order that can take mixed stone does, so that the clean is saved.
    if not order.needs_clean { load(edit plan, at, :mixed, allowance) }
    load(edit plan, at, :clean, allowance)
  }
}

fn load(edit plan: Plan, order: Size, quality: Quality, allowance: Delivery) {
  claim is_same_shift(plan, old plan) and plan.ledger.minutes == (old plan).ledger.minutes

  product = Product { grade: plan.ledger.yard.orders[order].grade, quality }
  while runs.emptiest_bay(plan.ledger, product, 0.1) is some(bay)
      and may_take(plan.ledger, order, quality, allowance) > 0 {
    load_from(edit plan, order, bay, allowance)
  }
}

fn load_from(edit plan: Plan, order: Size, bay: Size, allowance: Delivery) {
  claim is_same_shift(plan, old plan) and plan.ledger.minutes == (old plan).ledger.minutes

  stock = plan.ledger.stocks[bay]
  tons = min(stock.tons, may_take(plan.ledger, order, stock.product.quality, allowance))
  if tons > 0 { take_step(edit plan, :load(Load { order, bay, tons })) }
}

fn may_take(ledger: Ledger, order: Size, quality: Quality, allowance: Delivery) -> Tons {
  min(ledger.owed(order), allowance.tons_of(quality) - ledger.deliveries[order].tons_of(quality))
}
