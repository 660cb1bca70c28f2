// The small changes that the search makes to a recipe.
import random { Rng }
import ../rules/ledger { Delivery }
import ../rules/plan { Plan }
import ../rules/stone { Day, Product, Quality, Tons }
import ../rules/yard { Order, Setup, Stock, Yard }
import ./follow { Outcome }
import ./recipe { Batch, DayRecipe, Emptying, Material, Recipe, Wait }

// Returns the outcome's recipe with one thing changed. `start` is the part that has been worked.
pub fn vary(outcome: Outcome, start: Plan, edit rng: Rng) -> Recipe {
  var recipe = outcome.recipe
  yard = outcome.plan.yard()
  match rng.below(112) {
    0..=24 => cover_shortfall(edit recipe, outcome, edit rng)
    25..=31 => change_favorite(edit recipe, yard, edit rng)
    32..=46 => resize_batch(edit recipe, edit rng)
    47..=52 => add_batch(edit recipe, yard, edit rng)
    53..=67 => move_lots(edit recipe, edit rng)
    68..=72 => reorder_batches(edit recipe, edit rng)
    73..=84 => change_setups(edit recipe, yard, edit rng)
    85..=92 => move_day(edit recipe, edit rng)
    93..=99 => change_allowance(edit recipe, outcome, edit rng)
    100..=107 => add_waits(edit recipe, outcome.plan, start, edit rng)
    else => ease_waits(edit recipe, outcome.plan, edit rng)
  }

  recipe
}

// Like `vary`, but some of the changes are to which bays are emptied.
pub fn vary_with_bays(outcome: Outcome, start: Plan, edit rng: Rng) -> Recipe {
  if not rng.chance(0.3) { return vary(outcome, start, edit rng) }
  var recipe = outcome.recipe

  // A run may need several bays at once, so a few are kept that haven't helped yet.
  if rng.below(4) < recipe.emptyings.size {
    _ = recipe.emptyings.remove(rng.below(recipe.emptyings.size))
    if rng.chance(0.7) { return recipe }
  }

  make_room(edit recipe, outcome.plan, start, edit rng)
  recipe
}

// Nothing more can be done for an order whose days have all been worked.
fn still_wanting(plan: Plan) -> List<Size> {
  yard = plan.yard()
  plan.short_orders().filter(at => not yard.is_worked(yard.orders[at].last_day))
}

fn cover_shortfall(edit recipe: Recipe, outcome: Outcome, edit rng: Rng) {
  plan = outcome.plan
  short = rng.choice(still_wanting(plan)) else return resize_batch(edit recipe, edit rng)
  _ = cover(edit recipe, plan.yard(), short, plan.ledger.owed(short), :monday, edit rng)
}

// Adds enough of something to make some tons for an order, on a day from `earliest` until it's due.
// Returns the batch that was added.
fn cover(
  edit recipe: Recipe,
  yard: Yard,
  at: Size,
  tons: Tons,
  earliest: Day,
  edit rng: Rng,
) -> Batch? {
  order = yard.orders[at]
  edit day = recipe.on(any_day_left(yard, earliest, order.last_day, edit rng))
  if day.setup is none or rng.chance(0.2) { day.setup = any_position(yard.setups.size, edit rng) }
  setup = yard.setups[try day.setup]
  material = try rng.choice(Material.all.filter(it => percent_for(order, setup, it) > 0))
  batch = Batch { material, lots: tons.units.ceil_div(percent_for(order, setup, material)) }
  add_lots(edit day, batch)
  batch
}

// Returns how much of a material a setup turns into stone that the order takes.
fn percent_for(order: Order, setup: Setup, material: Material) -> Int {
  if order.needs_clean and material.quality != :clean { return 0 }
  measured = setup.yield_of(material.feed) else return 0
  measured.percent(order.grade)
}

// A new batch of clean material goes ahead of the day's brick.
fn add_lots(edit day: DayRecipe, batch: Batch) {
  if edit day.batches.first_where(it => it.material == batch.material) is some(same) {
    same.lots += batch.lots
    return
  }

  first_mixed = day.batches.find_where(it => it.material.quality == :mixed) else day.batches.size
  day.batches.insert(
    if batch.material.quality == :clean { first_mixed } else { day.batches.size },
    batch,
  )
}

fn any_position(count: Size, edit rng: Rng) -> Size? {
  if count == 0 { none } else { Size(rng.below(count)) }
}

// Returns one of the days `from` to `through` that haven't been worked.
fn any_day_left(yard: Yard, from: Day, through: Day, edit rng: Rng) -> Day {
  Day.all[rng.between(max(Int(from), yard.days_worked()), Int(through))]
}

// Returns a day that has a batch, and the position of one of its batches.
fn any_batch(recipe: Recipe, edit rng: Rng) -> (Int, Int)? {
  count = recipe.days.sum(day => day.batches.size)
  if count == 0 { return none }
  var at = rng.below(count)
  for index, day in recipe.days {
    if at < day.batches.size { return (index, at) }
    at -= day.batches.size
  }

  none
}

// Small steps are the likeliest, since they're what tunes a plan that's nearly right.
fn part_of(lots: Int, edit rng: Rng) -> Int {
  match rng.below(4) {
    0 => 1
    1 => lots
    2 => 1 + rng.below(lots.ceil_div(4))
    else => 1 + rng.below(lots)
  }
}

fn resize_batch(edit recipe: Recipe, edit rng: Rng) {
  (day, at) = any_batch(recipe, edit rng) else return
  edit batch = recipe.days[day].batches[at]
  step = part_of(batch.lots, edit rng)
  batch.lots += if rng.chance(0.35) { step } else { -step }
}

// A batch that fills no order may still help, by making coarse stone or by clearing it from a bay.
fn add_batch(edit recipe: Recipe, yard: Yard, edit rng: Rng) {
  day = rng.choice(recipe.days_left()) else return
  edit today = recipe.on(day)
  setup = yard.setups[today.setup else return]
  material = rng.choice(Material.all.filter(it => setup.yield_of(it.feed) is not none)) else return
  lots = part_of(1 + yard.shift(day).hours * setup.tons_an_hour / 10, edit rng)
  today.batches.insert(rng.below(today.batches.size + 1), Batch { material, lots })
}

// Moves part of a batch to another day, or makes it from another material.
fn move_lots(edit recipe: Recipe, edit rng: Rng) {
  (day, at) = any_batch(recipe, edit rng) else return
  var moved = copy recipe.days[day].batches[at]
  moved.lots = part_of(moved.lots, edit rng)
  recipe.days[day].batches[at].lots -= moved.lots
  if rng.chance(0.3) { moved.material = Material.all[rng.below(Material.all.size)] }
  add_lots(edit recipe.days[if rng.chance(0.2) { day } else { rng.below(recipe.days.size) }], moved)
}

fn change_favorite(edit recipe: Recipe, yard: Yard, edit rng: Rng) {
  (day, at) = any_batch(recipe, edit rng) else return
  recipe.days[day].batches[at].favorites[rng.below(4)] = any_position(yard.bays.size, edit rng)
}

fn reorder_batches(edit recipe: Recipe, edit rng: Rng) {
  (day, at) = any_batch(recipe, edit rng) else return
  edit batches = recipe.days[day].batches
  batch = batches.remove(at)
  batches.insert(rng.below(batches.size + 1), batch)
}

// Gives a stretch of days one setup. That's often a neighbor's, which may save a change.
fn change_setups(edit recipe: Recipe, yard: Yard, edit rng: Rng) {
  first = rng.below(recipe.days.size)
  last = if rng.chance(0.5) { first } else { rng.between(first, recipe.days.size - 1) }
  setup = match rng.below(3) {
    0 => none
    1 if last + 1 < recipe.days.size => recipe.days[last + 1].setup
    else => any_position(yard.setups.size, edit rng)
  }

  for day in first..=last { recipe.days[day].setup = setup }
}

fn move_day(edit recipe: Recipe, edit rng: Rng) {
  (from, to) = (rng.below(recipe.days.size), rng.below(recipe.days.size))
  if rng.chance(0.5) { return recipe.days.swap(from, to) }
  day = recipe.days.remove(from)
  recipe.days.insert(to, day)
}

// Lifts an order's allowance, or lowers it to leave stone for an order that's short.
fn change_allowance(edit recipe: Recipe, outcome: Outcome, edit rng: Rng) {
  ledger = outcome.plan.ledger
  at = rng.below(recipe.allowances.size)
  order = ledger.yard.orders[at]
  rivals = still_wanting(outcome.plan)
    .filter(it => it != at and ledger.yard.orders[it].grade == order.grade)
  edit allowance = recipe.allowances[at]
  if rng.chance(0.7) and rng.choice(rivals) is some(rival) {
    (delivered, needed) = (ledger.deliveries[at], ledger.owed(rival))
    if delivered.mixed > 0 and not ledger.yard.orders[rival].needs_clean and rng.chance(0.5) {
      allowance.mixed = max(0, delivered.mixed - needed)
    } else {
      allowance.clean = max(0, delivered.clean - needed)
    }
  } else {
    allowance = Delivery { clean: order.tons, mixed: order.tons }
  }
}

// Finds stone for an order that's short, by having others wait. That's either stone of its own
// size, or coarse stone to crush again for it.
fn add_waits(edit recipe: Recipe, plan: Plan, start: Plan, edit rng: Rng) {
  short = rng.choice(still_wanting(plan)) else return
  (order, owed) = (plan.yard().orders[short], plan.ledger.owed(short))

  // What the week leaves over is just what the others could wait for at no loss.
  spare = plan.ledger.stocks.filter(it => order.accepts(it.product)).sum(it => it.tons)
  tons = match rng.below(3) {
    0 if spare > 0 => min(owed, spare)
    1 => Tons.units(part_of(owed.units, edit rng))
    else => owed
  }

  if rng.chance(0.6) {
    quality: Quality = if order.needs_clean or rng.chance(0.5) { :clean } else { :mixed }
    wanted = Stock { product: Product { grade: order.grade, quality }, tons }
    keep_back(edit recipe, plan, start, short, wanted, edit rng)
  } else if cover(edit recipe, plan.yard(), short, tons, :monday, edit rng) is some(batch)
      and batch.material.feed == :coarse {
    product = Product { grade: :coarse, quality: batch.material.quality }
    wanted = Stock { product, tons: Tons.units(100 * batch.lots) }
    keep_back(edit recipe, plan, start, short, wanted, edit rng)
  }
}

// Has other orders leave some stone for the `short` one, and usually makes more for them later.
// That's one move, since the search would seldom let a rush order go short between two.
fn keep_back(
  edit recipe: Recipe,
  plan: Plan,
  start: Plan,
  short: Size,
  wanted: Stock,
  edit rng: Rng,
) {
  (orders, quality) = (plan.yard().orders, wanted.product.quality)
  due = orders[short].last_day
  through = if rng.chance(0.5) { due } else { any_day_left(plan.yard(), :monday, due, edit rng) }

  // Trucks come before the day's first run, so even an order that's due may have to let stone by.
  includes_due = rng.chance(0.2)
  var others = List<Size>()
  for at, other in orders {
    if at == short or not other.accepts(wanted.product) { continue }
    if other.can_wait_through(through) or (includes_due and other.is_open(through)) {
      others.push(at)
    }
  }

  if others.is_empty() { return }
  rng.shuffle(edit others)
  had = plan.deliveries_by(through)
  var lacking = wanted.tons
  for at in others {
    taken = had[at].tons_of(quality)
    left = min(lacking, taken - start.ledger.deliveries[at].tons_of(quality))
    lacking -= left

    // An order that leaves nothing still waits, or it would take what the others have left.
    if left == 0 and had[at].tons() == orders[at].tons { continue }
    recipe.waits.retain(it => (it.order, it.quality, it.through) != (at, quality, through))
    recipe.waits.push(Wait { order: at, quality, through, most: taken - left })
    if left > 0 and rng.chance(0.7) {
      earliest = Day.all[min(Int(through) + 1, Int(orders[at].last_day))]
      _ = cover(edit recipe, plan.yard(), at, left, earliest, edit rng)
    }
  }
}

// Lets a waiting order take what it has gone short of, or ends its wait, or ends all of one day's.
fn ease_waits(edit recipe: Recipe, plan: Plan, edit rng: Rng) {
  at = any_position(recipe.waits.size, edit rng) else return
  (owed, through) = (plan.ledger.owed(recipe.waits[at].order), recipe.waits[at].through)
  match rng.below(4) {
    0 | 1 if owed > 0 => recipe.waits[at].most += owed
    0 | 2 => _ = recipe.waits.remove(at)
    else => recipe.waits.retain(it => it.through != through)
  }
}

// Has a bay emptied, and usually crushes more for an order that's short. That's one move, since
// the room is no use until something is crushed into it.
fn make_room(edit recipe: Recipe, plan: Plan, start: Plan, edit rng: Rng) {
  yard = plan.yard()
  short = rng.choice(still_wanting(plan)) else return
  bay = any_position(yard.bays.size, edit rng) else return
  day = any_day_left(yard, :monday, yard.orders[short].last_day, edit rng)
  product = plan.ledger_by(day).stocks[bay].product
  from = if rng.chance(0.7) {
    recipe.days_left()[0]
  } else {
    any_day_left(yard, :monday, day, edit rng)
  }

  through = if rng.chance(0.5) { day } else { :saturday }
  recipe.emptyings.retain(it => (it.bay, it.product) != (bay, product))
  recipe.emptyings.insert(0, Emptying { bay, product, from, through })
  if rng.chance(0.3) { keep_truck_for(edit recipe, product, start, edit rng) }
  if rng.chance(0.8) {
    _ = cover(edit recipe, yard, short, plan.ledger.owed(short), :monday, edit rng)
  }
}

// Has an order pass over the stone that's in stock, so that it can take away some that's made
// later.
fn keep_truck_for(edit recipe: Recipe, product: Product, start: Plan, edit rng: Rng) {
  yard = start.yard()
  at = rng.choice(still_wanting(start).filter(it => yard.orders[it].accepts(product))) else return
  quality: Quality = if yard.orders[at].needs_clean or rng.chance(0.5) { :clean } else { :mixed }
  through = any_day_left(yard, :monday, yard.orders[at].last_day, edit rng)
  recipe.waits.retain(it => (it.order, it.quality) != (at, quality))
  recipe.waits.push(Wait {
    order: at,
    quality,
    through,
    most: start.ledger.deliveries[at].tons_of(quality),
  })
}
