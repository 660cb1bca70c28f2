// Moves that keep stone back from an order, or let it have more.
import random { Rng }
import ../../rules/ledger { Delivery }
import ../../rules/plan { Plan }
import ../../rules/stone { Day, Product, Quality, Tons }
import ../../rules/yard { Order, Stock }
import ../follow { Outcome }
import ../recipe { Recipe, Wait }
import ./batches { cover }
import ./picks { any_day_left, any_position, part_of, still_wanting }

// Lifts an order's allowance, or lowers it to leave stone for an order that's short.
pub fn change_allowance(edit recipe: Recipe, outcome: Outcome, edit rng: Rng) {
  ledger = outcome.plan.ledger
  at = rng.below(recipe.allowances.size)
  order = ledger.yard.orders[at]
  rivals = still_wanting(outcome.plan)
    .filter(it => it != at and ledger.yard.orders[it].grade == order.grade)
  edit allowance = recipe.allowances[at]
  if rng.chance(0.7) and rng.choice(rivals) is some(rival) {
    (delivered, needed) = (ledger.deliveries[at], ledger.owed(rival))
    if delivered.mixed > 0 and not ledger.yard.orders[rival].needs_clean and rng.chance(0.5) {
      allowance.mixed = max(0, delivered.mixed - needed)
    } else {
      allowance.clean = max(0, delivered.clean - needed)
    }
  } else {
    allowance = Delivery { clean: order.tons, mixed: order.tons }
  }
}

// Finds stone for an order that's short, by having others wait. That's either stone of its own
// size, or coarse stone to crush again for it.
pub fn add_waits(edit recipe: Recipe, plan: Plan, start: Plan, edit rng: Rng) {
  short = rng.choice(still_wanting(plan)) else return
  (order, owed) = (plan.yard().orders[short], plan.ledger.owed(short))

  // What the week leaves over is just what the others could wait for at no loss.
  spare = plan.ledger.stocks.filter(it => order.accepts(it.product)).sum(it => it.tons)
  tons = match rng.below(3) {
    0 if spare > 0 => min(owed, spare)
    1 => Tons.units(part_of(owed.units, edit rng))
    else => owed
  }

  if rng.chance(0.6) {
    quality = any_quality_for(order, edit rng)
    wanted = Stock { product: Product { grade: order.grade, quality }, tons }
    keep_back(edit recipe, plan, start, short, wanted, edit rng)
  } else if cover(edit recipe, plan.yard(), short, tons, :monday, edit rng) is some(batch)
      and batch.material.feed == :coarse {
    product = Product { grade: :coarse, quality: batch.material.quality }
    wanted = Stock { product, tons: Tons.units(100 * batch.lots) }
    keep_back(edit recipe, plan, start, short, wanted, edit rng)
  }
}

// Has other orders leave some stone for the `short` one, and usually makes more for them later.
// That's one move, since the search would seldom let a rush order go short between two.
fn keep_back(
  edit recipe: Recipe,
  plan: Plan,
  start: Plan,
  short: Size,
  wanted: Stock,
  edit rng: Rng,
) {
  (orders, quality) = (plan.yard().orders, wanted.product.quality)
  due = orders[short].last_day
  through = if rng.chance(0.5) { due } else { any_day_left(plan.yard(), :monday, due, edit rng) }

  // Trucks come before the day's first run, so even an order that's due may have to let stone by.
  includes_due = rng.chance(0.2)
  var others = List<Size>()
  for at, other in orders {
    if at == short or not other.accepts(wanted.product) { continue }
    if other.can_wait_through(through) or (includes_due and other.is_open(through)) {
      others.push(at)
    }
  }

  if others.is_empty() { return }
  rng.shuffle(edit others)
  had = plan.deliveries_by(through)
  var lacking = wanted.tons
  for at in others {
    taken = had[at].tons_of(quality)
    left = min(lacking, taken - start.ledger.deliveries[at].tons_of(quality))
    lacking -= left

    // An order that leaves nothing still waits, or it would take what the others have left.
    if left == 0 and had[at].tons() == orders[at].tons { continue }
    set_wait(edit recipe, Wait { order: at, quality, through, most: taken - left }, [through])
    if left > 0 and rng.chance(0.7) {
      earliest = Day.all[min(Int(through) + 1, Int(orders[at].last_day))]
      _ = cover(edit recipe, plan.yard(), at, left, earliest, edit rng)
    }
  }
}

// Has an order pass over the stone that's in stock, so that it can take away some that's made
// later.
pub fn keep_truck_for(edit recipe: Recipe, product: Product, start: Plan, edit rng: Rng) {
  yard = start.yard()
  at = rng.choice(still_wanting(start).filter(it => yard.orders[it].accepts(product))) else return
  quality = any_quality_for(yard.orders[at], edit rng)
  through = any_day_left(yard, :monday, yard.orders[at].last_day, edit rng)
  most = start.ledger.deliveries[at].tons_of(quality)
  set_wait(edit recipe, Wait { order: at, quality, through, most }, Day.all)
}

// Lets a waiting order take what it has gone short of, or ends its wait, or ends all of one day's.
pub fn ease_waits(edit recipe: Recipe, plan: Plan, edit rng: Rng) {
  at = any_position(recipe.waits.size, edit rng) else return
  (owed, through) = (plan.ledger.owed(recipe.waits[at].order), recipe.waits[at].through)
  match rng.below(4) {
    0 | 1 if owed > 0 => recipe.waits[at].most += owed
    0 | 2 => _ = recipe.waits.remove(at)
    else => recipe.waits.retain(it => it.through != through)
  }
}

fn any_quality_for(order: Order, edit rng: Rng) -> Quality {
  if order.needs_clean or rng.chance(0.5) { :clean } else { :mixed }
}

// Adds a wait, in place of those for the same order and quality that end on one of `replaced`.
fn set_wait(edit recipe: Recipe, wait: Wait, replaced: [Day]) {
  recipe.waits.retain(
    it => (it.order, it.quality) != (wait.order, wait.quality) or not replaced.has(it.through)
  )
  recipe.waits.push(wait)
}
