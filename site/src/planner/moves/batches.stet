// Moves that change what's crushed, on which day and with which setup.
import random { Rng }
import ../../rules/stone { Day, Tons }
import ../../rules/yard { Order, Setup, Yard }
import ../follow { Outcome }
import ../recipe { Batch, DayRecipe, Material, Recipe }
import ./picks { any_batch, any_day_left, any_position, part_of, still_wanting }

pub fn cover_shortfall(edit recipe: Recipe, outcome: Outcome, edit rng: Rng) {
  plan = outcome.plan
  short = rng.choice(still_wanting(plan)) else return resize_batch(edit recipe, edit rng)
  _ = cover(edit recipe, plan.yard(), short, plan.ledger.owed(short), :monday, edit rng)
}

// Adds enough of something to make some tons for an order, on a day from `earliest` until it's due.
// Returns the batch that was added.
pub fn cover(
  edit recipe: Recipe,
  yard: Yard,
  at: Size,
  tons: Tons,
  earliest: Day,
  edit rng: Rng,
) -> Batch? {
  order = yard.orders[at]
  edit day = recipe.on(any_day_left(yard, earliest, order.last_day, edit rng))
  if day.setup is none or rng.chance(0.2) { day.setup = any_position(yard.setups.size, edit rng) }
  setup = yard.setups[try day.setup]
  material = try rng.choice(Material.all.filter(it => percent_for(order, setup, it) > 0))
  batch = Batch { material, lots: tons.units.ceil_div(percent_for(order, setup, material)) }
  add_lots(edit day, batch)
  batch
}

// Returns how much of a material a setup turns into stone that the order takes.
fn percent_for(order: Order, setup: Setup, material: Material) -> Int {
  if order.needs_clean and material.quality != :clean { return 0 }
  measured = setup.yield_of(material.feed) else return 0
  measured.percent(order.grade)
}

// A new batch of clean material goes ahead of the day's brick.
fn add_lots(edit day: DayRecipe, batch: Batch) {
  if edit day.batches.first_where(it => it.material == batch.material) is some(same) {
    same.lots += batch.lots
    return
  }

  first_mixed = day.batches.find_where(it => it.material.quality == :mixed) else day.batches.size
  day.batches.insert(
    if batch.material.quality == :clean { first_mixed } else { day.batches.size },
    batch,
  )
}

pub fn resize_batch(edit recipe: Recipe, edit rng: Rng) {
  (day, at) = any_batch(recipe, edit rng) else return
  edit batch = recipe.days[day].batches[at]
  step = part_of(batch.lots, edit rng)
  batch.lots += if rng.chance(0.35) { step } else { -step }
}

// A batch that fills no order may still help, by making coarse stone or by clearing it from a bay.
pub fn add_batch(edit recipe: Recipe, yard: Yard, edit rng: Rng) {
  day = rng.choice(recipe.days_left()) else return
  edit today = recipe.on(day)
  setup = yard.setups[today.setup else return]
  material = rng.choice(Material.all.filter(it => setup.yield_of(it.feed) is not none)) else return
  lots = part_of(1 + yard.shift(day).hours * setup.tons_an_hour / 10, edit rng)
  today.batches.insert(rng.below(today.batches.size + 1), Batch { material, lots })
}

// Moves part of a batch to another day, or makes it from another material.
pub fn move_lots(edit recipe: Recipe, edit rng: Rng) {
  (day, at) = any_batch(recipe, edit rng) else return
  var moved = copy recipe.days[day].batches[at]
  moved.lots = part_of(moved.lots, edit rng)
  recipe.days[day].batches[at].lots -= moved.lots
  if rng.chance(0.3) { moved.material = Material.all[rng.below(Material.all.size)] }
  add_lots(edit recipe.days[if rng.chance(0.2) { day } else { rng.below(recipe.days.size) }], moved)
}

pub fn reorder_batches(edit recipe: Recipe, edit rng: Rng) {
  (day, at) = any_batch(recipe, edit rng) else return
  edit batches = recipe.days[day].batches
  batch = batches.remove(at)
  batches.insert(rng.below(batches.size + 1), batch)
}

// Gives a stretch of days one setup. That's often a neighbor's, which may save a change.
pub fn change_setups(edit recipe: Recipe, yard: Yard, edit rng: Rng) {
  first = rng.below(recipe.days.size)
  last = if rng.chance(0.5) { first } else { rng.between(first, recipe.days.size - 1) }
  setup = match rng.below(3) {
    0 => none
    1 if last + 1 < recipe.days.size => recipe.days[last + 1].setup
    else => any_position(yard.setups.size, edit rng)
  }

  for day in first..=last { recipe.days[day].setup = setup }
}

pub fn move_day(edit recipe: Recipe, edit rng: Rng) {
  (from, to) = (rng.below(recipe.days.size), rng.below(recipe.days.size))
  if rng.chance(0.5) { return recipe.days.swap(from, to) }
  day = recipe.days.remove(from)
  recipe.days.insert(to, day)
}
