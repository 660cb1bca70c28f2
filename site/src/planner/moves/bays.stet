// Moves that change which bays are tipped into, and which are emptied first.
import random { Rng }
import ../../rules/plan { Plan }
import ../../rules/yard { Yard }
import ../recipe { Emptying, Recipe }
import ./batches { cover }
import ./picks { any_batch, any_day_left, any_position, still_wanting }
import ./waits { keep_truck_for }

pub fn change_favorite(edit recipe: Recipe, yard: Yard, edit rng: Rng) {
  (day, at) = any_batch(recipe, edit rng) else return
  recipe.days[day].batches[at].favorites[rng.below(4)] = any_position(yard.bays.size, edit rng)
}

pub fn change_emptyings(edit recipe: Recipe, plan: Plan, start: Plan, edit rng: Rng) {
  // A run may need several bays at once, so a few are kept that haven't helped yet.
  if rng.below(4) < recipe.emptyings.size {
    _ = recipe.emptyings.remove(rng.below(recipe.emptyings.size))
    if rng.chance(0.7) { return }
  }

  make_room(edit recipe, plan, start, edit rng)
}

// Has a bay emptied, and usually crushes more for an order that's short. That's one move, since
// the room is no use until something is crushed into it.
fn make_room(edit recipe: Recipe, plan: Plan, start: Plan, edit rng: Rng) {
  yard = plan.yard()
  short = rng.choice(still_wanting(plan)) else return
  bay = any_position(yard.bays.size, edit rng) else return
  day = any_day_left(yard, :monday, yard.orders[short].last_day, edit rng)
  product = plan.ledger_by(day).stocks[bay].product
  from = if rng.chance(0.7) {
    recipe.days_left()[0]
  } else {
    any_day_left(yard, :monday, day, edit rng)
  }

  through = if rng.chance(0.5) { day } else { :saturday }
  recipe.emptyings.retain(it => (it.bay, it.product) != (bay, product))
  recipe.emptyings.insert(0, Emptying { bay, product, from, through })
  if rng.chance(0.3) { keep_truck_for(edit recipe, product, start, edit rng) }
  if rng.chance(0.8) {
    _ = cover(edit recipe, yard, short, plan.ledger.owed(short), :monday, edit rng)
  }
}
