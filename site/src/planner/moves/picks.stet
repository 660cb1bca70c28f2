// The random choices that several moves make.
import random { Rng }
import ../../rules/plan { Plan }
import ../../rules/stone { Day }
import ../../rules/yard { Yard }
import ../recipe { Recipe }

// Nothing more can be done for an order whose days have all been worked.
pub fn still_wanting(plan: Plan) -> List<Size> {
  yard = plan.yard()
  plan.short_orders().filter(at => not yard.is_worked(yard.orders[at].last_day))
}

pub fn any_position(count: Size, edit rng: Rng) -> Size? {
  if count == 0 { none } else { Size(rng.below(count)) }
}

// Returns one of the days `from` to `through` that haven't been worked.
pub fn any_day_left(yard: Yard, from: Day, through: Day, edit rng: Rng) -> Day {
  Day.all[rng.between(max(Int(from), yard.days_worked()), Int(through))]
}

// Returns a day that has a batch, and the position of one of its batches.
pub fn any_batch(recipe: Recipe, edit rng: Rng) -> (Int, Int)? {
  count = recipe.days.sum(day => day.batches.size)
  if count == 0 { return none }
  var at = rng.below(count)
  for index, day in recipe.days {
    if at < day.batches.size { return (index, at) }
    at -= day.batches.size
  }

  none
}

// Small steps are the likeliest, since they're what tunes a plan that's nearly right.
pub fn part_of(lots: Int, edit rng: Rng) -> Int {
  match rng.below(4) {
    0 => 1
    1 => lots
    2 => 1 + rng.below(lots.ceil_div(4))
    else => 1 + rng.below(lots)
  }
}
