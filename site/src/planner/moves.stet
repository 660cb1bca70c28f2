// Picks the next small change that the search makes to a recipe, from the moves in moves/.
import random { Rng }
import ../rules/plan { Plan }
import ./follow { Outcome }
import ./moves/batches
import ./moves/bays
import ./moves/waits
import ./recipe { Recipe }

// A move is picked as often as its share of all the tickets. Changing them, or their order, changes
// the plan that a yard gets.
table Move         | tickets: Size {
  cover_shortfall  | 25
  change_favorite  | 7
  resize_batch     | 15
  add_batch        | 6
  move_lots        | 15
  reorder_batches  | 5
  change_setups    | 12
  move_day         | 8
  change_allowance | 7
  add_waits        | 8
  ease_waits       | 4
}

const all_tickets: List<Move> = Move.all.flat_map(move => List.filled(move.tickets, move))

// Returns the outcome's recipe with one thing changed. `start` is the part that has been worked.
pub fn vary(outcome: Outcome, start: Plan, edit rng: Rng) -> Recipe {
  var recipe = outcome.recipe
  yard = outcome.plan.yard()
  match all_tickets[rng.below(all_tickets.size)] {
    :cover_shortfall => batches.cover_shortfall(edit recipe, outcome, edit rng)
    :change_favorite => bays.change_favorite(edit recipe, yard, edit rng)
    :resize_batch => batches.resize_batch(edit recipe, edit rng)
    :add_batch => batches.add_batch(edit recipe, yard, edit rng)
    :move_lots => batches.move_lots(edit recipe, edit rng)
    :reorder_batches => batches.reorder_batches(edit recipe, edit rng)
    :change_setups => batches.change_setups(edit recipe, yard, edit rng)
    :move_day => batches.move_day(edit recipe, edit rng)
    :change_allowance => waits.change_allowance(edit recipe, outcome, edit rng)
    :add_waits => waits.add_waits(edit recipe, outcome.plan, start, edit rng)
    :ease_waits => waits.ease_waits(edit recipe, outcome.plan, edit rng)
  }

  recipe
}

// Like `vary`, but some of the changes are to which bays are emptied.
pub fn vary_with_bays(outcome: Outcome, start: Plan, edit rng: Rng) -> Recipe {
  if not rng.chance(0.3) { return vary(outcome, start, edit rng) }
  var recipe = outcome.recipe
  bays.change_emptyings(edit recipe, outcome.plan, start, edit rng)
  recipe
}
