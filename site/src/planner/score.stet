// What makes one plan better than another.
import ../rules/plan { Plan }
import ../rules/steps { Source, Step }
import ../rules/stone { Grade, Tons }
import ../rules/tally
import ../rules/yard { Yard }

// What the manager judges a plan by: the screen changes over his limit, then the rush tons short,
// then all tons short, and then the screen changes. Lower is better.
pub spec fn rank(yard: Yard, steps: [Step]) -> (Int, Int, Int, Int) {
  changes = tally.screen_changes(yard, steps)
  over_limit = if yard.max_screen_changes is some(limit) and changes > limit {
    changes - limit
  } else {
    0
  }

  (over_limit, tally.rush_short(yard, steps), tally.short(yard, steps), changes)
}

pub proof fn days_leave_rank_alone(earlier: Yard, yard: Yard, steps: [Step]) {
  require yard.has_just_more_days_than(earlier)
  claim rank(yard, steps) == rank(earlier, steps)

  // The sums are equal term by term.
  prove every at in 0..yard.orders.size {
    tally.lacking(at, yard, steps) == tally.lacking(at, earlier, steps)
      and yard.orders[at].is_rush == earlier.orders[at].is_rush
  }
}

// Lower is better, and each field counts only when those above it are equal.
pub data Score {
  changes_over_limit: Int,
  rush_short: Tons,
  short: Tons,
  screen_changes: Int,
  effort: Int,
}

pub Score is Ordered

pub spec fn Score.is_true_of(self, plan: Plan) -> Bool {
  (@changes_over_limit, @rush_short.units, @short.units, @screen_changes)
    == rank(plan.yard(), plan.steps)
}

// The search adds two counts that a plan's steps don't show, and each counts as effort.
// `days_moved` is the days that have another setup than in the plan that's being replaced. The crew
// has seen that plan, so a day isn't moved for the sake of a few tons of rubble.
// `emptyings` is the times that a bay is emptied out of turn. That may use up clean stone, so it's
// only done for a real gain.
pub fn Score.of(plan: Plan, days_moved: Int = 0, emptyings: Int = 0) -> Score {
  claim result.is_true_of(plan)

  ledger = plan.ledger
  var rush_short: Tons = 0, short: Tons = 0, orders_short = 0
  for at, order in ledger.yard.orders {
    if ledger.owed(at) == 0 { continue }
    orders_short += 1
    short += ledger.owed(at)
    if order.is_rush { rush_short += ledger.owed(at) }
  }

  limit = ledger.yard.max_screen_changes else ledger.screen_changes
  Score {
    changes_over_limit: max(0, ledger.screen_changes - limit),
    rush_short,
    short,
    screen_changes: ledger.screen_changes,
    effort: effort(plan) + 50 * orders_short + 60 * days_moved + 20 * emptyings,
  }
}

// Effort is counted in tons of rubble, since any that's crushed and not ordered piles up.
fn effort(plan: Plan) -> Int {
  5 * conveyors_moved(plan) + plan.steps.sum(step => match step {
    :crush(run) => 20 + run.lots * effort_of_lot(run.source, plan.yard())
    :fit(_) => 40
    :load(_) => 1
    :count(_) | :next_day => 0
  })
}

// The crew would rather a size kept going to the same bay.
fn conveyors_moved(plan: Plan) -> Int {
  var moves = 0, last: [Size?; 4] = [none; 4]
  for step in plan.steps {
    :crush(run) = step else continue
    for at, grade in Grade.all {
      bay = run.conveyors.bay_for(grade) else continue
      if last[at] != bay { moves += 1 }
      last[at] = bay
    }
  }

  moves
}

// Concrete is the only source of clean stone, so brick is used first wherever it will do.
fn effort_of_lot(source: Source, yard: Yard) -> Int {
  :pile(at) = source else return 4
  if yard.piles[at].rubble == :concrete { 10 } else { 6 }
}

// The score as one number, in tons short. The search is steered by this, since it has to be able to
// give up a few tons for a while on its way to saving a change of screens.
pub fn Score.cost(self, tons_a_change: Int) -> F64 {
  shortfall = F64(@short.units + 10 * @rush_short.units) / 10.0
  any_short = if @short > 0 { 15.0 } else { 0.0 }
  changes = F64(tons_a_change * @screen_changes + 100_000 * @changes_over_limit)
  shortfall + any_short + changes + F64(@effort) / 100.0
}
