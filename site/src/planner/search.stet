// Looks for the week's best plan by simulated annealing. It makes one small change to a recipe
// after another, and keeps those that help, along with some that don't while it's still early.
import random { Rng }
import ../document { Week }
import ../rules/plan { Plan, is_whole_week }
import ../rules/yard { Yard }
import ./follow { Outcome, Site }
import ./moves
import ./recipe { Recipe }
import ./resume
import ./score { Score, rank }

// How hard to look. The same yard, effort and seed always give the same plan.
pub data Effort { rounds: Int, tries: Int, seed: Int = 0 }

// Takes about half a second.
pub const usual_effort = Effort { rounds: 8, tries: 4000 }

pub const long_effort = Effort { rounds: 24, tries: 6000 }

// A temperature is about how many tons a change to the recipe may lose and still be kept. If the
// round `holds_rush`, no change is kept that costs the rush orders anything. If it `varies_bays`,
// some changes are to which bays are emptied.
data Round {
  hottest: F64,
  coldest: F64,
  tons_a_change: Int,
  holds_rush: Bool,
  varies_bays: Bool = false,
}

type Candidate { outcome: Outcome, score: Score }
  claim @score.is_true_of(@outcome.plan) and @outcome.plan.is_whole()

// `usual` has each day's setup in the plan that's being replaced, and is empty if there was none.
fn Candidate.of(take outcome: Outcome, usual: [Size?]) -> Candidate {
  proved require outcome.plan.is_whole()

  var days_moved = 0
  for day, setup in usual {
    if outcome.recipe.days[day].setup != setup { days_moved += 1 }
  }

  score = Score.of(outcome.plan, days_moved: days_moved, emptyings: outcome.recipe.emptyings.size)
  Candidate { score, outcome }
}

// `is_drawn_away` says that a round has found it worth giving up rush tons, which the best never
// does.
type Search {
  site: Site,
  usual: List<Size?>,
  best: Candidate,
  rng: Rng,
  is_drawn_away: Bool = false,
}
  claim @best.outcome.plan.ledger.yard == @site.yard

// The search starts from the `previous` plan, which may have been for a slightly different yard.
pub fn find_plan(yard: Yard, effort: Effort, previous: read Plan? = none) -> Plan {
  proved require if previous is some(had) { had.is_whole() }

  // The plan is for the yard that was asked about, and not for the previous plan's.
  claim result.yard() == yard and result.is_whole()

  // Replanning never gives a worse plan, wherever the previous one came from.
  claim if previous is some(had) and had.yard() == yard {
    rank(yard, result.steps) <= rank(yard, had.steps)
  }

  // Nor does giving orders more days.
  claim if previous is some(had) and yard.has_just_more_days_than(had.yard()) {
    rank(yard, result.steps) <= rank(had.yard(), had.steps)
  }

  // Nor does any other change after which the previous steps still keep the rules.
  claim if previous is some(had) and is_whole_week(yard, had.steps) {
    rank(yard, result.steps) <= rank(yard, had.steps)
  }

  had = previous else return search_from([], yard, effort).outcome.plan
  found = search_from(resume.recipes(had, yard), yard, effort)

  proof if yard.has_just_more_days_than(had.yard()) {
    plan.more_days_keep_the_week(had, yard)
    score.days_leave_rank_alone(had.yard(), yard, had.steps)
  }

  // A recipe can't repeat every plan, so what was found still has to beat the previous steps.
  kept = Week { yard, steps: had.steps }.replay() else return found.outcome.plan
  kept_score = Score.of(kept)

  // After a change, a tie goes to what was found, in which no order waits for nothing.
  is_kept = if had.yard() == yard { kept_score <= found.score } else { kept_score < found.score }
  if is_kept { kept } else { found.outcome.plan }
}

fn search_from(starts: [Recipe], yard: Yard, effort: Effort) -> Candidate {
  claim result.outcome.plan.yard() == yard

  site = Site(Frozen.of(yard))
  usual = if starts.first() is some(start) { start.days.map(day => day.setup) } else { [] }
  idle = Candidate.of(site.follow(Recipe.idle(yard)), usual)
  if yard.orders.is_empty() or yard.is_worked(:saturday) { return idle }

  var search = Search { site, usual, best: idle, rng: random.new(effort.seed) }
  for start in starts { _ = search.try_recipe(start) }
  search.drop_needless_wishes()
  for round in 0..effort.rounds { search.take_round(round, idle, effort.tries) }
  search.trim(effort.tries)

  // The usual choice of bays suits most weeks, so others are only tried if orders are still short.
  if search.best.score.short == 0 { return search.best }
  first = copy search.best
  for round in 0..effort.rounds / 2 {
    search.take_round(round, idle, effort.tries / 3, varies_bays: true)
  }

  (was, now) = (first.score, search.best.score)
  if (now.rush_short, now.short) == (was.rush_short, was.short) { return first }
  search.trim(effort.tries)
  search.best
}

fn Search.take_round(
  edit self,
  round: Int,
  idle: Candidate,
  tries: Int,
  varies_bays: Bool = false,
) {
  orders = @site.yard.orders
  average_order = F64(orders.sum(order => order.tons.units)) / 10.0 / F64(orders.size)

  // Every other round starts afresh, in case the best so far is in a rut.
  is_afresh = round % 2 == 1
  @anneal(if is_afresh { copy idle } else { copy @best }, tries, Round {
    hottest: max(average_order / 4.0, 10.0),
    coldest: 1.0,
    // Half the rounds hardly mind a change of screens, or they'd never make one for a small order.
    tons_a_change: if round % 4 < 2 { 3 } else { 30 },
    holds_rush: @is_drawn_away and not is_afresh,
    varies_bays,
  })
}

// A last, cold round trims what isn't needed.
fn Search.trim(edit self, tries: Int) {
  @anneal(copy @best, tries, Round {
    hottest: 0.5,
    coldest: 0.02,
    tons_a_change: 10,
    holds_rush: @is_drawn_away,
  })

  @drop_needless_wishes()
}

// An order is only kept waiting, or a bay emptied out of turn, if the plan would be worse
// otherwise.
fn Search.drop_needless_wishes(edit self) {
  for at in reverse 0..@best.outcome.recipe.emptyings.size {
    var recipe = copy @best.outcome.recipe
    _ = recipe.emptyings.remove(at)
    _ = @try_recipe(recipe)
  }

  @drop_waits_between(0, @best.outcome.recipe.waits.size)
}

// Most waits are needless, and a large yard has many, so they're tried all at once and then by
// halves.
fn Search.drop_waits_between(edit self, from: Int, to: Int) {
  claim @site == old @site

  if from == to { return }
  var recipe = copy @best.outcome.recipe
  recipe.waits.remove_range(from, to)
  candidate = Candidate.of(@site.follow(recipe), @usual)
  if candidate.score <= @best.score {
    @best = candidate
  } else if to - from > 1 {
    middle = (from + to) / 2
    @drop_waits_between(middle, to)
    @drop_waits_between(from, middle)
  }
}

fn Search.try_recipe(edit self, take recipe: Recipe) -> Candidate {
  candidate = Candidate.of(@site.follow(recipe), @usual)
  if candidate.score < @best.score { @best = candidate }
  candidate
}

fn Search.anneal(edit self, take start: Candidate, tries: Int, round: Round) {
  var current = start, spent = 0
  while spent < tries {
    temperature = round.hottest * (round.coldest / round.hottest).pow(F64(spent) / F64(tries))

    // A very long plan counts as several tries, so that an odd yard can't take minutes.
    spent += 1 + current.outcome.plan.steps.size / 100
    recipe = if round.varies_bays and @rng.chance(0.3) {
      moves.vary_bays(current.outcome, @site.start, edit @rng)
    } else {
      moves.vary(current.outcome, @site.start, edit @rng)
    }

    if recipe == current.outcome.recipe { continue }
    next = @try_recipe(recipe)
    if round.holds_rush and next.score.rush_short > current.score.rush_short { continue }
    loss = next.score.cost(round.tons_a_change) - current.score.cost(round.tons_a_change)
    if @rng.float() < (-loss / temperature).exp() { current = next }
  }

  if current.score.rush_short > @best.score.rush_short
      and current.score.cost(0) < @best.score.cost(0) {
    @is_drawn_away = true
  }
}
