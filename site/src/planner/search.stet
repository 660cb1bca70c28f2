// Looks for the week's best plan by simulated annealing. It makes one small change to a recipe
// after another, and keeps those that help, along with some that don't while it's still early.
//
// There are two stages. The first leaves the choice of bays to the usual rules, which suit most
// weeks. If orders are still short, the second also tries emptying bays out of turn.
import random { Rng }
import ../document { Week }
import ../rules/plan { Plan, is_whole_week }
import ../rules/yard { Yard }
import ./follow { Outcome, Site }
import ./moves
import ./recipe { Recipe }
import ./resume
import ./score { Score, rank }

// How hard to look in the first stage, of which the second takes a share. The same yard, effort and
// seed always give the same plan.
pub data Effort { rounds: Int, tries: Int, seed: Int = 0 }

// For the plan that follows every edit.
pub const usual_effort = Effort { rounds: 8, tries: 4000 }

// For the Replan button.
pub const long_effort = Effort { rounds: 24, tries: 6000 }

// A temperature is about how many tons a change to the recipe may lose and still be kept. If the
// round `holds_rush`, no change is kept that costs the rush orders anything.
data Round { tries: Int, hottest: F64, coldest: F64, tons_a_change: Int, holds_rush: Bool }

type Candidate { outcome: Outcome, score: Score }
  claim @score.is_true_of(@outcome.plan) and @outcome.plan.is_whole()

// `usual` has each day's setup in the plan that's being replaced, and is empty if there was none.
fn Candidate.of(take outcome: Outcome, usual: [Size?]) -> Candidate {
  proved require outcome.plan.is_whole()

  var days_moved = 0
  for day, setup in usual {
    if outcome.recipe.days[day].setup != setup { days_moved += 1 }
  }

  score = Score.of(outcome.plan, days_moved: days_moved, emptyings: outcome.recipe.emptyings.size)
  Candidate { score, outcome }
}

// `idle` crushes nothing, and is where a round starts afresh. `holds_rush` is passed on to the
// rounds that start from the best plan, and `watch_rush` says when it's set.
type Search {
  site: Site,
  usual: List<Size?>,
  idle: Candidate,
  best: Candidate,
  rng: Rng,
  holds_rush: Bool = false,
}
  claim @best.outcome.plan.ledger.yard == @site.yard

// The search starts from the `previous` plan, which may have been for a slightly different yard.
pub fn find_plan(yard: Yard, effort: Effort, previous: read Plan? = none) -> Plan {
  proved require if previous is some(had) { had.is_whole() }

  // The plan is for the yard that was asked about, and not for the previous plan's.
  claim result.yard() == yard and result.is_whole()

  // Replanning never gives a worse plan, wherever the previous one came from.
  claim if previous is some(had) and had.yard() == yard {
    rank(yard, result.steps) <= rank(yard, had.steps)
  }

  // Nor does giving orders more days.
  claim if previous is some(had) and yard.has_just_more_days_than(had.yard()) {
    rank(yard, result.steps) <= rank(had.yard(), had.steps)
  }

  // Nor does any other change after which the previous steps still keep the rules.
  claim if previous is some(had) and is_whole_week(yard, had.steps) {
    rank(yard, result.steps) <= rank(yard, had.steps)
  }

  had = previous else return search_from([], yard, effort).outcome.plan
  found = search_from(resume.recipes(had, yard), yard, effort)

  proof if yard.has_just_more_days_than(had.yard()) {
    plan.more_days_keep_the_week(had, yard)
    score.days_leave_rank_alone(had.yard(), yard, had.steps)
  }

  // A recipe can't repeat every plan, so what was found still has to beat the previous steps.
  kept = Week { yard, steps: had.steps }.replay() else return found.outcome.plan
  kept_score = Score.of(kept)

  // After a change, a tie goes to what was found, in which no order waits for nothing.
  is_kept = if had.yard() == yard { kept_score <= found.score } else { kept_score < found.score }
  if is_kept { kept } else { found.outcome.plan }
}

fn search_from(starts: [Recipe], yard: Yard, effort: Effort) -> Candidate {
  claim result.outcome.plan.yard() == yard

  site = Site(Frozen.of(yard))
  usual = if starts.first() is some(start) { start.days.map(day => day.setup) } else { [] }
  idle = Candidate.of(site.follow(Recipe.idle(yard)), usual)
  if yard.orders.is_empty() or yard.is_worked(:saturday) { return idle }

  var search = Search { site, usual, idle, best: idle, rng: random.new(effort.seed) }
  for start in starts { _ = search.try_recipe(start) }
  search.simplify_best()
  search.try_usual_bays(effort)
  if search.best.score.short > 0 { search.try_other_bays(effort) }
  search.best
}

fn Search.try_usual_bays(edit self, effort: Effort) {
  @explore(effort.rounds, effort.tries, moves.vary)
  @trim(effort.tries)
}

// What this stage finds is only kept if it changes the tons that are short.
fn Search.try_other_bays(edit self, effort: Effort) {
  first = copy @best
  @explore(effort.rounds / 2, effort.tries / 3, moves.vary_with_bays)
  (was, now) = (first.score, @best.score)
  if (now.rush_short, now.short) == (was.rush_short, was.short) {
    @best = first
  } else {
    @trim(effort.tries)
  }
}

// Hot rounds, which may wander far from where they start.
fn Search.explore(edit self, rounds: Int, tries: Int, vary: fn(Outcome, Plan, edit Rng) -> Recipe) {
  orders = @site.yard.orders
  average_order = F64(orders.sum(order => order.tons.units)) / 10.0 / F64(orders.size)
  for number in 0..rounds {
    // Every other round starts afresh, in case the best so far is in a rut.
    is_afresh = number % 2 == 1
    round = Round {
      tries,
      hottest: max(average_order / 4.0, 10.0),
      coldest: 1.0,
      // Half the rounds hardly mind changing screens, or they'd never do it for a small order.
      tons_a_change: if number % 4 < 2 { 3 } else { 30 },
      holds_rush: @holds_rush and not is_afresh,
    }

    ended = @anneal(if is_afresh { copy @idle } else { copy @best }, round, vary)
    @watch_rush(ended)
  }
}

// A cold round ends a stage, and trims what isn't needed.
fn Search.trim(edit self, tries: Int) {
  round = Round { tries, hottest: 0.5, coldest: 0.02, tons_a_change: 10, holds_rush: @holds_rush }
  ended = @anneal(copy @best, round, moves.vary)
  @watch_rush(ended)
  @simplify_best()
}

// The best plan is picked by its score, where one rush ton outranks any number of others. But a
// round is steered by cost, where it only outweighs some. So if a small rush order costs the others
// a lot, every round would give it up, and spend its tries on plans that can never be the best.
// Once a round has `ended` that way, those that start from the best plan hold its rush tons. Until
// then they're left free, since giving some up for a while is often the way to a better plan.
fn Search.watch_rush(edit self, ended: Score) {
  if ended.rush_short > @best.score.rush_short and ended.cost(0) < @best.score.cost(0) {
    @holds_rush = true
  }
}

// A bay is only emptied out of turn, or an order kept waiting, if the plan would be worse
// otherwise.
fn Search.simplify_best(edit self) {
  for at in reverse 0..@best.outcome.recipe.emptyings.size {
    var recipe = copy @best.outcome.recipe
    _ = recipe.emptyings.remove(at)
    _ = @try_recipe(recipe)
  }

  @drop_waits_between(0, @best.outcome.recipe.waits.size)
}

// Most waits are needless, and a large yard has many, so they're tried all at once and then by
// halves.
fn Search.drop_waits_between(edit self, from: Int, to: Int) {
  claim @site == old @site

  if from == to { return }
  var recipe = copy @best.outcome.recipe
  recipe.waits.remove_range(from, to)
  candidate = Candidate.of(@site.follow(recipe), @usual)
  if candidate.score <= @best.score {
    @best = candidate
  } else if to - from > 1 {
    middle = (from + to) / 2
    @drop_waits_between(middle, to)
    @drop_waits_between(from, middle)
  }
}

fn Search.try_recipe(edit self, take recipe: Recipe) -> Candidate {
  candidate = Candidate.of(@site.follow(recipe), @usual)
  if candidate.score < @best.score { @best = candidate }
  candidate
}

// Returns the score of the plan that the round ends on, which may be worse than the best.
fn Search.anneal(
  edit self,
  take start: Candidate,
  round: Round,
  vary: fn(Outcome, Plan, edit Rng) -> Recipe,
) -> Score {
  var current = start, spent = 0
  while spent < round.tries {
    temperature = round.hottest * (round.coldest / round.hottest).pow(F64(spent) / F64(round.tries))

    // A very long plan counts as several tries, so that an odd yard can't take minutes.
    spent += 1 + current.outcome.plan.steps.size / 100
    recipe = vary(current.outcome, @site.start, edit @rng)
    if recipe == current.outcome.recipe { continue }
    next = @try_recipe(recipe)
    if round.holds_rush and next.score.rush_short > current.score.rush_short { continue }
    loss = next.score.cost(round.tons_a_change) - current.score.cost(round.tons_a_change)
    if @rng.float() < (-loss / temperature).exp() { current = next }
  }

  current.score
}
