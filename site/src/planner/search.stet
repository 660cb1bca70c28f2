// Looks for the week's best plan by simulated annealing. It makes one small change to a recipe
// after another, and keeps those that help, along with some that don't while it's still early.
import random { Rng }
import ../rules/plan { Plan }
import ../rules/yard { Yard }
import ./follow { Outcome, Site }
import ./moves
import ./recipe { Recipe }
import ./score { Score }

// How hard to look. The same yard, effort and seed always give the same plan.
pub data Effort { rounds: Int, tries: Int, seed: Int = 0 }

data Candidate { outcome: Outcome, score: Score }

type Search { site: Site, best: Candidate, rng: Rng }

pub fn find_plan(yard: Yard, effort: Effort) -> Plan {
  site = Site(Frozen.of(yard))
  outcome = site.follow(Recipe.idle(yard))
  idle = Candidate { score: Score.of(outcome), outcome }
  if yard.orders.is_empty() { return idle.outcome.plan }

  var search = Search { site, best: idle, rng: random.new(effort.seed) }
  average_order = F64(yard.orders.sum(order => order.tons.units)) / 10.0 / F64(yard.orders.size)
  for round in 0..effort.rounds {
    // Every other round starts afresh, in case the best so far is in a rut.
    start = if round % 2 == 0 { copy search.best } else { copy idle }
    search.anneal(start, effort.tries, max(average_order / 4.0, 10.0), 1.0)
  }

  // A last, cold round trims what isn't needed.
  search.anneal(copy search.best, effort.tries, 0.5, 0.02)
  search.best.outcome.plan
}

fn Search.try_recipe(edit self, take recipe: Recipe) -> Candidate {
  outcome = @site.follow(recipe)
  candidate = Candidate { score: Score.of(outcome), outcome }
  if candidate.score < @best.score { @best = candidate }
  candidate
}

// The temperature is about how many tons a change may lose and still be kept.
fn Search.anneal(edit self, take start: Candidate, tries: Int, hottest: F64, coldest: F64) {
  var current = start, spent = 0
  while spent < tries {
    temperature = hottest * (coldest / hottest).pow(F64(spent) / F64(tries))

    // A very long plan counts as several tries, so that an odd yard can't take minutes.
    spent += 1 + current.outcome.plan.steps.size / 100
    recipe = moves.vary(current.outcome, edit @rng)
    if recipe == current.outcome.recipe { continue }
    next = @try_recipe(recipe)
    loss = next.score.cost() - current.score.cost()
    if @rng.float() < (-loss / temperature).exp() { current = next }
  }
}
