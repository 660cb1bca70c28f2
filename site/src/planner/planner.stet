// What the page asks of the planner. This module runs as Wasm, in a worker.
import ../document { Week }
import ../rules/yard { Yard }
import ./remedies { Advice }
import ./search { Effort }

// Takes about half a second.
pub const usual_effort = Effort { rounds: 8, tries: 4000 }

pub const long_effort = Effort { rounds: 24, tries: 6000 }

export fn plan_week(yard: Yard, previous: Week?, effort: Effort) -> Week {
  start = if previous is some(week) { week.replay() } else { none }
  Week { yard, steps: search.find_plan(yard, effort, previous: start).steps }
}

export fn advise(week: Week) -> List<Advice> {
  plan = week.replay() else return []
  remedies.advise(plan, Effort { rounds: 4, tries: 2500, seed: 1 })
}
