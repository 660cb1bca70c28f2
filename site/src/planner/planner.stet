// What the page asks of the planner. This module runs as Wasm, in a worker.
import ../document { Week }
import ../rules/plan { is_whole_week, keeps_worked_days }
import ../rules/yard { Yard }
import ./remedies { Advice }
import ./rush { costs_rush_nothing, plan_rush_only, put_rush_first }
import ./score { rank }
import ./search { Effort }

export fn plan_week(yard: Yard, previous: Week?, effort: Effort) -> Week {
  // What goes back to the page is for its yard, passes the ledger and skips no pin.
  claim result.yard == yard and is_whole_week(yard, result.steps)

  // The days that have been worked stay just as they were.
  claim keeps_worked_days(yard, result.steps)

  // It's no worse than a plan that the page had, if the yard is the same or only has more days.
  claim if previous is some(had)
      and is_whole_week(had.yard, had.steps)
      and yard.has_just_more_days_than(had.yard) {
    rank(yard, result.steps) <= rank(had.yard, had.steps)
  }

  // After any change, it's no worse than taking the same steps again, if they still keep the rules.
  claim if previous is some(had)
      and is_whole_week(had.yard, had.steps)
      and is_whole_week(yard, had.steps) {
    rank(yard, result.steps) <= rank(yard, had.steps)
  }

  // The ordinary orders cost the rush orders nothing.
  claim if plan_rush_only(yard) returns alone { costs_rush_nothing(yard, result.steps, alone.plan) }

  start = if previous is some(week) { week.replay() } else { none }
  found = search.find_plan(yard, effort, previous: start)
  Week { yard, steps: put_rush_first(found, effort).steps }
}

export fn advise(week: Week) -> List<Advice> {
  plan = week.replay() else panic("advice is only asked for on the plan that's shown")
  remedies.advise(plan, Effort { rounds: 4, tries: 2500, seed: 1 })
}
