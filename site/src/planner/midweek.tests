// Planning the rest of a week that has begun.
import ../marking { mark }
import ../rules/brick_monday { ash_yard, birch }
import ./planner { plan_week }
import ./search { Effort }

const quick = Effort { rounds: 4, tries: 500 }

test "a clean order on Thursday leaves Monday's brick alone" {
  first = search.find_plan(ash_yard(), quick)
  expect first.steps[0] is :crush(run) and (run.source, run.lots) == (:pile(1), 12)
  expect first.steps[1] is :load(_) and first.steps[2..].all(step => step is :next_day)
  had = mark(first, :wednesday)
  var yard = copy had.yard
  yard.orders.push(birch())
  week = plan_week(yard, had, quick)
  expect week.steps[..5] == first.steps[..5]
  expect week.steps[5] is :crush(run) and (run.source, run.lots) == (:pile(0), 10)
  expect week.replay()?.tons_short() == 0
}
