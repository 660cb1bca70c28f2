// Marking the days that the crew has worked.
import ./document { Week }
import ./rules/plan { Plan, keeps_worked_days }
import ./rules/steps { Step, nights_in, steps_through }
import ./rules/stone { Day }
import ./rules/yard { Worked, Yard }

// Returns the plan's week, with `through` and the days before it worked just as the plan has them.
// Days that this frees lose their entries, and have to be planned again.
pub fn mark(plan: Plan, through: Day?) -> Week {
  // Marking changes no job, and nothing in the yard but the mark.
  claim jobs_in(result.steps) == jobs_in(plan.steps) and result.steps.starts_with(plan.steps)
  claim result.yard == Yard { ..plan.yard(), worked: result.yard.worked }

  // What's recorded is the plan's own steps, for just those days.
  claim result.yard.worked?.through == through and keeps_worked_days(result.yard, result.steps)

  // The days that stay marked keep their entries, and no other has any.
  claim if result.yard.worked is some(worked) {
    worked.entered == plan.yard().entered().filter(it => result.yard.is_worked(it.day))
  }

  day = through else return Week { yard: Yard { ..plan.yard(), worked: none }, steps: plan.steps }

  // A saved plan may stop before the day.
  var steps = copy plan.steps
  while nights_in(steps) < Int(day) { steps.push(:next_day) }
  entered = plan.yard().entered().filter(it => not day.is_before(it.day))
  worked = Worked { through: day, steps: steps_through(day, steps), entered }
  Week { yard: Yard { ..plan.yard(), worked }, steps }
}

spec fn jobs_in(steps: [Step]) -> [Step] { steps.filter(step => step is not :next_day) }
