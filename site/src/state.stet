// The yard and its plan, which are saved in the browser. The plan follows every change by itself.
import storage
import worker
import ./document { Document }
import ./example { example_yard }
import ./planner/planner
import ./report/timeline { Timeline }
import ./rules/plan { Plan }

live store = storage.slot("crusher", Document { yard: example_yard() })

pub live yard = @store.value.yard

live planned = @store.value.planned
live replayed = if @planned is some(week) { week.replay() } else { none }

// The plan on show, which is for the yard as it was until the planner has caught up.
pub live plan = @replayed else Plan(Frozen.of(@yard))
pub live timeline = Timeline.of(@plan)
pub live has_plan = @replayed is not none
pub live is_out_of_date = not @has_plan or @plan.yard() != @yard

task keep_planned {
  run while @is_out_of_date
  restart on @yard

  (current, previous) = (@yard, @planned)
  week = await worker.run(() => planner.plan_week(current, previous, planner.usual_effort))
    else panic("the planner couldn't be loaded")
  @store.change(document => if document.yard == week.yard { document.planned = copy week })
}
