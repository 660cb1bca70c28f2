// What the crew is told to do on one day.
import ../rules/plan { played }
import ../rules/steps { Step }
import ../rules/stone { Day }
import ../rules/yard { Yard }
import ./events { Event }
import ./timeline { Timeline }
import ./told

part sheet_proofs

// `setup` is none on a day with no runs.
pub data Sheet { setup: Size?, jobs: List<Event>, ends_with_sweep: Bool }

pub fn Sheet.of(timeline: Timeline, day: Day) -> Sheet {
  spec yard = timeline.plan.ledger.yard
  spec steps = timeline.plan.steps
  claim result.jobs == timeline.events.filter(event => event.day == day)

  // The machine is swept on each day that it's fed brick or mixed stone, and on no other.
  claim result.ends_with_sweep == feeds_brick_on(day, yard, steps)

  // Every run of the day is made on the setup that heads the sheet.
  claim every job in result.jobs {
    job.work is not :crushing(_) or job.before.setup == result.setup
  }

  proof brick_is_told(day, timeline.events, yard, steps)
  proof runs_share_a_setup(timeline.events, yard, steps)
  jobs = timeline.events.filter(event => event.day == day)
  Sheet {
    setup: jobs.last_where(job => job.work is :crushing(_))?.before.setup,
    ends_with_sweep: jobs.any(job => job.after.has_brick_inside),
    jobs,
  }
}

spec fn feeds_brick_on(day: Day, yard: Frozen<Yard>, steps: [Step]) -> Bool {
  last = steps.last() else return false
  earlier = steps[..steps.size - 1]
  feeds_brick_on(day, yard, earlier)
    or (last is :crush(run)
      and played(yard, earlier) is some(ledger)
      and ledger.day == day
      and ledger.is_brick_in(run.source))
}
