// What the crew is told to do on one day.
import ../rules/plan { played }
import ../rules/steps { Step }
import ../rules/stone { Day, Tons }
import ../rules/yard { Yard }
import ./events { Event }
import ./timeline { Timeline }
import ./told
import ./words

part sheet_proofs

// `setup` is none on a day with no runs.
pub data Sheet { setup: Size?, jobs: List<Event>, ends_with_sweep: Bool }

pub fn Sheet.of(timeline: Timeline, day: Day) -> Sheet {
  spec yard = timeline.plan.ledger.yard
  spec steps = timeline.plan.steps
  claim result.jobs == timeline.events.filter(event => event.day == day)

  // The machine is swept on each day that it's fed brick or mixed stone, and on no other.
  claim result.ends_with_sweep == feeds_brick_on(day, yard, steps)

  // Every run of the day is made on the setup that heads the sheet.
  claim every job in result.jobs {
    job.work is not :crushing(_) or job.before.setup == result.setup
  }

  proof brick_is_told(day, timeline.events, yard, steps)
  proof runs_share_a_setup(timeline.events, yard, steps)
  jobs = timeline.events.filter(event => event.day == day)
  Sheet {
    setup: jobs.last_where(job => job.work is :crushing(_))?.before.setup,
    ends_with_sweep: jobs.any(job => job.after.has_brick_inside),
    jobs,
  }
}

// `planned` is there only if it differs from what was done, and is 0 for a load that was added. A
// change of setup has no tons.
pub type Line = done(job: Event, planned: Tons?) | not_done(name: Text, planned: Tons?)

// Returns the sheet's jobs, with what had been planned on a day that went otherwise.
pub fn Sheet.lines(self, yard: Yard, day: Day) -> List<Line> {
  // No job is left out, and none is told as done that wasn't.
  claim result.filter_map(line => done_in(line)) == @jobs

  entered = yard.entered().first_where(it => it.day == day)?.jobs else []
  names = words.job_names(entered, yard)
  var lines = List<Line>(), done = 0
  for at, job in entered {
    if job.step() is none {
      lines.push(:not_done(words.capitalized(names[at]), job.planned_tons()))
    } else {
      lines.push(:done(@jobs[done], if job.is_as_planned() { none } else { job.planned_tons() }))
      done += 1
    }
  }

  lines + @jobs[done..].map(job => Line.done(job, none))
}

spec fn done_in(line: Line) -> Event? {
  if line is :done(job, _) { job } else { none }
}

spec fn feeds_brick_on(day: Day, yard: Frozen<Yard>, steps: [Step]) -> Bool {
  last = steps.last() else return false
  earlier = steps[..steps.size - 1]
  feeds_brick_on(day, yard, earlier)
    or (last is :crush(run)
      and played(yard, earlier) is some(ledger)
      and ledger.day == day
      and ledger.is_brick_in(run.source))
}
