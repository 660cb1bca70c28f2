// Changing the yard without changing the days that have been worked.
import ./happened
import ./report/events { Event }
import ./rules/plan { Plan }
import ./rules/steps { Conveyors, Count, Load, Run, Step }
import ./rules/stone { Day, Grade, Quality, Tons }
import ./rules/worked_day { WorkedChange, WorkedDay, WorkedLoad, WorkedRun }
import ./rules/yard { Feed, Shift, Stock, Worked, Yard }

// The first worked day that an edit would have changed.
pub data Rewrites { day: Day }

// Returns `edited` with the days that were worked in `yard`, if they'd be just as they were.
pub fn amend(yard: Yard, take edited: Yard) -> Yard {
  claim if succeeds { diary_of(result) == diary_of(yard) }

  // The edit goes through whole or not at all, and doesn't move the mark.
  claim if succeeds { result == Yard { ..old edited, worked: result.worked } }
  claim if succeeds { result.days_worked() == yard.days_worked() }
  claim if yard.worked is none { succeeds }

  // So the planner's promise about more days reaches the page.
  claim if succeeds and (old edited).has_just_more_days_than(yard) { result == old edited }

  edited.worked = copy yard.worked
  worked = yard.worked else return edited
  (was, now) = (Ids.of(yard), Ids.of(edited))
  if was != now {
    edited.worked = Worked {
      through: worked.through,
      steps: worked.steps.map(step => renumber(step, was, now)),
      entered: renumber_entries(worked.entered, was, edited),
    }
  }

  (before, after) = (diary_of(yard), diary_of(edited))
  if after != before {
    fail Rewrites { day: Day.all[before.common_prefix(after).size] }
  }

  edited
}

// What a worked day has to keep. It names things by their ids, which an edit never changes.
data Entry { shift: Shift, jobs: List<Job> }

data Job { start: Int, end: Int, work: Work }

type Work =
  | change(setup: Int, changes_screens: Bool)
  | run(setup: Int, feed: Feed, source: Int, tons: Tons, quality: Quality, made: List<(Int, Stock)>)
  | load(order: Int, bay: Int, stock: Stock)
  | count(bay: Int, found: Stock?)

// Returns an entry for each worked day, and stops at the first that can't be done.
fn diary_of(yard: Yard) -> List<Entry> {
  worked = yard.worked else return []
  var plan = Plan(Frozen.of(yard))
  for step in worked.steps {
    plan.add(step) catch _ { break }
  }

  day = plan.ledger.day
  is_done = plan.steps.size == worked.steps.size and not plan.ledger.skips_pin(day)
  all = events.events_of(plan)
  Day.all.filter(it => it.is_before(day) or (it == day and is_done)).map(it => Entry {
    shift: yard.shift(it),
    jobs: all.filter(event => event.day == it).map(event => job_of(event, yard)),
  })
}

fn job_of(event: Event, yard: Yard) -> Job {
  work: Work = match event.work {
    :change(change) => :change(yard.setups[change.setup].id, change.changes_screens)
    :crushing(run) => {
      setup = yard.setups[event.before.setup else panic("a plan's runs all have a setup")]
      source = match run.source {
        :pile(at) => yard.piles[at].id
        :bay(at) => yard.bays[at].id
      }

      made = run.outputs.map(output => (yard.bays[output.bay].id, output.stock))
      :run(setup.id, run.feed, source, run.tons, run.quality, made)
    }
    :loading(load) => :load(yard.orders[load.order].id, yard.bays[load.bay].id, load.stock)

    // What the bay was expected to hold may change, since a count is a weight and not a difference.
    :counting(count) =>
      :count(yard.bays[count.bay].id, if count.found.tons > 0 { count.found } else { none })
  }

  Job { start: event.start, end: event.end, work }
}

data Ids { piles: List<Int>, bays: List<Int>, setups: List<Int>, orders: List<Int> }

fn Ids.of(yard: Yard) -> Ids {
  Ids {
    piles: yard.piles.map(it => it.id),
    bays: yard.bays.map(it => it.id),
    setups: yard.setups.map(it => it.id),
    orders: yard.orders.map(it => it.id),
  }
}

// A step names things by their places in the lists, which shift when one is removed.
fn renumber(step: Step, was: Ids, now: Ids) -> Step {
  match step {
    :fit(at) => :fit(place(at, was.setups, now.setups))
    :crush(run) => :crush(renumber_run(run, was, now))
    :load(load) => :load(Load {
      ..load,
      order: place(load.order, was.orders, now.orders),
      bay: place(load.bay, was.bays, now.bays),
    })
    :count(count) => :count(renumber_count(count, was, now))
    :next_day => :next_day
  }
}

fn renumber_run(run: Run, was: Ids, now: Ids) -> Run {
  Run {
    ..run,
    source: match run.source {
      :pile(at) => :pile(place(at, was.piles, now.piles))
      :bay(at) => :bay(place(at, was.bays, now.bays))
    },
    conveyors: Conveyors {
      fines: run.conveyors.fines.map(at => place(at, was.bays, now.bays)),
      small: run.conveyors.small.map(at => place(at, was.bays, now.bays)),
      medium: run.conveyors.medium.map(at => place(at, was.bays, now.bays)),
      coarse: run.conveyors.coarse.map(at => place(at, was.bays, now.bays)),
    },
  }
}

fn renumber_count(count: Count, was: Ids, now: Ids) -> Count {
  Count { ..count, bay: place(count.bay, was.bays, now.bays) }
}

// A job that wasn't done goes along with its order, pile, bay or setup.
fn renumber_entries(entered: [WorkedDay], was: Ids, edited: Yard) -> List<WorkedDay> {
  now = Ids.of(edited)
  days = entered.map(day => WorkedDay {
    day: day.day,
    jobs: day.jobs
      .map(job => renumber_job(job, was, now))
      .filter(job => job.step() is not none or has_its_things(job, edited)),
    counts: day.counts.map(count => renumber_count(count, was, now)),
  })

  days.filter(day => day.has_entries())
}

fn renumber_job(job: worked_day.Job, was: Ids, now: Ids) -> worked_day.Job {
  match job {
    :change(change) =>
      :change(WorkedChange { ..change, setup: place(change.setup, was.setups, now.setups) })
    :run(run) => :run(WorkedRun {
      ..run,
      planned: renumber_run(run.planned, was, now),
      setup: place(run.setup, was.setups, now.setups),
    })
    :load(load) => :load(WorkedLoad {
      ..load,
      order: place(load.order, was.orders, now.orders),
      bay: place(load.bay, was.bays, now.bays),
    })
  }
}

fn has_its_things(job: worked_day.Job, yard: Yard) -> Bool {
  has_lost_a_bay = job is :run(run)
    and Grade.all.any(
      grade => run.planned.conveyors.bay_for(grade) is some(at) and at >= yard.bays.size
    )
  happened.is_in_yard(job, yard) and not has_lost_a_bay
}

// What has gone gets a place past the end of the list, so the ledger refuses any step that needs
// it.
fn place(at: Size, was: [Int], now: [Int]) -> Size {
  now.find_where(id => was.get(at) == id) else now.size
}
