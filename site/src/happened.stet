// Entering what really happened on a worked day.
import ./rules/days { steps_on, with_day }
import ./rules/ledger { Ledger }
import ./rules/steps { Refusal, Step, nights_in }
import ./rules/stone { Day, Weight }
import ./rules/worked_day { Job, WorkedChange, WorkedDay, WorkedLoad, WorkedRun }
import ./rules/yard { Worked, Yard }

// A job is named by its place in the day, and a count by its bay.
pub type Subject = job(Size) | count(Size) | pin

pub type Problem = breaks(Refusal) | other_setup | other_product | was_pinned

// The first thing in the worked days that couldn't have happened.
pub data Impossible { day: WorkedDay, subject: Subject, problem: Problem }

// Returns the yard with one worked day as it's `told`, if it and the later ones could then have
// happened.
pub fn enter(yard: Yard, told: WorkedDay) -> Yard {
  require yard.worked is some(had) and Int(told.day) <= nights_in(had.steps)

  // It changes nothing in the yard but the worked days, and doesn't move the mark.
  claim if succeeds { result == Yard { ..yard, worked: result.worked } }
  claim if succeeds { result.days_worked() == yard.days_worked() }

  // The day has just what was told, and every other day keeps its jobs' tons and its counts.
  claim if succeeds and yard.worked is some(was) and result.worked is some(now) {
    every day: Day {
      steps_on(Int(day), now.steps)
        == if day == told.day { told.steps()[..] } else { steps_on(Int(day), was.steps) }
    }
  }

  worked = yard.worked else panic("a day has been worked")
  var days = worked_days(yard)
  days[Int(told.day)] = told
  _ = play(yard, days)

  steps = with_day(told.day, told.steps(), worked.steps)
  entered = days.filter(day => day.has_entries())
  Yard { ..yard, worked: Worked { ..worked, steps, entered } }
}

// Returns each worked day. One that has no entries went just as it was planned.
pub fn worked_days(yard: Yard) -> List<WorkedDay> {
  worked = yard.worked else return []
  var days = Day.all[..yard.days_worked()].map(day => WorkedDay { day })
  var ledger = Ledger(Frozen.of(yard))
  for step in worked.steps {
    ledger.apply(step) catch _ { panic("a yard's worked days keep the rules") }
    days[Int(ledger.day)].jobs.push(as_planned(step, ledger) else continue)
  }

  for day in worked.entered { days[Int(day.day)] = day }
  days
}

fn as_planned(step: Step, after: Ledger) -> Job? {
  match step {
    :fit(setup) => :change(WorkedChange { setup })
    :crush(run) => :run(WorkedRun {
      planned: run,
      setup: after.setup else panic("a plan's runs all have a setup"),
      quality: if after.has_brick_inside { :mixed } else { :clean },
      lots: run.lots,
    })
    :load(load) => :load(WorkedLoad {
      order: load.order,
      bay: load.bay,
      product: after.stocks[load.bay].product,
      planned: Weight(load.tons),
      tons: Weight(load.tons),
    })
    :count(_) | :next_day => none
  }
}

// Returns the yard on the evening of the last of the days, which begin with Monday.
pub fn play(yard: Yard, days: [WorkedDay]) -> Ledger {
  var ledger = Ledger(Frozen.of(yard))
  for day in days {
    if day.day != :monday {
      ledger.apply(:next_day) catch _ { panic("the day before kept its pin") }
    }

    for at in 0..day.jobs.size { do_job(edit ledger, day, at) }
    for count in day.counts {
      take_step(edit ledger, :count(count), day, :count(count.bay))
    }

    if ledger.skips_pin(day.day) {
      fail Impossible { day, subject: :pin, problem: :breaks(:against_pin) }
    }
  }

  ledger
}

pub fn morning_of(yard: Yard, day: Day) -> Ledger {
  {
    var ledger = play(yard, worked_days(yard)[..Int(day)])
    if day != :monday { ledger.apply(:next_day) }
    ledger
  } catch _ {
    panic("a yard's worked days keep the rules")
  }
}

pub fn do_job(edit ledger: Ledger, day: WorkedDay, at: Size) {
  (job, subject) = (day.jobs[at], Subject.job(at))
  step = job.step() else {
    if job is not :change(_) or ledger.yard.shift(day.day).pin == :free { return }
    fail Impossible { day, subject, problem: :was_pinned }
  }

  if job is :run(run) and ledger.setup != run.setup {
    fail Impossible { day, subject, problem: :other_setup }
  }

  take_step(edit ledger, step, day, subject)
  has_its_product = match job {
    :change(_) => true
    :run(run) => ledger.has_brick_inside == (run.quality == :mixed)
    :load(load) => ledger.stocks[load.bay].product == load.product
  }

  if not has_its_product { fail Impossible { day, subject, problem: :other_product } }
}

fn take_step(edit ledger: Ledger, step: Step, day: WorkedDay, subject: Subject) {
  ledger.apply(step) catch refusal { fail Impossible { day, subject, problem: :breaks(refusal) } }
}

// Whether a file's entries are ones that `enter` could have made, and give just its worked steps.
// Those steps have to keep the rules.
pub fn has_sound_entries(yard: Yard) -> Bool {
  worked = yard.worked else return true
  if not worked.entered.all(day => yard.is_worked(day.day) and is_well_formed(day, yard)) {
    return false
  }

  days = worked_days(yard)
  _ = play(yard, days) catch _ { return false }
  worked.entered == days.filter(day => day.has_entries())
    and days.flat_map(day => [Step.next_day] + day.steps())[1..] == worked.steps
}

fn is_well_formed(day: WorkedDay, yard: Yard) -> Bool {
  day.jobs.all(job => is_in_yard(job, yard))
    and day.jobs == day.jobs.sorted_by(job => job.is_added())
    and Set.of(day.counts.map(count => count.bay)).size == day.counts.size
}

// The ledger never sees a job that wasn't done, but the page still names its things.
pub fn is_in_yard(job: Job, yard: Yard) -> Bool {
  match job {
    :change(change) => change.setup < yard.setups.size
    :run(run) => run.setup < yard.setups.size and match run.planned.source {
      :pile(at) => at < yard.piles.size
      :bay(at) => at < yard.bays.size
    }
    :load(load) => load.order < yard.orders.size and load.bay < yard.bays.size
  }
}
