// The worked days name piles, bays, setups and orders by their places in the yard's lists, and
// those shift when one is removed. This keeps each step and entry pointing at the same things.
import ./happened { is_in_yard }
import ./rules/steps { Conveyors, Count, Load, Run, Step }
import ./rules/stone { Grade }
import ./rules/worked_day { Job, WorkedChange, WorkedDay, WorkedLoad, WorkedRun }
import ./rules/yard { Worked, Yard }

// Returns the days that were `worked` in `yard`, numbered for the `edited` yard.
pub fn renumber(worked: Worked, yard: Yard, edited: Yard) -> Worked {
  places = Places { was: Ids.of(yard), now: Ids.of(edited) }
  if places.was == places.now { return worked }
  days = worked.entered.map(day => WorkedDay {
    day: day.day,
    jobs: day.jobs.map(job => places.job(job)).filter(job => is_kept(job, edited)),
    counts: day.counts.map(count => places.count(count)),
  })

  Worked {
    through: worked.through,
    steps: worked.steps.map(step => places.step(step)),
    entered: days.filter(day => day.has_entries()),
  }
}

// A job that wasn't done goes along with its order, pile, bay or setup.
//
// An edit asks more here than a file has to meet. `is_in_yard` covers only what the page names, so
// a file opens even if such a run would have filled a bay that isn't there. But an edit mustn't
// leave a run pointing just past the last bay, or it would point at the next bay that's added.
fn is_kept(job: Job, edited: Yard) -> Bool {
  was_done = job.step() is not none
  was_done or (is_in_yard(job, edited) and not tips_into_lost_bay(job, edited))
}

fn tips_into_lost_bay(job: Job, edited: Yard) -> Bool {
  :run(run) = job else return false
  Grade.all.any(
    grade => run.planned.conveyors.bay_for(grade) is some(at) and at >= edited.bays.size
  )
}

data Ids { piles: List<Int>, bays: List<Int>, setups: List<Int>, orders: List<Int> }

fn Ids.of(yard: Yard) -> Ids {
  Ids {
    piles: yard.piles.map(it => it.id),
    bays: yard.bays.map(it => it.id),
    setups: yard.setups.map(it => it.id),
    orders: yard.orders.map(it => it.id),
  }
}

// Each method takes something as it was numbered before the edit, and returns it as it is after.
data Places { was: Ids, now: Ids }

fn Places.step(self, step: Step) -> Step {
  match step {
    :fit(setup) => :fit(@setup(setup))
    :crush(run) => :crush(@run(run))
    :load(load) => :load(Load { ..load, order: @order(load.order), bay: @bay(load.bay) })
    :count(count) => :count(@count(count))
    :next_day => :next_day
  }
}

fn Places.job(self, job: Job) -> Job {
  match job {
    :change(change) => :change(WorkedChange { ..change, setup: @setup(change.setup) })
    :run(run) => :run(WorkedRun { ..run, planned: @run(run.planned), setup: @setup(run.setup) })
    :load(load) => :load(WorkedLoad { ..load, order: @order(load.order), bay: @bay(load.bay) })
  }
}

fn Places.run(self, run: Run) -> Run {
  Run {
    ..run,
    source: match run.source {
      :pile(at) => :pile(@pile(at))
      :bay(at) => :bay(@bay(at))
    },
    conveyors: Conveyors {
      fines: run.conveyors.fines.map(at => @bay(at)),
      small: run.conveyors.small.map(at => @bay(at)),
      medium: run.conveyors.medium.map(at => @bay(at)),
      coarse: run.conveyors.coarse.map(at => @bay(at)),
    },
  }
}

fn Places.count(self, count: Count) -> Count { Count { ..count, bay: @bay(count.bay) } }

fn Places.pile(self, at: Size) -> Size { place(at, @was.piles, @now.piles) }
fn Places.bay(self, at: Size) -> Size { place(at, @was.bays, @now.bays) }
fn Places.setup(self, at: Size) -> Size { place(at, @was.setups, @now.setups) }
fn Places.order(self, at: Size) -> Size { place(at, @was.orders, @now.orders) }

// What has gone gets a place past the list's end, so the ledger refuses any step that needs it.
fn place(at: Size, was: [Int], now: [Int]) -> Size {
  now.find_where(id => was.get(at) == id) else now.size
}
