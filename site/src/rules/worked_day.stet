// A worked day's jobs, each as it was planned and as it was done, and that evening's counts.
import json { Json }
import ./steps { Count, Load, Run, Step }
import ./stone { Day, Product, Quality, Tons, Weight }
import ./yields { Lots, tons_in }

pub data WorkedChange { setup: Size, is_done: Bool = true }

// A run has to keep the setup and the quality that it was planned with. `lots` is none if it wasn't
// done.
pub data WorkedRun { planned: Run, setup: Size, quality: Quality, lots: Lots? }

// A load has to keep its product. `planned` is 0 if it was added, and `tons` if it wasn't done.
pub data WorkedLoad { order: Size, bay: Size, product: Product, planned: Weight, tons: Weight }
  where planned > 0 or tons > 0

pub type Job = change(WorkedChange) | run(WorkedRun) | load(WorkedLoad)

pub data WorkedDay { day: Day, jobs: List<Job> = [], counts: List<Count> = [] }

pub WorkedChange is Json
pub WorkedRun is Json
pub WorkedLoad is Json
pub Job is Json
pub WorkedDay is Json

// Returns what was done, or none if the job wasn't.
pub fn Job.step(self) -> Step? {
  match self {
    :change(change) => if change.is_done { :fit(change.setup) } else { none }
    :run(run) => :crush(Run { ..run.planned, lots: try run.lots })
    :load(load) if load.tons == 0 => none
    :load(load) => :load(Load { order: load.order, bay: load.bay, tons: load.tons })
  }
}

pub fn Job.is_as_planned(self) -> Bool {
  match self {
    :change(change) => change.is_done
    :run(run) => run.lots == run.planned.lots
    :load(load) => load.tons == load.planned
  }
}

// Returns none for a change of setup.
pub fn Job.planned_tons(self) -> Tons? {
  match self {
    :change(_) => none
    :run(run) => tons_in(run.planned.lots)
    :load(load) => load.planned
  }
}

pub fn Job.is_added(self) -> Bool { self is :load(load) and load.planned == 0 }

pub fn WorkedDay.has_entries(self) -> Bool {
  not @counts.is_empty() or not @jobs.all(job => job.is_as_planned())
}

pub fn WorkedDay.steps(self) -> List<Step> {
  @jobs.filter_map(job => job.step()) + @counts.map(count => Step.count(count))
}
