// Makes entries without the form.
import ./happened { enter, worked_days }
import ./marking { mark }
import ./rules/brick_monday { ash_yard }
import ./rules/plan { Plan }
import ./rules/samples { crush, load }
import ./rules/steps { Step }
import ./rules/stone { Day, Weight }
import ./rules/worked_day { WorkedDay }
import ./rules/yard { Yard }
import ./rules/yields { Lots, lots_in }

// Returns the yard with these steps marked as worked.
pub fn worked(yard: Yard, steps: [Step], through: Day) -> Yard {
  mark(Plan.replay(Frozen.of(yard), steps) else panic("the steps keep the rules"), through).yard
}

// Monday's medium went to Bay 2, and its coarse to Bay 4.
pub fn ash_worked() -> Yard {
  worked(ash_yard(), [crush(:pile(1), 12, 1, 3), load(0, 1, 60)], :wednesday)
}

pub fn with_entries(yard: Yard, day: Day, make_entries: fn(edit WorkedDay)) -> Yard {
  var told = copy worked_days(yard)[Int(day)]
  make_entries(edit told)
  enter(yard, told)
}

// Gives each of the day's jobs its tons. A change of setup is struck out by a 0.
pub fn with_tons(yard: Yard, day: Day, tons: [Weight]) -> Yard {
  with_entries(
    yard,
    day,
    told => for at, edit job in told.jobs {
      match edit job {
        :change(change) => change.is_done = tons[at] > 0
        :run(run) => run.lots = Lots.of(lots_in(tons[at]))
        :load(load) => load.tons = tons[at]
      }
    },
  )
}
