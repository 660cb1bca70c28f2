// A short plan whose figures are easy to reckon by hand. None of its days is marked as worked.
import ../rules/plan { Plan }
import ../rules/samples { counted, crush, load, order, small_yard }
import ../rules/steps { Step }
import ../rules/yard { Worked, Yard }

// Monday:    100 t of concrete makes 40 t of medium in bay 1 and 50 t of coarse in bay 2, and 30 t
//            of the medium is collected.
// Tuesday:   after a change of gap, the coarse is crushed again into 40 t of medium and 10 t of
//            coarse, and 50 t of medium is collected, which empties bay 1.
// Wednesday: after a change of gap, 60 t of brick makes 30 t of medium in bay 1 and 18 t of coarse
//            in bay 3.
// Friday:    the screens are changed, and 10 t of the mixed coarse is collected.
pub fn sample_plan() -> Plan {
  yard = Yard {
    ..small_yard(),
    orders: [order(31, 80, :clean, :medium), order(32, 25, :mixed, :coarse)],
  }

  steps = [
    crush(:pile(0), 10, 0, 1), load(0, 0, 30), :next_day,
    :fit(1), crush(:bay(1), 5, 0, 1), load(0, 0, 50), :next_day,
    :fit(0), crush(:pile(1), 6, 0, 2), :next_day,
    :next_day,
    :fit(2), load(1, 2, 10), :next_day,
  ]
  Plan.replay(Frozen.of(yard), steps) else panic("the sample plan keeps the rules")
}

// That plan's Monday leaves 10 t of clean medium in bay 1 and 50 t of clean coarse in bay 2.
// They're counted as 7 t, and as 50 t with brick in it, and 12 t of small turns up in bay 4.
pub fn counted_plan() -> Plan {
  counts = [
    counted(0, 7, :clean, :medium),
    counted(1, 50, :mixed, :coarse, found_brick: true),
    counted(3, 12, :mixed, :small),
  ]
  steps = sample_plan().steps[..2] + counts.map(count => Step.count(count))
  yard = Yard { ..sample_plan().yard(), worked: Worked { through: :monday, steps } }
  Plan.so_far(Frozen.of(yard)) else panic("the counts keep the rules")
}
