import ./entries { ash_worked, with_entries, with_tons }
import ./report/sample_week { sample_plan }
import ./rules/samples { counted, load, order, small_yard, stock }

test "a mark records the plan's steps up to that evening, and leaves the plan as it is" {
  plan = sample_plan()
  (day, count) = each((Day.monday, 2), (:tuesday, 6), (:thursday, 10), (:saturday, 14))
  week = mark(plan, day)
  expect week.yard.worked == Worked { through: day, steps: plan.steps[..count] }
  expect week.steps == plan.steps
  expect Day.all.filter(it => week.yard.is_worked(it)) == Day.all[..Int(day) + 1]
}

test "a plan that stops early has idle days up to the mark" {
  var yard = Yard { ..small_yard(), orders: [order(31, 40, :clean, :medium)] }
  yard.bays[0].opening = stock(40, :clean, :medium)
  plan = Week { yard, steps: [load(0, 0, 40)] }.replay() else panic("the load keeps the rules")
  week = mark(plan, :wednesday)
  expect week.steps == [load(0, 0, 40), :next_day, :next_day]
  expect week.yard.worked == Worked { through: :wednesday, steps: week.steps }
}

test "taking the mark off leaves the yard as it was before" {
  plan = sample_plan()
  marked = mark(plan, :tuesday).replay() else panic("a marked week keeps the rules")
  expect mark(marked, none) == Week { yard: plan.yard(), steps: plan.steps }
}

test "the days that stay marked keep their entries, and those that are freed lose them" {
  corrected = with_tons(ash_worked(), :monday, [100, 50])
  yard =
    with_entries(corrected, :wednesday, told => told.counts = [counted(3, 45, :mixed, :coarse)])
  plan = Plan.so_far(Frozen.of(yard)) else panic("the entries keep the rules")
  expect mark(plan, :friday).yard.entered() == yard.entered()
  expect mark(plan, :tuesday).yard.entered() == corrected.entered()
  expect mark(plan, :tuesday).yard.worked?.steps == plan.steps[..3]
}
