import ./entries { ash_worked, with_entries, with_tons, worked }
import ./rules/brick_monday { ash_yard }
import ./rules/samples { counted, crush, load, order, stock }
import ./rules/steps { Count }
import ./rules/yard { Setup }

fn refusal(make_entries: fn() -> Yard fails Impossible) -> (Day, Subject, Problem)? {
  _ = make_entries() catch it { return (it.day.day, it.subject, it.problem) }
  none
}

fn with_count(yard: Yard, day: Day, count: Count) -> Yard {
  with_entries(yard, day, told => told.counts = [count])
}

test "corrected tons become the day's steps, and putting them back leaves no trace" {
  corrected = with_tons(ash_worked(), :monday, [80, 0])
  expect corrected.worked?.steps == [crush(:pile(1), 8, 1, 3), :next_day, :next_day]
  expect with_tons(corrected, :monday, [120, 60]) == ash_worked()
}

test "the first job or count that couldn't have happened is named, on whichever day" {
  yard = with_count(ash_worked(), :wednesday, counted(1, 12, :mixed, :small))
  expect refusal(() => with_tons(yard, :monday, [130, 70]))
    == (:monday, :job(0), :breaks(:not_there))
  expect refusal(() => with_tons(yard, :monday, [80, 60]))
    == (:monday, :job(1), :breaks(:not_there))

  // Medium would be left in the bay where the small was counted.
  expect refusal(() => with_tons(yard, :monday, [120, 50]))
    == (:wednesday, :count(1), :breaks(:other_product))
}

test "a count stands when the run that filled its bay turns out not to have been done" {
  count = counted(3, 45, :mixed, :coarse)
  yard = with_tons(with_count(ash_worked(), :wednesday, count), :monday, [0, 0])
  expect yard.worked?.steps == [:next_day, :next_day, :count(count)]
}

// Bay 1 has 50 t of clean medium, and Monday to Wednesday are worked.
fn clean_stock(steps: [Step]) -> Yard {
  var yard = ash_yard()
  yard.bays[0].opening = stock(50, :clean, :medium)
  yard.orders[0].last_day = :friday
  worked(yard, steps, :wednesday)
}

test "brick can't be found in stone that a later day loaded or counted as clean" {
  brick = counted(0, 50, :mixed, :medium, found_brick: true)
  loaded = clean_stock([:next_day, load(0, 0, 20)])
  expect refusal(() => with_count(loaded, :monday, brick)) == (:tuesday, :job(0), :other_product)
  weighed = with_count(clean_stock([]), :tuesday, counted(0, 45, :clean, :medium))
  expect refusal(() => with_count(weighed, :monday, brick))
    == (:tuesday, :count(0), :breaks(:other_product))
}

test "nor can it be taken back once the stone has been loaded as mixed" {
  missed = with_tons(clean_stock([:next_day, load(0, 0, 20)]), :tuesday, [0])
  found = with_count(missed, :monday, counted(0, 50, :mixed, :medium, found_brick: true))

  // The load that was planned was of clean stone, so it can't be put back.
  expect refusal(() => with_tons(found, :tuesday, [20])) == (:tuesday, :job(0), :other_product)
  product = stock(0, :mixed, :medium).product
  added = Job.load(WorkedLoad { order: 0, bay: 0, product, planned: 0, tons: 20 })
  loaded = with_entries(found, :tuesday, told => told.jobs.push(added))
  expect refusal(() => with_entries(loaded, :monday, told => told.counts.clear()))
    == (:tuesday, :job(1), :other_product)
}

test "concrete that followed brick doesn't become clean, in one step or in two" {
  yard = worked(ash_yard(), [crush(:pile(1), 2, 0, 1), crush(:pile(0), 2, 2, 3)], :monday)
  start = each(yard, with_tons(yard, :monday, [0, 0]))
  expect refusal(() => with_tons(start, :monday, [0, 20])) == (:monday, :job(1), :other_product)
}

test "a run can't move to another setup, even one that makes the same, in one step or in two" {
  var yard = ash_yard()
  yard.setups[1] = Setup { ..yard.setups[0], id: 22, screens: :b }
  marked = worked(yard, [:fit(1), :next_day, crush(:pile(0), 2, 0, 1)], :tuesday)
  expect refusal(() => with_tons(marked, :monday, [0])) == (:tuesday, :job(0), :other_setup)
  struck = with_tons(with_tons(marked, :tuesday, [0]), :monday, [0])
  expect refusal(() => with_tons(struck, :tuesday, [20])) == (:tuesday, :job(0), :other_setup)
}

test "a change can't be struck out if its own day's pin or a later one needs it" {
  var yard = ash_yard()
  (pinned, subject, problem) =
    each((Day.monday, Subject.job(0), Problem.was_pinned), (:tuesday, :pin, :breaks(:against_pin)))
  yard.shifts[Int(pinned)].pin = :setup(22)
  expect refusal(() => with_tons(worked(yard, [:fit(1)], :tuesday), :monday, [0]))
    == (pinned, subject, problem)
}

test "once a change is struck out, the change back takes no time and isn't a screen change" {
  yard = worked(ash_yard(), [:fit(1), :next_day, :fit(0), crush(:pile(0), 10, 0, 1)], :tuesday)
  struck = with_tons(yard, :monday, [0])
  evening = play(struck, worked_days(struck))
  expect evening.screen_changes == 0 and evening.minutes == 60
}
