import random
import ./entries { ash_worked, with_entries, with_tons, worked }
import ./happened
import ./marking { mark }
import ./planner/random_yards { random_plan, random_yard, with_more_days }
import ./planner/search { Effort }
import ./report/sample_week { sample_plan }
import ./rules/brick_monday { ash_yard }
import ./rules/edits
import ./rules/plan { Plan }
import ./rules/samples { counted, crush, load, stock }
import ./rules/yard { Bay, Order, Pile, Setup, Shift }
import ./rules/yields { Yield }

// Returns the day that an edit is refused for.
fn refusal(yard: Yard, make_change: fn(edit Yard)) -> Day? {
  var edited = copy yard
  make_change(edit edited)
  _ = amend(yard, edited) catch refused { return refused.day }
  none
}

test "an edit that Monday's jobs wouldn't survive is refused, and names Monday" {
  less_medium = Yield { fines: 0, small: 0, medium: 40, coarse: 50 }
  more_coarse = Yield { fines: 0, small: 0, medium: 50, coarse: 45 }
  yard = ash_worked()
  expect refusal(yard, it => _ = it.piles.remove(1)) == :monday
  expect refusal(yard, it => it.piles[1].rubble = :concrete) == :monday
  expect refusal(yard, it => it.piles[1].tons = 110) == :monday
  expect refusal(yard, it => it.piles[1].arrives = :tuesday) == :monday
  expect refusal(yard, it => it.orders.clear()) == :monday
  expect refusal(yard, it => it.orders[0].tons = 50) == :monday
  expect refusal(yard, it => it.orders[0].needs_clean = true) == :monday
  expect refusal(yard, it => it.setups[0].brick = less_medium) == :monday
  expect refusal(yard, it => it.setups[0].brick = more_coarse) == :monday
  expect refusal(yard, it => it.setups[0].tons_an_hour = 120) == :monday
  expect refusal(yard, it => it.bays[3].capacity = 40) == :monday
  expect refusal(yard, it => it.bays[3].opening = stock(5, :clean, :coarse)) == :monday
  expect refusal(yard, it => _ = it.bays.remove(1)) == :monday
  expect refusal(yard, it => edits.remove_setup(edit it, 21)) == :monday
  expect refusal(yard, it => it.fitted = 22) == :monday
}

test "an edit that leaves Monday's jobs as they were goes through" {
  yard = ash_worked()
  expect refusal(yard, it => it.piles[1].name = "Chimney") is none
  expect refusal(yard, it => it.piles[1].tons = 150) is none
  expect refusal(yard, it => edits.remove_setup(edit it, 22)) is none
  expect refusal(yard, it => it.setups[0].concrete = none) is none
  expect refusal(yard, it => it.setups[0].gap = 60) is none
  expect refusal(yard, it => it.setups[0].tons_an_hour = 101) is none  // It's still 72 minutes.
  expect refusal(yard, it => it.orders[0].tons = 80) is none
  expect refusal(yard, it => it.bays[3].capacity = 48) is none
  expect refusal(yard, it => it.screen_change_minutes = 30) is none
}

test "once what comes before them is removed, the jobs still have the same pile and bays" {
  var yard = ash_worked()
  _ = yard.piles.remove(0)
  yard.bays.retain(bay => bay.id == 12 or bay.id == 14)
  expect amend(ash_worked(), yard).worked?.steps
    == [crush(:pile(0), 12, 0, 1), load(0, 0, 60), :next_day, :next_day]
}

test "a twin doesn't stand in for the pile, the order or the setup that was used" {
  var yard = ash_worked()
  yard.piles.push(Pile { ..yard.piles[1], id: 3 })
  yard.orders.push(Order { ..yard.orders[0], id: 32 })
  yard.setups.push(Setup { ..yard.setups[0], id: 23 })
  expect refusal(yard, it => _ = it.piles.remove(1)) == :monday
  expect refusal(yard, it => _ = it.orders.remove(0)) == :monday
  expect refusal(yard, it => it.fitted = 23) == :monday
}

test "a worked day's hours and pin can't be changed, even if it had no jobs" (day: Day) {
  expected = if Int(day) <= 2 { some(day) } else { none }
  expect refusal(ash_worked(), it => it.shifts[Int(day)].hours = 9) == expected
  expect refusal(ash_worked(), it => it.shifts[Int(day)].pin = :setup(21)) == expected
}

test "the day that's named is the first that would change" {
  yard = mark(sample_plan(), :friday).yard
  expect refusal(yard, it => it.gap_change_minutes = 25) == :tuesday
  expect refusal(yard, it => it.orders[0].tons = 79) == :tuesday
  expect refusal(yard, it => it.piles[1].tons = 50) == :wednesday
  expect refusal(yard, it => it.screen_change_minutes = 60) == :friday
  expect refusal(yard, it => _ = it.orders.remove(1)) == :friday

  // Wednesday couldn't be done at all, but Monday would already be slower.
  expect refusal(yard, it => it.setups[0].tons_an_hour = 50) == :monday
}

test "stone that has been loaded can't turn out to have been of the other quality" {
  var yard = ash_yard()
  yard.bays[0].opening = stock(60, :mixed, :medium)
  marked = worked(yard, [load(0, 0, 60)], :monday)
  expect refusal(marked, it => it.bays[0].opening.product.quality = :clean) == :monday
}

test "a change of screens can't become a change of gap, though it takes as long" {
  yard = worked(Yard { ..ash_yard(), gap_change_minutes: 120 }, [:fit(1)], :monday)
  expect refusal(yard, it => it.setups[1].screens = :a) == :monday
  expect refusal(yard, it => edits.remove_setup(edit it, 21)) is none
}

test "a worked day that had no time for its pin isn't given the time, and keeps the pin" {
  var yard = ash_yard()
  yard.shifts[1] = Shift { hours: 1, pin: :setup(22) }
  marked = worked(yard, [], each(Day.tuesday, :friday))
  expect refusal(marked, it => it.screen_change_minutes = 60) == :tuesday
  expect refusal(marked, it => edits.remove_setup(edit it, 22)) == :tuesday
}

test "an edit has to respect the corrected tons, and not the planned ones" {
  yard = with_tons(ash_worked(), :monday, [80, 40])
  expect refusal(yard, it => (it.piles[1].tons, it.orders[0].tons) = (80, 40)) is none
  expect refusal(yard, it => it.piles[1].tons = 79.9) == :monday
  expect refusal(yard, it => it.orders[0].tons = 39.9) == :monday
}

test "an edit may change what a count gains or loses, but not its weight or its product" {
  var yard = ash_worked()
  yard.bays[2].opening = stock(20, :mixed, :small)
  yard = with_entries(yard, :tuesday, told => told.counts = [counted(2, 12, :mixed, :small)])
  expect refusal(yard, it => it.bays[2].opening.tons = each(0, 5, 30)) is none
  expect refusal(yard, it => it.bays[2].opening.product.quality = :clean) == :tuesday
  expect refusal(yard, it => it.bays[2].opening.product.grade = :fines) == :tuesday
  expect refusal(yard, it => it.bays[2] = Bay { id: 13, name: "Bay 3", capacity: 11.9 }) == :tuesday
  expect refusal(yard, it => _ = it.bays.remove(2)) == :tuesday
  emptied = with_entries(yard, :tuesday, told => told.counts[0].tons = 0)
  expect refusal(emptied, it => it.bays[2].opening.product.grade = :fines) is none
}

// Returns how many jobs are left on Monday after an edit, which has to go through.
fn jobs_left(yard: Yard, make_change: fn(edit Yard)) -> Int {
  var edited = copy yard
  make_change(edit edited)
  amended = amend(yard, edited) catch _ { panic("a job that wasn't done blocks no edit") }
  expect happened.has_sound_entries(amended)
  happened.worked_days(amended)[0].jobs.size
}

test "a job that wasn't done blocks no edit, and goes with its order, pile, bay or setup" {
  missed = with_tons(ash_worked(), :monday, [0, 0])
  expect jobs_left(missed, it => (it.piles[1].rubble, it.orders[0].needs_clean) = (:concrete, true))
    == 2
  expect jobs_left(missed, it => _ = it.bays.remove(0)) == 2
  expect jobs_left(missed, it => it.orders.clear()) == 1
  expect jobs_left(missed, it => _ = it.piles.remove(1)) == 1
  expect jobs_left(missed, it => _ = it.bays.remove(3)) == 1
  expect jobs_left(missed, it => _ = it.bays.remove(1)) == 0
  expect jobs_left(missed, it => edits.remove_setup(edit it, 21)) == 1
  struck = with_tons(worked(ash_yard(), [:fit(1)], :monday), :monday, [0])
  expect jobs_left(struck, it => edits.remove_setup(edit it, 21)) == 1
  expect jobs_left(struck, it => edits.remove_setup(edit it, 22)) == 0
}

// Gives one thing the values of one from another yard, or removes it.
fn any_edit(take yard: Yard, seed: Int) -> Yard {
  var rng = random.stream(seed, 4)
  other = random_yard(seed + 1)
  (pile, bay) = (rng.below(yard.piles.size), rng.below(yard.bays.size))
  (setup, order) = (rng.below(yard.setups.size), rng.below(yard.orders.size))
  match rng.below(11) {
    0 => _ = yard.piles.remove(pile)
    1 => _ = yard.bays.remove(bay)
    2 => _ = yard.orders.remove(order)
    3 => edits.remove_setup(edit yard, setup)
    4 => yard.piles[pile] = Pile { ..other.piles[0], id: pile }
    5 => yard.bays[bay] = Bay { ..other.bays[0], id: bay }
    6 => yard.orders[order] = Order { ..other.orders[0], id: order }
    7 => yard.setups[setup] = Setup { ..other.setups[0], id: setup }
    8 => yard.setups[setup].tons_an_hour += 1
    9 => yard.fitted = setup
    else => (yard.screen_change_minutes, yard.gap_change_minutes) = (60, 10)
  }

  yard
}

// What the crew did, by the ledgers on each side of each step. It shares no code with the diary.
fn deeds(plan: Plan, through: Day) -> List<Text> {
  var lines = List<Text>(), ledger = Plan(plan.ledger.yard).ledger
  yard = plan.yard()
  for step in plan.steps {
    was = copy ledger
    ledger.apply(step) catch _ { panic("a plan's steps have all passed the ledger") }
    if through.is_before(ledger.day) { break }
    lines.push("{ledger.day.name} {ledger.minutes} {ledger.rejects} {ledger.screen_changes}")
    if step is :fit(_) | :crush(_) and ledger.setup is some(at) {
      lines.push("setup {yard.setups[at].id}")
    }

    for at, pile in ledger.piles {
      fed = was.piles[at].tons - pile.tons
      if fed != 0 { lines.push("pile {pile.id} {pile.rubble.name} {fed}") }
    }

    for at, held in ledger.stocks {
      gain = held.tons - was.stocks[at].tons
      if gain != 0 {
        lines.push("bay {yard.bays[at].id} {held.product.label()} {gain}")
      }
    }

    for at, had in ledger.deliveries {
      if had != was.deliveries[at] {
        lines.push("order {yard.orders[at].id} {had.clean} {had.mixed}")
      }
    }
  }

  lines
}

test "after any edit that goes through, the new plan's worked days move the same stone" {
  seed = each(0..400)
  (first, through) = (random_plan(seed), Day.all[seed % 6])
  had = mark(first, through).replay() else panic("a marked week keeps the rules")
  yard = amend(had.yard(), any_edit(had.yard(), seed)) catch refused {
    // With the mark on the day before, the same edit goes through.
    expect not through.is_before(refused.day)
    earlier = mark(first, Day.all.last_where(day => day.is_before(refused.day))).yard
    expect refusal(earlier, it => it = any_edit(it, seed)) is none
    return
  }

  again = search.find_plan(yard, Effort { rounds: 1, tries: 30 }, previous: had)
  expect deeds(again, through) == deeds(had, through)
}

test "renaming, adding, more days and removing what wasn't used are never refused" (
  seed: u32,
  through: Day,
) {
  yard = mark(random_plan(seed), through).yard
  so_far = Plan.so_far(Frozen.of(yard)) else panic("a marked week keeps the rules")
  used = deeds(so_far, through).map(line => line.words().list()[..2].join(" "))
  var edited = with_more_days(yard, seed)
  edited.piles.retain(it => used.has("pile {it.id}"))
  edited.bays.retain(it => used.has("bay {it.id}"))
  edited.orders.retain(it => used.has("order {it.id}"))
  for edit pile in edited.piles { pile.name = "Renamed" }
  for edit bay in edited.bays { bay.name = "Renamed" }
  for edit setup in edited.setups { setup.name = "Renamed" }
  for edit order in edited.orders { (order.customer, order.is_rush) = ("Renamed", true) }
  edited.bays.push(Bay { id: 99, name: "New", capacity: 10 })
  edited.max_screen_changes = 0
  expect refusal(yard, it => it = copy edited) is none
}
