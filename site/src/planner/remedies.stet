// When orders go short, finds out why by trying things: each remedy is one change to the yard, and
// the week is planned again with it.
import ../document { Week }
import ../report/standing { Standing }
import ../report/words
import ../rules/edits
import ../rules/plan { Plan, is_whole_week }
import ../rules/stone { Day, Tons, Weight, weight }
import ../rules/tally
import ../rules/yard { Bay, Pile, Rubble, Yard, max_hours }
import ./rush { costs_rush_nothing, plan_rush_only, put_rush_first }
import ./search { Effort }

type Remedy =
  | nothing
  | unpin(Day)
  | lift_limit
  | extra_bay
  | longer_days
  | more_rubble(Rubble)
  | later_day(Size)

// `week` has the changed yard and its plan, so that taking the advice gives just what it promised.
pub data Advice { label: Text, gain: Tons, screen_changes: Int, week: Week }

// Returns the remedies that fill more of the orders, with the best first.
pub fn advise(plan: Plan, effort: Effort) -> List<Advice> {
  proved require is_whole_week(plan.yard(), plan.steps)
  claim every advice in result { keeps_promise(advice, plan) }

  // None of it leaves the rush orders shorter.
  claim every advice in result {
    tally.rush_short(advice.week.yard, advice.week.steps)
      <= tally.rush_short(plan.yard(), plan.steps)
  }

  // In its week too, the ordinary orders cost the rush orders nothing.
  claim every advice in result {
    if plan_rush_only(advice.week.yard) returns alone {
      costs_rush_nothing(advice.week.yard, advice.week.steps, alone.plan)
    }
  }

  // Nor does it get its gain by cutting an order, or by letting brick into one.
  claim every advice in result { asks_the_same(advice.week.yard, plan.yard()) }

  // It asks only for what can still be done.
  claim every advice in result { leaves_the_past(advice.week.yard, plan.yard()) }
  claim if plan.yard().is_worked(:saturday) { result.is_empty() }

  today = plan.yard().first_day_left() else return []
  var found = List<Advice>()
  for remedy in candidates(plan) {
    tried = search.find_plan(with_remedy(plan, remedy, today), effort, previous: plan)

    // Putting the rush orders first takes a while, so it's only done for what looks like advice.
    if not is_real_gain(tried, plan) { continue }
    better = put_rush_first(tried, effort)
    if not is_real_gain(better, plan) { continue }
    if Standing.of(better).rush_short > Standing.of(plan).rush_short { continue }
    gain = plan.tons_short() - better.tons_short()
    if found.any(it => it.week.yard == plan.yard() and it.gain >= gain) { continue }
    found.push(Advice {
      label: label_of(remedy, better.yard(), today),
      gain,
      screen_changes: better.ledger.screen_changes,
      week: Week { yard: better.yard(), steps: better.steps },
    })
  }

  found.sort_by(advice => -advice.gain.units)
  found
}

// A few tons may only be the luck of the search, so they aren't put down to the remedy.
fn is_real_gain(better: Plan, plan: Plan) -> Bool {
  gain = plan.tons_short() - better.tons_short()
  gain > 0 and gain >= min(plan.tons_short(), 20)
}

// Its week passes the ledger, fills as many more tons as it says, and has the changes that it says.
spec fn keeps_promise(advice: Advice, plan: Plan) -> Bool {
  (yard, steps) = (advice.week.yard, advice.week.steps)
  is_whole_week(yard, steps)
    and advice.gain > 0
    and advice.gain.units == tally.short(plan.yard(), plan.steps) - tally.short(yard, steps)
    and advice.screen_changes == tally.screen_changes(yard, steps)
}

spec fn asks_the_same(yard: Yard, earlier: Yard) -> Bool {
  yard.orders.size == earlier.orders.size and every at, order in yard.orders {
    was = earlier.orders[at]
    (order.grade, order.needs_clean, order.tons, order.is_rush)
      == (was.grade, was.needs_clean, was.tons, was.is_rush)
  }
}

// The worked days keep their steps, hours and pins, and what those steps name is as it was. No
// rubble arrives on one of them, and no order is moved to one.
spec fn leaves_the_past(yard: Yard, earlier: Yard) -> Bool {
  yard.worked == earlier.worked
    and (every day: Day {
      not earlier.is_worked(day) or yard.shift(day) == earlier.shift(day)
    })
    and yard.setups == earlier.setups
    and yard.bays.starts_with(earlier.bays)
    and yard.piles.starts_with(earlier.piles)
    and (every pile in yard.piles[earlier.piles.size..] { not earlier.is_worked(pile.arrives) })
    and yard.orders.size == earlier.orders.size
    and every at, order in yard.orders {
      order == earlier.orders[at] or not earlier.is_worked(order.last_day)
    }
}

// Changing nothing comes first, so that no remedy gets the credit for what more searching finds.
fn candidates(plan: Plan) -> List<Remedy> {
  claim every remedy in result {
    if remedy is :unpin(day) { not plan.yard().is_worked(day) }
  }

  yard = plan.yard()
  var all: List<Remedy> = [:nothing]
  for day in Day.all {
    if not yard.is_worked(day) and yard.shift(day).pin != :free { all.push(:unpin(day)) }
  }

  if yard.max_screen_changes is not none { all.push(:lift_limit) }
  all.extend([:longer_days, :extra_bay, :more_rubble(:concrete), :more_rubble(:brick)])

  // Each try takes a while, so only the three orders that lack the most are moved.
  var movable = plan.short_orders().filter(at => yard.orders[at].last_day != :saturday)
  movable.sort_by(at => -plan.ledger.owed(at).units)
  movable.truncate(3)
  for at in movable { all.push(:later_day(at)) }
  all
}

fn with_remedy(plan: Plan, remedy: Remedy, today: Day) -> Yard {
  proved require Int(today) == plan.yard().days_worked()
  proved require if remedy is :unpin(day) { not plan.yard().is_worked(day) }
  claim leaves_the_past(result, plan.yard()) and asks_the_same(result, plan.yard())

  var yard = copy plan.yard()
  match remedy {
    :nothing => {}
    :unpin(day) => yard.shifts[Int(day)].pin = :free
    :lift_limit => yard.max_screen_changes = none
    :extra_bay => {
      capacity = yard.bays.map(bay => bay.capacity).max() else 300
      edits.add_bay(edit yard, Bay { id: edits.new_id, name: edits.name_for_bay(yard), capacity })
    }
    :longer_days => for at, edit shift in yard.shifts {
      if at >= Int(today) and shift.hours > 0 { shift.hours = min(shift.hours + 2, max_hours) }
    }
    :more_rubble(rubble) => {
      pile = Pile {
        id: edits.new_id,
        name: "Extra {rubble.name}",
        rubble,
        tons: rubble_for(plan.tons_short()),
        arrives: today,
      }

      edits.add_pile(edit yard, pile)
    }
    :later_day(at) => {
      next =
        yard.orders[at].last_day.next() else panic("an order that's due on Saturday isn't moved")
      yard.orders[at].last_day = if next.is_before(today) { today } else { next }
    }
  }

  yard
}

// A setup seldom makes less than a third of a size that it's meant for. This is in round hundreds.
fn rubble_for(short: Tons) -> Weight {
  Weight.units(min((3 * short.units).ceil_div(1000), 10_000) * 1000)
}

// `yard` already has the remedy.
fn label_of(remedy: Remedy, yard: Yard, today: Day) -> Text {
  match remedy {
    :nothing => "Change nothing, and use a better plan that has turned up"
    :unpin(day) => "Unpin {day.label}"
    :lift_limit => "Lift the limit on screen changes"
    :extra_bay => "Add a bay that holds {weight(yard.bays[yard.bays.size - 1].capacity)}"
    :longer_days if today == :monday => "Crush for up to two more hours each working day"
    :longer_days => "Crush for up to two more hours each working day from {today.label}"
    :more_rubble(rubble) =>
      "Bring in {weight(yard.piles[yard.piles.size - 1].tons)} more {rubble.name} by {today.label}"
    :later_day(at) => "Give {words.order_name(at, yard)} until {yard.orders[at].last_day.label}"
  }
}
