// When orders go short, finds out why by trying things: each remedy is one change to the yard, and
// the week is planned again with it.
import ../document { Week }
import ../report/standing { Standing }
import ../report/words
import ../rules/edits
import ../rules/plan { Plan, is_whole_week }
import ../rules/stone { Day, Tons, Weight, weight }
import ../rules/tally
import ../rules/yard { Bay, Pile, Rubble, Yard, max_hours }
import ./search { Effort }

type Remedy =
  | nothing
  | unpin(Day)
  | lift_limit
  | extra_bay
  | longer_days
  | more_rubble(Rubble)
  | later_day(Size)

// `week` has the changed yard and its plan, so that taking the advice gives just what it promised.
pub data Advice { label: Text, gain: Tons, screen_changes: Int, week: Week }

// Returns the remedies that fill more of the orders, with the best first.
pub fn advise(plan: Plan, effort: Effort) -> List<Advice> {
  proved require is_whole_week(plan.yard(), plan.steps)
  claim every advice in result { keeps_promise(advice, plan) }

  // None of it leaves the rush orders shorter.
  claim every advice in result {
    tally.rush_short(advice.week.yard, advice.week.steps)
      <= tally.rush_short(plan.yard(), plan.steps)
  }

  // Nor does it get its gain by cutting an order, or by letting brick into one.
  claim every advice in result { asks_the_same(advice.week.yard, plan.yard()) }

  var found = List<Advice>()
  for remedy in candidates(plan) {
    better = search.find_plan(with_remedy(plan, remedy), effort, previous: plan)
    if Standing.of(better).rush_short > Standing.of(plan).rush_short { continue }
    gain = plan.tons_short() - better.tons_short()

    // A few tons may only be the luck of the search, so they aren't put down to the remedy.
    if gain < min(plan.tons_short(), 20) or gain <= 0 { continue }
    if found.any(it => it.week.yard == plan.yard() and it.gain >= gain) { continue }
    found.push(Advice {
      label: label_of(remedy, better.yard()),
      gain,
      screen_changes: better.ledger.screen_changes,
      week: Week { yard: better.yard(), steps: better.steps },
    })
  }

  found.sort_by(advice => -advice.gain.units)
  found
}

// Its week passes the ledger, fills as many more tons as it says, and has the changes that it says.
spec fn keeps_promise(advice: Advice, plan: Plan) -> Bool {
  (yard, steps) = (advice.week.yard, advice.week.steps)
  is_whole_week(yard, steps)
    and advice.gain > 0
    and advice.gain.units == tally.short(plan.yard(), plan.steps) - tally.short(yard, steps)
    and advice.screen_changes == tally.screen_changes(yard, steps)
}

spec fn asks_the_same(yard: Yard, earlier: Yard) -> Bool {
  yard.orders.size == earlier.orders.size and every at, order in yard.orders {
    was = earlier.orders[at]
    (order.grade, order.needs_clean, order.tons, order.is_rush)
      == (was.grade, was.needs_clean, was.tons, was.is_rush)
  }
}

// Changing nothing comes first, so that no remedy gets the credit for what more searching finds.
fn candidates(plan: Plan) -> List<Remedy> {
  yard = plan.yard()
  var all: List<Remedy> = [:nothing]
  for day in Day.all {
    if yard.shift(day).pin != :free { all.push(:unpin(day)) }
  }

  if yard.max_screen_changes is not none { all.push(:lift_limit) }
  all.extend([:longer_days, :extra_bay, :more_rubble(:concrete), :more_rubble(:brick)])

  // Each try takes a while, so only the three orders that lack the most are moved.
  var movable = plan.short_orders().filter(at => yard.orders[at].last_day != :saturday)
  movable.sort_by(at => -plan.ledger.owed(at).units)
  movable.truncate(3)
  for at in movable { all.push(:later_day(at)) }
  all
}

fn with_remedy(plan: Plan, remedy: Remedy) -> Yard {
  var yard = copy plan.yard()
  match remedy {
    :nothing => {}
    :unpin(day) => yard.shifts[Int(day)].pin = :free
    :lift_limit => yard.max_screen_changes = none
    :extra_bay => {
      capacity = yard.bays.map(bay => bay.capacity).max() else 300
      edits.put_bay(edit yard, Bay { id: edits.new_id, name: edits.name_for_bay(yard), capacity })
    }
    :longer_days => for edit shift in yard.shifts {
      if shift.hours > 0 { shift.hours = min(shift.hours + 2, max_hours) }
    }
    :more_rubble(rubble) => {
      pile = Pile {
        id: edits.new_id,
        name: "Extra {rubble.name}",
        rubble,
        tons: rubble_for(plan.tons_short()),
      }

      edits.put_pile(edit yard, pile)
    }
    :later_day(at) => yard.orders[at].last_day =
      yard.orders[at].last_day.next() else panic("an order that's due on Saturday isn't moved")
  }

  yard
}

// A setup seldom makes less than a third of a size that it's meant for. This is in round hundreds.
fn rubble_for(short: Tons) -> Weight {
  Weight.units(min((3 * short.units).ceil_div(1000), 10_000) * 1000)
}

// `yard` already has the remedy.
fn label_of(remedy: Remedy, yard: Yard) -> Text {
  match remedy {
    :nothing => "Change nothing, and use a better plan that has turned up"
    :unpin(day) => "Unpin {day.label}"
    :lift_limit => "Lift the limit on screen changes"
    :extra_bay => "Add a bay that holds {weight(yard.bays[yard.bays.size - 1].capacity)}"
    :longer_days => "Crush for up to two more hours each working day"
    :more_rubble(rubble) =>
      "Bring in {weight(yard.piles[yard.piles.size - 1].tons)} more {rubble.name} by Monday"
    :later_day(at) => "Give {words.order_name(at, yard)} until {yard.orders[at].last_day.label}"
  }
}
