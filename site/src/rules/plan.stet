// A week's steps, with the yard that they leave behind.
import ./allowed { may_end_week, skips_pin }
import ./ledger { Delivery, Ledger }
import ./steps { Step }
import ./stone { Day, Tons }
import ./tally
import ./yard { Yard }

part plan_proofs

// The only way to add a step is to get it past the ledger, so any Plan keeps the rules.
pub type Plan { pub readonly steps: List<Step> = [], pub readonly ledger: Ledger }
  claim played(@ledger.yard, @steps) == some(@ledger)
  claim Int(@ledger.day) == @steps.count(step => step is :next_day)
  // The ledger's count of screen changes is right, and so is what it says that each order has had.
  claim @ledger.screen_changes == tally.screen_changes(@ledger.yard.value, @steps)
  claim tally.screens_after(@ledger.yard.value, @steps)
    == if @ledger.setup is some(at) { some(@ledger.yard.setups[at].screens) } else { none }
  claim every at, delivery in @ledger.deliveries {
    delivery.clean.units + delivery.mixed.units == tally.loaded_for(at, @steps)
  }

// The ledger that some steps leave, if it accepts them all.
pub spec fn played(yard: Frozen<Yard>, steps: [Step]) -> Ledger? {
  last = steps.last() else return Ledger(yard)
  after(try played(yard, steps[..steps.size - 1]), last)
}

// Whether the ledger accepts all the steps, the week may end with them, and they leave the worked
// days alone.
pub spec fn is_whole_week(yard: Yard, steps: [Step]) -> Bool {
  played(Frozen.of(yard), steps) is some(end)
    and may_end_week(end)
    and keeps_worked_days(yard, steps)
}

// Whether the steps begin with just those that were worked, and add none to the last of their days.
pub spec fn keeps_worked_days(yard: Yard, steps: [Step]) -> Bool {
  worked = yard.worked else return true
  steps.starts_with(worked.steps)
    and worked.steps.count(step => step is :next_day) == Int(worked.through)
    and (steps.size == worked.steps.size or steps[worked.steps.size] is :next_day)
}

pub spec fn leads_to(start: Ledger, step: Step, end: Ledger) -> Bool {
  after(start, step) == some(end)
}

// A proof can't make a call that edits its argument, so this makes it on a copy.
fn after(take ledger: Ledger, step: Step) -> Ledger? {
  ledger.apply(step) catch _ { return none }
  ledger
}

pub fn Plan.new(yard: Frozen<Yard>) -> Plan { Plan { ledger: Ledger(yard) } }

pub fn Plan.add(edit self, step: Step) {
  claim if succeeds { @steps == old @steps + [step] } else { identical(self, old self) }

  @ledger.apply(step)
  @steps.push(step)
}

// Returns none if any of the steps breaks a rule, as saved ones might.
pub fn Plan.replay(yard: Frozen<Yard>, steps: [Step]) -> Plan? {
  claim if result is some(plan) { plan.ledger.yard == yard and plan.steps == steps }
  claim (result is none) == (played(yard, steps) is none)

  var plan = Plan(yard)
  for at, step in steps {
    plan.add(step) catch _ {
      proof refusal_is_final(yard, steps, at + 1)
      return none
    }
  }

  plan
}

// Returns the plan as far as it has been worked, or none if those days break a rule.
pub fn Plan.so_far(yard: Frozen<Yard>) -> Plan? {
  claim if result is some(plan) { plan.ledger.yard == yard and plan.is_just_the_worked_days() }

  worked = yard.worked else return Plan(yard)
  plan = try Plan.replay(yard, worked.steps)
  if plan.ledger.day != worked.through or plan.ledger.skips_pin(worked.through) { return none }
  plan
}

pub spec fn Plan.is_just_the_worked_days(self) -> Bool {
  worked = @ledger.yard.worked else return @ledger.day == :monday and @ledger.minutes == 0
  @steps == worked.steps
    and @ledger.day == worked.through
    and not skips_pin(@ledger, worked.through)
}

// More days for the orders never rule out a step.
pub proof fn more_days_keep_the_week(plan: Plan, yard: Yard) {
  require yard.has_just_more_days_than(plan.yard()) and plan.is_whole()
  claim is_whole_week(yard, plan.steps)

  steps_end_alike(plan.ledger.yard, Frozen.of(yard), plan.steps)
}

pub spec fn Plan.is_whole(self) -> Bool {
  may_end_week(@ledger) and keeps_worked_days(@yard(), @steps)
}

pub fn Plan.yard(self) -> read Yard { @ledger.yard.value }

// Returns what each order has had by the end of a day.
pub fn Plan.deliveries_by(self, day: Day) -> List<Delivery> { @ledger_by(day).deliveries }

// Returns the yard as it stands at the end of a day.
pub fn Plan.ledger_by(self, day: Day) -> Ledger {
  var ledger = Ledger(@ledger.yard)
  for step in @steps {
    if ledger.day == day and step is :next_day { break }
    ledger.apply(step) catch _ { panic("a plan's steps have all passed the ledger") }
  }

  ledger
}

// Returns the orders that aren't filled, by their positions.
pub fn Plan.short_orders(self) -> List<Size> {
  List.filled_by(@yard().orders.size, at => Size(at)).filter(at => @ledger.owed(at) > 0)
}

pub fn Plan.tons_short(self) -> Tons {
  claim result.units == tally.short(@yard(), @steps)

  @short_orders().sum(at => @ledger.owed(at))
}
