// Shows that a plan's steps do the same when the orders have more days. None of this is run.
part of plan

// Whether two ledgers agree on everything but their yards.
spec fn are_alike(a: Ledger, b: Ledger) -> Bool {
  (a.day, a.minutes, a.setup, a.has_brick_inside) == (b.day, b.minutes, b.setup, b.has_brick_inside)
    and a.piles == b.piles
    and a.stocks == b.stocks
    and a.deliveries == b.deliveries
    and a.counted == b.counted
    and (a.rejects, a.screen_changes) == (b.rejects, b.screen_changes)
}

proof fn step_ends_alike(a: Ledger, b: Ledger, step: Step) {
  require b.yard.has_just_more_days_than(a.yard.value) and are_alike(a, b)
  claim if after(a, step) is not none { after(b, step) is not none }
  claim if after(a, step) is some(x) and after(b, step) is some(y) {
    are_alike(x, y) and x.yard == a.yard and y.yard == b.yard
  }
}

proof fn steps_end_alike(a: Frozen<Yard>, b: Frozen<Yard>, steps: [Step]) {
  require b.has_just_more_days_than(a.value)
  claim if played(a, steps) is not none { played(b, steps) is not none }
  claim if played(a, steps) is some(x) and played(b, steps) is some(y) {
    are_alike(x, y) and x.yard == a and y.yard == b
  }

  last = steps.last() else return
  earlier = steps[..steps.size - 1]
  steps_end_alike(a, b, earlier)
  if played(a, earlier) is some(x) and played(b, earlier) is some(y) { step_ends_alike(x, y, last) }
}

proof fn refusal_is_final(yard: Frozen<Yard>, steps: [Step], count: Size) {
  require count <= steps.size and played(yard, steps[..count]) is none
  claim played(yard, steps) is none

  if count < steps.size { refusal_is_final(yard, steps[..steps.size - 1], count) }
}
