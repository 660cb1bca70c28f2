// Follows the brick and the setup through a day's events. None of this is run.
part of sheet

proof fn brick_is_told(day: Day, events: [Event], yard: Frozen<Yard>, steps: [Step]) {
  require played(yard, steps) is not none and told.tell_steps(events, yard, steps)
  decreases steps.size
  claim events.any(it => it.day == day and it.after.has_brick_inside)
    == feeds_brick_on(day, yard, steps)
  claim if played(yard, steps) is some(end) and end.day == day and end.has_brick_inside {
    feeds_brick_on(day, yard, steps)
  }

  last = steps.last() else return
  earlier = if last is :next_day { events } else { events[..events.size - 1] }
  brick_is_told(day, earlier, yard, steps[..steps.size - 1])
}

// A run takes time, and the setup can't be changed once the day has begun.
proof fn runs_share_a_setup(events: [Event], yard: Frozen<Yard>, steps: [Step]) {
  require played(yard, steps) is not none and told.tell_steps(events, yard, steps)
  decreases steps.size
  claim every a in events {
    every b in events {
      a.work is not :crushing(_)
        or b.work is not :crushing(_)
        or a.day != b.day
        or a.before.setup == b.before.setup
    }
  }

  claim if played(yard, steps) is some(end) {
    every it in events {
      Int(it.day) <= Int(end.day)
        and (it.work is not :crushing(_)
          or it.day != end.day
          or (end.minutes > 0 and it.before.setup == end.setup))
    }
  }

  last = steps.last() else return
  earlier = if last is :next_day { events } else { events[..events.size - 1] }
  runs_share_a_setup(earlier, yard, steps[..steps.size - 1])
}
