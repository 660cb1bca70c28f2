// One day's part of a week's steps.
import ./steps { Step, steps_through }
import ./stone { Day }

spec fn nights(steps: [Step]) -> Int { steps.count(step => step is :next_day) }

// The steps that are taken after just so many nights.
pub spec fn steps_on(day: Int, steps: [Step]) -> [Step] {
  last = steps.last() else return []
  earlier = steps[..steps.size - 1]
  if last is :next_day or nights(earlier) != day { return steps_on(day, earlier) }
  steps_on(day, earlier) + [last]
}

// Returns the week with `jobs` in place of one day's steps.
pub fn with_day(day: Day, jobs: [Step], week: [Step]) -> List<Step> {
  proved require nights(jobs) == 0 and Int(day) <= nights(week)
  claim every other: Day {
    steps_on(Int(other), result) == if other == day { jobs } else { steps_on(Int(other), week) }
  }

  evening = steps_through(day, week)
  morning = evening.find_last_where(step => step is :next_day).map(at => at + 1) else 0
  (before, was, after) = (week[..morning], evening[morning..], week[evening.size..])
  prove week == before + was + after and evening == before + was
  prove every other: Day {
    steps_on(Int(other), before + jobs + after)
      == if other == day { jobs } else { steps_on(Int(other), week) }
  } by {
    middle_is_one_day(Int(other), before, was, after)
  }

  before + jobs + after
}

proof fn middle_is_one_day(day: Int, before: [Step], jobs: [Step], after: [Step]) {
  require nights(jobs) == 0
  require before.is_empty() or before[before.size - 1] is :next_day
  require after.is_empty() or after[0] is :next_day
  claim steps_on(day, before + jobs + after)
    == if day == nights(before) { jobs } else { steps_on(day, before + after) }
  decreases jobs.size + after.size

  if not after.is_empty() {
    middle_is_one_day(day, before, jobs, after[..after.size - 1])
  } else if not jobs.is_empty() {
    middle_is_one_day(day, before, jobs[..jobs.size - 1], after)
  } else if not before.is_empty() {
    later_days_are_empty(day, before[..before.size - 1])
  }
}

proof fn later_days_are_empty(day: Int, steps: [Step]) {
  claim day <= nights(steps) or steps_on(day, steps).is_empty()

  if not steps.is_empty() { later_days_are_empty(day, steps[..steps.size - 1]) }
}
