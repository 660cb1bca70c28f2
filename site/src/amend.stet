// Changing the yard without changing the days that have been worked.
import ./diary { diary_of }
import ./renumber { renumber }
import ./rules/stone { Day }
import ./rules/yard { Yard }

// The first worked day that an edit would have changed.
pub data Rewrites { day: Day }

// Returns `edited` with the days that were worked in `yard`, if they'd be just as they were.
pub fn amend(yard: Yard, take edited: Yard) -> Yard {
  claim if succeeds { diary_of(result) == diary_of(yard) }

  // The edit goes through whole or not at all, and doesn't move the mark.
  claim if succeeds { result == Yard { ..old edited, worked: result.worked } }
  claim if succeeds { result.days_worked() == yard.days_worked() }
  claim if yard.worked is none { succeeds }

  // So the planner's promise about more days reaches the page.
  claim if succeeds and (old edited).has_just_more_days_than(yard) { result == old edited }

  worked = yard.worked else return Yard { ..edited, worked: none }
  edited.worked = renumber(worked, yard, edited)
  (before, after) = (diary_of(yard), diary_of(edited))
  if after != before {
    fail Rewrites { day: Day.all[before.common_prefix(after).size] }
  }

  edited
}
