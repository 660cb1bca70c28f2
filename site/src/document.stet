// What's saved in the browser.
import json { Json }
import ./happened { has_sound_entries }
import ./rules/edits { new_id }
import ./rules/plan { Plan, is_whole_week }
import ./rules/steps { Step, nights_in, steps_through }
import ./rules/yard { Yard }

// A plan's steps, with the yard that they were made for.
pub data Week { yard: Yard, steps: List<Step> }

// Saved steps aren't trusted. They're played through the ledger again before they're shown.
pub fn Week.replay(self) -> Plan? {
  claim (result is not none) == is_whole_week(@yard, @steps)
  claim if result is some(plan) { plan.yard() == @yard and plan.steps == @steps }

  if not @keeps_worked_days() { return none }
  plan = try Plan.replay(Frozen.of(@yard), @steps)
  if plan.ledger.can_end_week() { plan } else { none }
}

fn Week.keeps_worked_days(self) -> Bool {
  worked = @yard.worked else return true
  nights_in(worked.steps) == Int(worked.through)
    and steps_through(worked.through, @steps) == worked.steps
}

// After a change to the yard, `planned` is out of date until the planner has caught up.
pub data Document { yard: Yard, planned: Week? = none }
  where has_sound_ids(yard) and (planned.map(week => has_sound_ids(week.yard)) else true),
    has_sound_past(yard)
      and (planned.map(week => has_sound_past(week.yard) and week.keeps_worked_days()) else true)

// The later days of a plan that breaks a rule can be planned afresh, but the worked ones can't.
fn has_sound_past(yard: Yard) -> Bool {
  yard.worked is none or (Plan.so_far(Frozen.of(yard)) is not none and has_sound_entries(yard))
}

// A file may have been edited by hand, and the page finds everything by its id.
fn has_sound_ids(yard: Yard) -> Bool {
  setups = yard.setups.map(it => it.id)
  lists = [
    yard.piles.map(it => it.id),
    yard.bays.map(it => it.id),
    yard.orders.map(it => it.id),
    setups,
  ]
  lists.all(ids => Set.of(ids).size == ids.size and ids.all(id => new_id < id < 1 << 50))
    and (yard.fitted is none or setups.any(id => yard.fitted == id))
    and yard.shifts.all(
      shift => shift.pin is not :setup(_) or setups.any(id => shift.pin == :setup(id))
    )
}

pub Week is Json
pub Document is Json
