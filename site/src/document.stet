// What's saved in the browser.
import json { Json }
import ./rules/edits { new_id }
import ./rules/plan { Plan, is_whole_week }
import ./rules/steps { Step }
import ./rules/yard { Yard }

// A plan's steps, with the yard that they were made for.
pub data Week { yard: Yard, steps: List<Step> }

// Saved steps aren't trusted. They're played through the ledger again before they're shown.
pub fn Week.replay(self) -> Plan? {
  claim (result is not none) == is_whole_week(@yard, @steps)
  claim if result is some(plan) { plan.yard() == @yard and plan.steps == @steps }

  plan = try Plan.replay(Frozen.of(@yard), @steps)
  if plan.ledger.can_end_week() { plan } else { none }
}

// After a change to the yard, `planned` is out of date until the planner has caught up.
pub data Document { yard: Yard, planned: Week? = none }
  where has_sound_ids(yard) and (planned.map(week => has_sound_ids(week.yard)) else true)

// A file may have been edited by hand, and the page finds everything by its id.
fn has_sound_ids(yard: Yard) -> Bool {
  setups = yard.setups.map(it => it.id)
  lists = [
    yard.piles.map(it => it.id),
    yard.bays.map(it => it.id),
    yard.orders.map(it => it.id),
    setups,
  ]
  lists.all(ids => Set.of(ids).size == ids.size and ids.all(id => new_id < id < 1 << 50))
    and (yard.fitted is none or setups.any(id => yard.fitted == id))
    and yard.shifts.all(
      shift => shift.pin is not :setup(_) or setups.any(id => shift.pin == :setup(id))
    )
}

pub Week is Json
pub Document is Json
