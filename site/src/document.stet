// What's saved in the browser.
import json { Json }
import ./rules/plan { Plan }
import ./rules/steps { Step }
import ./rules/yard { Yard }

// A plan's steps, with the yard that they were made for.
pub data Week { yard: Yard, steps: List<Step> }

// Saved steps aren't trusted. They're played through the ledger again before they're shown.
pub fn Week.replay(self) -> Plan? { Plan.replay(Frozen.of(@yard), @steps) }

// After a change to the yard, `planned` is out of date until the planner has caught up.
pub data Document { yard: Yard, planned: Week? = none }

pub Week is Json
pub Document is Json
