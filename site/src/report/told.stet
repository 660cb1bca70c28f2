// What it means for events to tell a plan truly. None of this is run.
import ../rules/bays
import ../rules/ledger { Ledger }
import ../rules/plan { played }
import ../rules/steps { Run, Step }
import ../rules/yard { Feed, Stock, Yard }
import ./events { Crushing, Event, Output, Work }

// Each step but a new day has one event, in the same order, and there are no others.
pub spec fn tell_steps(events: [Event], yard: Frozen<Yard>, steps: [Step]) -> Bool {
  step = steps.last() else return events.is_empty()
  earlier = steps[..steps.size - 1]
  if step is :next_day { return tell_steps(events, yard, earlier) }
  event = events.last() else return false
  played(yard, earlier) == some(event.before)
    and played(yard, steps) == some(event.after)
    and (event.day, event.start, event.end)
      == (event.before.day, event.before.minutes, event.after.minutes)
    and tells_step(event.work, step, event.before, event.after)
    and tell_steps(events[..events.size - 1], yard, earlier)
}

pub spec fn tells_step(work: Work, step: Step, before: Ledger, after: Ledger) -> Bool {
  match step {
    :fit(at) => work is :change(change)
      and change.setup == at
      and change.changes_screens == not has_screens_of(before, at)
    :crush(run) => work is :crushing(crushing) and tells_run(crushing, run, before, after)
    :load(load) => work is :loading(loading)
      and (loading.order, loading.bay, loading.stock.tons) == (load.order, load.bay, load.tons)
      and before.stocks.get(load.bay)?.product == loading.stock.product
    :count(count) => work is :counting(counting)
      and (counting.bay, counting.found.tons) == (count.bay, count.tons)
      and before.stocks.get(count.bay) == counting.expected
      and after.stocks.get(count.bay) == counting.found
    :next_day => false
  }
}

spec fn has_screens_of(ledger: Ledger, at: Size) -> Bool {
  ledger.setup is some(fitted)
    and ledger.yard.setups.get(at)?.screens == ledger.yard.setups[fitted].screens
}

// Each bay that the run tips into is listed once, with its tons and its product.
pub spec fn tells_run(crushing: Crushing, run: Run, before: Ledger, after: Ledger) -> Bool {
  measured = before.measured_for(run.source) else return false
  crushing.source == run.source
    and crushing.tons.units == run.lots * 100
    and crushing.feed == feed_of(run, before)
    and (crushing.quality == :mixed) == (before.has_brick_inside or before.is_brick_in(run.source))
    and crushing.rejects.units
      == run.lots * (100 - measured.fines - measured.small - measured.medium - measured.coarse)
    and list_gains(crushing.outputs, run, before.stocks, after.stocks)
    and every bay in 0..after.stocks.size {
      gain(bay, run, before.stocks, after.stocks) == bays.tipped_into(bay, run, measured)
    }
}

spec fn feed_of(run: Run, before: Ledger) -> Feed {
  if run.source is :bay(_) {
    :coarse
  } else if before.is_brick_in(run.source) {
    :brick
  } else {
    :concrete
  }
}

// Each bay that gained, beyond what the run took out of it, is listed once with that gain.
pub spec fn list_gains(outputs: [Output], run: Run, before: [Stock], after: [Stock]) -> Bool {
  before.size == after.size
    and (every output in outputs {
      output.bay < after.size
        and output.stock.product == after[output.bay].product
        and output.stock.tons > 0
        and output.stock.tons.units == gain(output.bay, run, before, after)
    })
    and every bay in 0..after.size {
      outputs.count(it => it.bay == bay) == if gain(bay, run, before, after) > 0 { 1 } else { 0 }
    }
}

spec fn gain(bay: Int, run: Run, before: [Stock], after: [Stock]) -> Int {
  require 0 <= bay < after.size and before.size == after.size

  after[bay].tons.units - before[bay].tons.units + bays.taken_from(bay, run)
}
