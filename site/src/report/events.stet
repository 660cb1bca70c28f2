// A plan's steps as a person would tell them: what happens, when, and what it leaves in the yard.
import ../rules/ledger { Ledger }
import ../rules/plan { Plan, leads_to, played }
import ../rules/steps { Run, Source, Step }
import ../rules/stone { Day, Grade, Quality, Tons }
import ../rules/yard { Feed, Stock }
import ../rules/yields { tons_in }
import ./told

pub data Change { setup: Size, changes_screens: Bool }

// One size of a run's stone, and the bay that it goes to.
pub data Output { bay: Size, stock: Stock }

pub data Crushing {
  source: Source,
  feed: Feed,
  tons: Tons,
  quality: Quality,
  outputs: List<Output>,
  rejects: Tons,
}

pub data Loading { order: Size, bay: Size, stock: Stock }

// `expected` is what the bay would have held without the count.
pub data Counting { bay: Size, expected: Stock, found: Stock }

pub type Work = change(Change) | crushing(Crushing) | loading(Loading) | counting(Counting)

// `start` and `end` are minutes into the day's shift. Loading takes none of the machine's time.
pub data Event { day: Day, start: Int, end: Int, work: Work, before: Ledger, after: Ledger }

pub fn events_of(plan: Plan) -> List<Event> {
  claim told.tell_steps(result, plan.ledger.yard, plan.steps)

  var events = List<Event>(), after = Ledger(plan.ledger.yard)
  for at, step in plan.steps {
    invariant played(plan.ledger.yard, plan.steps[..at]) == some(after)

    // The events so far tell the steps so far.
    invariant told.tell_steps(events, plan.ledger.yard, plan.steps[..at])

    before = copy after
    after.apply(step) catch _ { panic("a plan's steps have all passed the ledger") }
    work = work_of(step, before, after) else continue
    events.push(Event {
      day: after.day,
      start: before.minutes,
      end: after.minutes,
      work,
      before,
      after,
    })
  }

  events
}

fn work_of(step: Step, before: Ledger, after: Ledger) -> Work? {
  proved require leads_to(before, step, after)
  claim if result is some(work) {
    told.tells_step(work, step, before, after)
  } else {
    step is :next_day
  }

  match step {
    :fit(setup) =>
      :change(Change { setup, changes_screens: after.screen_changes > before.screen_changes })
    :crush(run) => :crushing(crushing_of(run, before, after))
    :load(load) => {
      stock = Stock { product: before.stocks[load.bay].product, tons: load.tons }
      :loading(Loading { order: load.order, bay: load.bay, stock })
    }
    :count(count) => :counting(Counting {
      bay: count.bay,
      expected: before.stocks[count.bay],
      found: after.stocks[count.bay],
    })
    :next_day => none
  }
}

// The figures are read from the ledger, so the page shows what was checked, and doesn't work them
// out a second time.
fn crushing_of(run: Run, before: Ledger, after: Ledger) -> Crushing {
  proved require leads_to(before, :crush(run), after)
  claim told.tells_run(result, run, before, after)

  supply = before.supply(run.source) else panic("a plan's runs all have a supply")
  Crushing {
    source: run.source,
    feed: supply.feed,
    tons: tons_in(run.lots),
    quality: before.quality_made_from(supply),
    outputs: outputs_of(run, before.stocks, after.stocks),
    rejects: after.rejects - before.rejects,
  }
}

fn outputs_of(run: Run, before: [Stock], after: [Stock]) -> List<Output> {
  proved require before.size == after.size
  claim told.list_gains(result, run, before, after)

  var outputs = List<Output>()
  for bay, stock in after {
    taken = if run.source == :bay(bay) { tons_in(run.lots) } else { 0 }
    tons = stock.tons - before[bay].tons + taken
    if tons > 0 {
      outputs.push(Output { bay, stock: Stock { product: stock.product, tons } })
    }
  }

  outputs.sort_by(output => Int(output.stock.product.grade))
  outputs
}

pub fn crushings(events: [Event]) -> List<Crushing> {
  events.filter_map(event => if event.work is :crushing(crushing) {
    some(copy crushing)
  } else {
    none
  })
}

// Returns the tons that are loaded for an order on a day.
pub fn loaded_on(events: [Event], day: Day, order: Size) -> Tons {
  events.sum(event => match event.work {
    :loading(loading) if event.day == day and loading.order == order => loading.stock.tons
    else => Tons.units(0)
  })
}

// Returns the setup that's on the machine once the day's change, if any, has been made.
pub fn setup_on(plan: Plan, events: [Event], day: Day) -> Size? {
  latest = events.last_where(event => not day.is_before(event.day))
    else return Ledger(plan.ledger.yard).setup
  latest.after.setup
}
