// Writes down what an edit has to leave alone on each worked day, so that it can be compared before
// and after. A diary names things by their ids, which an edit never changes.
import ./report/events { Event }
import ./rules/plan { Plan }
import ./rules/stone { Day, Quality, Tons }
import ./rules/yard { Feed, Shift, Stock, Yard }

pub type DiaryDay { shift: Shift, lines: List<DiaryLine> }

data DiaryLine { start: Int, end: Int, deed: Deed }

type Deed =
  | change(setup: Int, changes_screens: Bool)
  | run(setup: Int, feed: Feed, source: Int, tons: Tons, quality: Quality, made: List<(Int, Stock)>)
  | load(order: Int, bay: Int, stock: Stock)
  | count(bay: Int, found: Stock?)

// Returns the worked days in order, and stops at the first that can't be done.
pub fn diary_of(yard: Yard) -> List<DiaryDay> {
  worked = yard.worked else return []
  var plan = Plan(Frozen.of(yard))
  for step in worked.steps {
    plan.add(step) catch _ { break }
  }

  day = plan.ledger.day
  is_done = plan.steps.size == worked.steps.size and not plan.ledger.skips_pin(day)
  all = events.events_of(plan)
  Day.all.filter(it => it.is_before(day) or (it == day and is_done)).map(it => DiaryDay {
    shift: yard.shift(it),
    lines: all.filter(event => event.day == it).map(event => line_for(event, yard)),
  })
}

fn line_for(event: Event, yard: Yard) -> DiaryLine {
  deed: Deed = match event.work {
    :change(change) => :change(yard.setups[change.setup].id, change.changes_screens)
    :crushing(run) => {
      setup = yard.setups[event.before.setup else panic("a plan's runs all have a setup")]
      source = match run.source {
        :pile(at) => yard.piles[at].id
        :bay(at) => yard.bays[at].id
      }

      made = run.outputs.map(output => (yard.bays[output.bay].id, output.stock))
      :run(setup.id, run.feed, source, run.tons, run.quality, made)
    }
    :loading(load) => :load(yard.orders[load.order].id, yard.bays[load.bay].id, load.stock)

    // What the bay was expected to hold may change, since a count is a weight and not a difference.
    :counting(count) =>
      :count(yard.bays[count.bay].id, if count.found.tons > 0 { count.found } else { none })
  }

  DiaryLine { start: event.start, end: event.end, deed }
}
