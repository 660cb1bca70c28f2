// The week as one line of time, for the chart and the playback. A tick is a minute along it. Every
// day is as long as the longest shift, with a margin at each end, so that the days line up.
import ../rules/ledger { Ledger }
import ../rules/plan { Plan }
import ../rules/stone { Day, Product, Tons }
import ../rules/yard { Stock }
import ./events { Event }
import ./told

const margin = 30
const shift_starts = 7 * 60

pub type Timeline {
  pub readonly plan: Plan,
  pub readonly events: List<Event>,
  pub readonly ticks_a_day: Int,
}
  claim told.tell_steps(@events, @plan.ledger.yard, @plan.steps)

pub fn Timeline.of(plan: Plan) -> Timeline {
  claim result.plan == plan

  longest = plan.yard().shifts.map(shift => shift.hours).max() else 0
  Timeline { plan, events: events.events_of(plan), ticks_a_day: longest * 60 + 2 * margin }
}

pub fn Timeline.last_tick(self) -> Int { Day.all.size * @ticks_a_day - 1 }

pub fn Timeline.tick(self, day: Day, minute: Int) -> Int {
  Int(day) * @ticks_a_day + margin + minute
}

// The bays are counted when the shift is over, however early its jobs were done.
pub fn Timeline.start_of(self, event: Event) -> Int {
  evening = @plan.yard().shift(event.day).hours * 60
  @tick(event.day, if event.work is :counting(_) { evening } else { event.start })
}

pub fn Timeline.end_of(self, event: Event) -> Int { @start_of(event) + event.end - event.start }

// Returns how far along the week a tick is, from 0 to 100.
pub fn Timeline.percent(self, tick: Int) -> F64 { 100.0 * F64(tick) / F64(@last_tick() + 1) }

// Returns the time of day, for a minute of the shift.
pub fn clock(minute: Int) -> Text {
  time = shift_starts + minute
  "{(time / 60).zero_pad(2)}:{(time % 60).zero_pad(2)}"
}

// The yard at one tick. `work` is the run or the change that's under way.
pub data Snapshot {
  day: Day,
  minute: Int,
  setup: Size?,
  piles: List<Tons>,
  stocks: List<Stock>,
  rejects: Tons,
  work: events.Work?,
}

pub fn Timeline.snapshot(self, tick: Int) -> Snapshot {
  require 0 <= tick <= @last_tick()

  (day, minute) = (Day.all[tick / @ticks_a_day], tick % @ticks_a_day - margin)
  latest = @events.last_where(event => @start_of(event) <= tick)
    else return at_rest(Ledger(@plan.ledger.yard), day, minute)
  if @end_of(latest) <= tick { return at_rest(latest.after, day, minute) }

  // Stone moves at a steady rate through a run.
  (before, after) = (latest.before, latest.after)
  (done, length) = (minute - latest.start, latest.end - latest.start)
  var snapshot = Snapshot { ..at_rest(after, day, minute), work: latest.work }
  for at, edit tons in snapshot.piles { tons = between(before.piles[at].tons, tons, done, length) }
  for at, edit stock in snapshot.stocks {
    stock.tons = between(before.stocks[at].tons, stock.tons, done, length)
  }

  snapshot.rejects = between(before.rejects, after.rejects, done, length)
  snapshot
}

fn at_rest(ledger: Ledger, day: Day, minute: Int) -> Snapshot {
  piles: List<Tons> = ledger.piles.map(pile => pile.tons)
  Snapshot {
    day,
    minute,
    setup: ledger.setup,
    piles,
    stocks: ledger.stocks,
    rejects: ledger.rejects,
    work: none,
  }
}

fn between(from: Tons, to: Tons, done: Int, length: Int) -> Tons {
  from + Tons.units((to - from).units * done / length)
}

pub data Level { tick: Int, tons: Tons }

// A time during which a bay holds one product. Its level runs straight from each point to the next.
pub data Spell { product: Product, levels: List<Level> }

pub fn Spell.start(self) -> Int { @levels[0].tick }

pub fn Spell.end(self) -> Int { @levels[@levels.size - 1].tick }

pub fn Spell.peak(self) -> Tons { @levels.map(level => level.tons).max() else 0 }

pub fn Timeline.spells(self, bay: Size) -> List<Spell> {
  opening = @plan.yard().bays[bay].opening
  var spells = List<Spell>()
  if opening.tons > 0 {
    spells.push(Spell { product: opening.product, levels: [Level { tick: 0, tons: opening.tons }] })
  }

  for event in @events {
    (before, after) = (event.before.stocks[bay], event.after.stocks[bay])
    if before == after { continue }
    if spells.last()?.product != after.product {
      // Brick that's found in clean stone ends a spell without emptying the bay.
      if before.tons > 0 {
        spells[spells.size - 1].levels.push(Level { tick: @start_of(event), tons: before.tons })
      }

      spells.push(Spell { product: after.product, levels: [] })
    }

    edit levels = spells[spells.size - 1].levels
    levels.push(Level { tick: @start_of(event), tons: before.tons_of(after.product) })
    levels.push(Level { tick: @end_of(event), tons: after.tons })
  }

  closing = @plan.ledger.stocks[bay].tons
  if closing > 0 {
    spells[spells.size - 1].levels.push(Level { tick: @last_tick() + 1, tons: closing })
  }

  spells
}
