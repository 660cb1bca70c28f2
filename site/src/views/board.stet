// The week as a chart, with a row for the crusher, each bay and each order.
import icons { Icon }
import ../playback
import ../report/events { Event }
import ../report/timeline { Spell, Timeline, clock }
import ../report/words
import ../rules/stone { Day, Tons, figure, weight }
import ../rules/yard { Bay, Feed, Order }
import ../state
import ./parts { FeedTag, FillBadge, ProductTag, WantedTag, WorkedBadge }
import ./pins { DayPin, RushPin }
import ./what_happened { WhatHappenedButton }

pub view Board() {
  live yard = state.plan.yard()

  <section class="board" aria-label="The week">
    <div class="rows">
      <PlayRow/>
      <DaysRow/>
      <div class="chart">
        <CrusherRow/>
        <h2><span>"Bays"</span></h2>
        for at, bay in @yard.bays { <BayRow at={at} bay={bay}/> }
        <h2><span>"Orders"</span></h2>
        for at, order in @yard.orders { <OrderRow at={at} order={order}/> }
        <div class="over-tracks">
          if state.yard.days_worked() > 0 {
            ticks = state.yard.days_worked() * state.timeline.ticks_a_day
            <div class="past" style.width="{state.timeline.percent(ticks)}%"></div>
          }
          <div class="playhead" style.left="{state.timeline.percent(playback.tick)}%"></div>
        </div>
      </div>
    </div>
  </section>
}

view PlayRow() {
  <div class="line play">
    <div class="label">
      <button
        class="small"
        on.click={if playback.is_playing { playback.pause() } else { playback.play() }}
      >
        <Icon name={if playback.is_playing { icons.pause } else { icons.play }}/>
        if playback.is_playing { "Pause" } else { "Play the week" }
      </button>
    </div>
    <input
      type="range"
      aria-label="Time in the week"
      aria-valuetext="{playback.snapshot.day.label} {clock(playback.snapshot.minute)}"
      min="0"
      max={state.timeline.last_tick()}
      value={playback.tick}
      on.input={playback.go_to(value)}
    />
  </div>
}

view DaysRow() {
  <div class="line days">
    <div class="label legend">
      for feed in Feed.all { <FeedTag feed={feed}/> }
      <span class="product"><span class="swatch changeover"></span>"Screen change"</span>
    </div>
    <div class="track by-day">
      for day in Day.all {
        <div class="day">
          <strong>{day.label}</strong>
          <DayPin day={day}/>
          if state.yard.is_worked(day) {
            <WorkedBadge/>
            <WhatHappenedButton day={day}/>
          }
        </div>
      }
    </div>
    <div class="outcome"></div>
  </div>
}

view CrusherRow() {
  live busy = state.timeline.events.filter(event => event.end > event.start)
  live minutes = @busy.sum(event => event.end - event.start)

  <div class="line crusher">
    <div class="label"><strong>"Crusher"</strong><small>"Tons fed in each run"</small></div>
    <div class="track">
      for day in Day.all { <ShiftBand day={day}/> }
      for at, event in @busy key at { <Block happening={event}/> }
    </div>
    <div class="outcome">
      <strong>{words.duration(@minutes)}</strong>
      <small>"of {state.plan.yard().shifts.sum(shift => shift.hours)} h"</small>
    </div>
  </div>
}

view ShiftBand(day: Day) {
  <div
    class="shift"
    style.left="{state.timeline.percent(state.timeline.tick(day, 0))}%"
    style.width="{state.timeline.percent(state.plan.yard().shift(day).hours * 60)}%"
  ></div>
}

view Block(happening: Event) {
  live kind = match happening.work {
    :crushing(run) => run.feed.name
    :change(change) if change.changes_screens => "screens"
    else => "gap"
  }

  live description = "{clock(happening.start)}–{clock(happening.end)} {words.describe(happening.work, state.plan.yard())}"

  <div
    class="block"
    role="img"
    aria-label={@description}
    data-tip={@description}
    data-kind={@kind}
    style.left="{state.timeline.percent(state.timeline.start_of(happening))}%"
    style.width="{state.timeline.percent(happening.end - happening.start)}%"
  >
    if happening.work is :crushing(run) { <span>{figure(run.tons)}</span> }
  </div>
}

view BayRow(at: Size, bay: Bay) {
  live spells = state.timeline.spells(at)
  live closing = state.plan.ledger.stocks[at]

  <div class="line bay">
    <div class="label">
      <strong>{bay.name}</strong><small>"Holds {weight(bay.capacity)}"</small>
    </div>
    <div class="track">
      <svg
        viewBox="0 0 {state.timeline.last_tick() + 1} 100"
        preserveAspectRatio="none"
        aria-hidden="true"
      >
        for index, spell in @spells key index {
          <polygon
            data-quality={spell.product.quality}
            data-grade={spell.product.grade}
            points={outline(spell, bay.capacity)}
          />
        }
      </svg>
      for index, spell in @spells key index {
        <SpellLabel
          spell={spell}
          until={@spells.get(index + 1)?.start() else state.timeline.last_tick() + 1}
        />
      }
    </div>
    <div class="outcome">
      if @closing.tons > 0 {
        <strong>"{weight(@closing.tons)} left"</strong>
        <small><ProductTag product={@closing.product}/></small>
      } else {
        <small>"Ends empty"</small>
      }
    </div>
  </div>
}

// The top of the row is the bay's capacity.
fn outline(spell: Spell, capacity: Tons) -> Text {
  points = spell.levels.map(level => "{level.tick},{100 - level.tons.units * 100 / capacity.units}")
  "{spell.start()},100 {points.join(" ")} {spell.end()},100"
}

// A short spell's name runs on `until` the bay's next product, or it would be taken for the one
// before.
view SpellLabel(spell: Spell, until: Int) {
  <div
    class="spell"
    data-tip="{spell.product.label()}, up to {weight(spell.peak())}"
    style.left="{state.timeline.percent(spell.start())}%"
    style.width="{state.timeline.percent(spell.end() - spell.start())}%"
  ></div>
  <div
    class="spell-name"
    style.left="{state.timeline.percent(spell.start())}%"
    style.width="{state.timeline.percent(until - spell.start())}%"
  >
    <span>{spell.product.label()}</span>
  </div>
}

view OrderRow(at: Size, order: Order) {
  live owed = state.plan.ledger.owed(at)

  <div class="line order" class.short={@owed > 0}>
    <div class="label">
      <RushPin id={order.id} customer={order.customer}/>
      <strong>{order.customer}</strong>
      <small>"{weight(order.tons)} " <WantedTag order={order}/></small>
    </div>
    <div class="track by-day">
      for day in Day.all {
        loaded = events.loaded_on(state.timeline.events, day, at)
        <div
          class="slot"
          class.open={order.is_open(day)}
          class.first={day == order.first_day}
          class.last={day == order.last_day}
        >
          if loaded > 0 {
            <Icon name={icons.truck}/>
            <span aria-label="{day.label}: {weight(loaded)}">{weight(loaded)}</span>
          }
        </div>
      }
    </div>
    <div class="outcome">
      <FillBadge owed={@owed}/>
    </div>
  </div>
}
