// The controls with which the manager steers the plan. They show the yard as it is now, so that
// they answer at once, while the plan is still catching up.
import icons { Icon }
import widgets/menus
import ../report/events
import ../rules/stone { Day }
import ../rules/yard { ChangeLimit, Pin, Setup }
import ../state
import ./lists { DayOptions }
import ./parts { ScreensBadge }

fn pin_day(day: Day, pin: Pin) { state.change(yard => yard.shifts[Int(day)].pin = pin) }

fn set_rush(id: Int, is_rush: Bool) {
  state.change(yard => {
    if edit yard.orders.first_where(order => order.id == id) is some(order) {
      order.is_rush = is_rush
    }
  })
}

fn set_limit(limit: ChangeLimit?) { state.change(yard => yard.max_screen_changes = limit) }

pub view DayPin(day: Day) {
  live pin = state.yard.shift(day).pin
  live planned = planned_setup(day)
  live pinned = state.yard.setups.first_where(setup => @pin == :setup(setup.id))

  <menus.Menu
    class="day-pin"
    class.pinned={@pin != :free}
    disabled={state.yard.is_worked(day)}
    aria-label="Pin {day.label}'s setup"
  >
    view label() {
      if @pin == :idle {
        <span class="name">"No crushing"</span>
      } else if (@pinned else @planned) is some(setup) {
        <ScreensBadge screens={setup.screens}/>
        <span class="name">{setup.name}</span>
      } else {
        <span class="name">"No setup"</span>
      }
      <Icon name={icons.pin}/>
    }
    <menus.RadioItem checked={@pin == :free} on.click={pin_day(day, :free)}>
      "Let the planner choose"
    </menus.RadioItem>
    for setup in state.yard.setups {
      <menus.RadioItem
        checked={@pin == :setup(setup.id)}
        aria-label="Pin {setup.name}"
        on.click={pin_day(day, :setup(setup.id))}
      >
        <ScreensBadge screens={setup.screens}/>
        "Pin {setup.name}"
      </menus.RadioItem>
    }
    <menus.RadioItem checked={@pin == :idle} on.click={pin_day(day, :idle)}>
      "Pin no crushing"
    </menus.RadioItem>
  </menus.Menu>
  if not state.is_out_of_date and @pinned is some(setup) and @planned != setup {
    <small class="danger">"No time to fit it"</small>
  }
}

fn planned_setup(day: Day) -> Setup? {
  state.plan.yard().setups[try events.setup_on(state.plan, state.timeline.events, day)]
}

pub view RushPin(id: Int, customer: Str) {
  live is_rush = state.yard.orders.any(order => order.id == id and order.is_rush)

  <button
    class="rush-pin icon small ghost"
    aria-label="Rush {customer}"
    aria-pressed={@is_rush}
    data-tip={
      if @is_rush { "Unpin this rush order" } else { "Pin as a rush order, to be filled first" }
    }
    on.click={set_rush(id, not @is_rush)}
  >
    <Icon name={icons.zap}/>
  </button>
}

pub view WorkedThrough() {
  <label class="worked-through">
    "Worked through"
    <select
      disabled={state.is_out_of_date}
      value={state.yard.worked?.through}
      on.change={state.mark_worked(value)}
    >
      <option value="">"No day"</option>
      <DayOptions/>
    </select>
  </label>
}

pub view ReplanControls() {
  <div class="replan">
    <WorkedThrough/>
    <select
      aria-label="Limit on screen changes"
      value={state.yard.max_screen_changes}
      on.change={set_limit(value)}
    >
      <option value="">"Change screens as needed"</option>
      <option value="0">"No screen changes"</option>
      for limit in 1..=6 {
        <option value="{limit}">
          "At most {limit.with_noun("screen change", "screen changes")}"
        </option>
      }
    </select>
    <button
      class="primary"
      disabled={state.is_out_of_date or state.replan.running}
      data-tip="Search for longer, and keep this plan unless there's a better one"
      on.click={state.replan()}
    >
      if state.is_out_of_date or state.replan.running {
        <span class="spinner"></span>
        "Replanning…"
      } else {
        <Icon name={icons.refresh_cw}/>
        "Replan"
      }
    </button>
  </div>
}
