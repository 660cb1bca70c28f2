// The machine's hours, and how long it takes to change.
import widgets/toasts
import ../rules/stone { Day }
import ../rules/yard { Hours, Minutes, max_hours, max_minutes }
import ../state

fn set_hours(day: Day, hours: Hours) { state.change(yard => yard.shifts[Int(day)].hours = hours) }

fn set_screen_minutes(minutes: Minutes) {
  state.change(yard => yard.screen_change_minutes = minutes)
}

fn set_gap_minutes(minutes: Minutes) { state.change(yard => yard.gap_change_minutes = minutes) }

fn set_fitted(id: Int?) { state.change(yard => yard.fitted = id) }

pub view Shifts() {
  <section class="panel">
    <hgroup>
      <h2>"Crushing hours"</h2>
      <p>"Each shift starts at 07:00. Trucks can still be loaded on a day with no hours."</p>
    </hgroup>
    <div class="fields">
      for day in Day.all {
        <CountField
          label={day.label}
          unit="hours"
          count={state.yard.shift(day).hours}
          most={max_hours}
          is_fixed={state.yard.is_worked(day)}
          on.set={set_hours(day, value)}
        />
      }
    </div>
  </section>
}

pub view Changeovers() {
  <section class="panel">
    <hgroup>
      <h2>"Changing the setup"</h2>
      <p>"A day has one setup, and a change comes out of that morning's hours."</p>
      if state.yard.worked is not none {
        <p>
          "Leave the machine as it was on Monday morning. The plan knows what was fitted since."
        </p>
      }
    </hgroup>
    <div class="fields wide-fields">
      <CountField
        label="Minutes for screens"
        unit="minutes"
        count={state.yard.screen_change_minutes}
        most={max_minutes}
        on.set={set_screen_minutes(value)}
      />
      <CountField
        label="Minutes for the gap alone"
        unit="minutes"
        count={state.yard.gap_change_minutes}
        most={max_minutes}
        on.set={set_gap_minutes(value)}
      />
      <label>
        "On the machine now"
        <select value={state.yard.fitted} on.change={set_fitted(value)}>
          <option value="">"No screens"</option>
          for setup in state.yard.setups { <option value={setup.id}>{setup.name}</option> }
        </select>
      </label>
    </div>
  </section>
}

// Saves as soon as it's left. A wrong entry is put back, with the reason.
view CountField(label: Str, unit: Str, count: Int, most: Int, is_fixed: Bool = false, on.set: Int) {
  fn enter(text: Str) {
    if text.trim().to_int() is some(number) and 0 <= number <= most { return on.set(number) }
    toasts.show("{label} takes a whole number of {unit}, from 0 to {most}.", kind: :warning)
  }

  <label>
    {label} <input
      inputmode="numeric"
      disabled={is_fixed}
      value="{count}"
      on.change={enter(value)}
    />
  </label>
}
