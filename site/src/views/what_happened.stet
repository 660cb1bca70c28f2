// The form in which the manager enters what really happened on a worked day.
import editing { Draft }
import icons { Icon }
import ../day_form { CountFields, DayForm, JobFields, LoadFields }
import ../report/words
import ../rules/stone { Day, Weight, weight }
import ../rules/yard { Stock, Yard }
import ../state
import ./lists { FormButtons, FormDialog, GradeOptions }

var open_day: Day? = none

pub view WhatHappenedButton(day: Day) {
  <button class="small opener" aria-label="What happened on {day.label}" on.click={@open_day = day}>
    "What happened"
  </button>
}

// The page draws this once, so that it outlasts a replan, which redraws the buttons that open it.
pub view WhatHappened() {
  if @open_day is some(day) {
    <DayDialog key={day} day={day} on.close={@open_day = none}/>
  }
}

view DayDialog(day: Day, on.close) {
  var entries = DayForm.of(state.yard, day)
  var names = words.job_names(@entries.planned.map(it => it.job), @entries.yard())
  var problem = ""

  // While a job is half typed, the bays are shown as they were when the form opened.
  var opening_evening = @entries.evening() else panic("a yard's worked days keep the rules")
  live evening = @entries.evening() else @opening_evening
  live yard = @entries.yard()

  fn save() {
    entered = @entries.save() catch refused {
      @problem = "{refused.reason}, so nothing was saved."
      return
    }

    if state.enter(@yard, entered) { return on.close() }
    @problem =
      "The yard has changed since this form was opened, so nothing was saved. Open it again."
  }

  <FormDialog class="wide-form" title="What happened on {day.label}" on.close={on.close()}>
    <form on.submit={save()}>
      <section>
        <hgroup>
          <h3>"Jobs"</h3>
          <p>"Runs are in lots of 10 t. Enter 0 for a job that wasn't done."</p>
        </hgroup>
        for at, name in @names key at {
          <JobRow
            name={words.capitalized(name)}
            is_pinned={@yard.shift(day).pin != :free}
            fields={edit @entries.planned[at]}
          />
        }
        if @names.is_empty() { <p class="muted">"Nothing was planned."</p> }
        for at, added in @entries.added {
          <LoadRow
            number={at + 1}
            yard={@yard}
            fields={edit @entries.added[at]}
            on.remove={@entries.added.retain(it => it.id != added.id)}
          />
        }
        <button
          type="button"
          class="small add"
          disabled={@yard.orders.is_empty() or @yard.bays.is_empty()}
          on.click={@entries.add_load()}
        >
          <Icon name={icons.plus}/>"Add a load"
        </button>
      </section>
      <section>
        <hgroup>
          <h3>"Bays that evening"</h3>
          <p>"Leave a bay blank if you didn't count it."</p>
        </hgroup>
        for at, held in @evening key at {
          <CountRow name={words.bay_name(at, @yard)} held={held} fields={edit @entries.counts[at]}/>
        }
      </section>
      <div class="ending">
        if not @problem.is_empty() { <p class="alert danger" role="alert">{@problem}</p> }
        <FormButtons on.cancel={on.close()}/>
      </div>
    </form>
  </FormDialog>
}

view JobRow(name: Str, is_pinned: Bool, edit fields: JobFields) {
  <div class="entry job" class.run={@fields.job is :run(_)}>
    <div class="what">
      {name}
      if @fields.job.planned_tons() is some(tons) {
        <small>"Planned {weight(tons)}"</small>
      } else if is_pinned {
        <small>"This was pinned, so it can't be struck out."</small>
      }
    </div>
    if @fields.job is :change(_) {
      <label>
        <input
          type="checkbox"
          aria-label="Strike out: {name}"
          disabled={is_pinned}
          checked={edit @fields.is_struck_out}
        />
        "Strike out"
      </label>
    } else {
      <TonsInput name={name} tons={edit @fields.tons}/>
    }
  </div>
}

view LoadRow(number: Int, yard: Yard, edit fields: LoadFields, on.remove) {
  <div class="entry added">
    <select aria-label="Order of added load {number}" value={edit @fields.order}>
      <option value="">"For which order?"</option>
      for at, order in yard.orders { <option value={at}>{words.order_name(at, yard)}</option> }
    </select>
    <select aria-label="Bay of added load {number}" value={edit @fields.bay}>
      <option value="">"From which bay?"</option>
      for at, bay in yard.bays { <option value={at}>{words.bay_name(at, yard)}</option> }
    </select>
    <TonsInput name="Tons of added load {number}" tons={edit @fields.tons}/>
    <TakeBack name="added load {number}" on.press={on.remove()}/>
  </div>
}

// `held` is what the day's jobs leave in the bay.
view CountRow(name: Str, held: Stock, edit fields: CountFields) {
  <div class="entry count">
    <div class="what">
      {name}
      <small>
        if held.tons > 0 { "Expected {words.stone(held)}" } else { "Expected to be empty" }
        if not @fields.tons.text().is_blank()
            and @fields.product(held) is some(product)
            and (held.tons == 0 or product != held.product) {
          ", counted as {product.label().lower_ascii()}"
        }
      </small>
    </div>
    if held.tons == 0 {
      <select aria-label="Size in {name}" value={edit @fields.grade}>
        <option value="">"Which size?"</option>
        <GradeOptions/>
      </select>
    } else if held.is_clean() {
      <label>
        <input
          type="checkbox"
          aria-label="Brick got into {name}"
          checked={edit @fields.found_brick}
        />
        "Brick got in"
      </label>
    }
    <TonsInput name="Tons counted in {name}" tons={edit @fields.tons}/>
    if @fields != CountFields {} {
      <TakeBack name="the count of {name}" on.press={@fields = CountFields {}}/>
    }
  </div>
}

view TonsInput(name: Str, edit tons: Draft<Weight>) {
  <div class="input tons">
    <input inputmode="decimal" aria-label={name} value={edit @tons}/><span>"t"</span>
  </div>
}

view TakeBack(name: Str, on.press) {
  <button
    type="button"
    class="icon small ghost take-back"
    aria-label="Take back {name}"
    data-tip="Take back"
    on.click={on.press()}
  >
    <Icon name={icons.x}/>
  </button>
}
