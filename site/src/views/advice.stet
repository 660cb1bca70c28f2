// Says what would fill the orders that are short.
import worker
import widgets/dialog
import ../planner/planner
import ../planner/remedies { Advice }
import ../rules/stone { weight }
import ../state

pub view AdviceDialog(on.close) {
  var found: List<Advice>? = none
  live short = state.plan.tons_short()
  live is_over = state.yard.is_worked(:saturday)

  task look {
    run while not state.is_out_of_date
    restart on state.planned

    @found = none
    week = state.planned else return
    @found =
      await worker.run(() => planner.advise(week)) else panic("the planner couldn't be loaded")
  }

  <dialog.Dialog class="wide-form" aria-label="What would help?" on.close={on.close()}>
    <h2>"What would help?"</h2>
    <p class="muted">
      "The orders are {weight(@short)} short."
      if not @is_over { " The week was planned again with each change by itself." }
    </p>
    <Unmakeable/>
    if state.is_out_of_date or @found is none {
      <p class="empty" role="status"><span class="spinner"></span>"Trying changes…"</p>
    } else if @found is some(all) and not all.is_empty() {
      <ul class="list">
        for advice in all key advice.label {
          <li>
            <div>
              {advice.label}
              <small>
                if advice.gain == @short {
                  "Fills every order"
                } else {
                  "Fills {weight(advice.gain)} more"
                }
                ", with {advice.screen_changes.with_noun("screen change", "screen changes")}"
              </small>
            </div>
            <button
              class="small"
              aria-label="Apply: {advice.label}"
              on.click={
                state.adopt(advice.week)
                on.close()
              }
            >
              "Apply"
            </button>
          </li>
        }
      </ul>
    } else if @is_over {
      <p>"The whole week has been worked, so there's nothing left to change."</p>
    } else {
      <p>
        "No one change to the pins, hours, bays, rubble or days was found to help much. It may take several."
      </p>
    }
    <footer><button on.click={on.close()}>"Close"</button></footer>
  </dialog.Dialog>
}

view Unmakeable() {
  live yard = state.plan.yard()

  for at in state.plan.short_orders() {
    order = @yard.orders[at]
    if not @yard.has_setup_for(order) {
      <p class="alert warning">
        "No setup has a yield that makes {order.wanted().lower_ascii()} for {order.customer}."
      </p>
    }
  }
}
