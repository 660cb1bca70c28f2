// The week's plan in four figures.
import ../report/events
import ../rules/stone { figure, weight }
import ../state
import ./advice { AdviceDialog }

pub view Summary() {
  var is_asking = false
  live orders = state.plan.yard().orders.size
  live short = state.plan.tons_short()
  live changes = state.plan.ledger.screen_changes
  live before = state.before
  live runs = events.crushings(state.timeline.events)
  live again = @runs.filter(run => run.feed == :coarse).sum(run => run.tons)
  live stocks = state.plan.ledger.stocks.filter(stock => stock.tons > 0)

  <dl class="figures" aria-live="polite">
    <div id="orders-filled" class.bad={@short > 0}>
      <dt>"Orders filled"</dt>
      <dd>"{@orders - state.plan.short_orders().size} of {@orders}"</dd>
      <dd>
        if @short > 0 { "{weight(@short)} short" } else { "Nothing short" }
        if @before is some(was) and was.short != @short {
          <Was is_worse={@short > was.short}>{weight(was.short)}</Was>
        }
      </dd>
      if @short > 0 {
        <dd class="help">
          <button class="small" on.click={@is_asking = true}>"What would help?"</button>
        </dd>
      }
    </div>
    <div id="screen-changes">
      <dt>"Screen changes"</dt>
      <dd>"{@changes}"</dd>
      <dd>
        {change_days(state.timeline.events)}
        if @before is some(was) and was.screen_changes != @changes {
          <Was is_worse={@changes > was.screen_changes}>"{was.screen_changes}"</Was>
        }
      </dd>
    </div>
    <div id="tons-crushed">
      <dt>"Rubble crushed"</dt>
      <dd>{weight(@runs.sum(run => run.tons) - @again)}</dd>
      <dd>
        if @again > 0 { "and {weight(@again)} of coarse again" } else { "Nothing crushed twice" }
      </dd>
    </div>
    <div id="surplus">
      <dt>"Left in the bays"</dt>
      <dd>{weight(@stocks.sum(stock => stock.tons))}</dd>
      <dd>"{@stocks.size} of {state.plan.ledger.stocks.size} bays in use at the end"</dd>
    </div>
  </dl>
  if @is_asking { <AdviceDialog on.close={@is_asking = false}/> }
}

view Was(is_worse: Bool, children: view()) {
  " "
  <span class="badge" class.warning={is_worse} class.success={not is_worse}>"was " children()</span>
}

fn change_days(all: [events.Event]) -> Text {
  changes = all.filter(event => event.work is :change(change) and change.changes_screens)
  if changes.is_empty() { return "None this week" }
  "On {changes.map(event => event.day.short).join(", ")}"
}
