// The tab that shows the week's plan.
import ../state
import ./balance { CrusherBalance, ProductAccounts }
import ./board { Board }
import ./checklist { Checklist }
import ./pins { ReplanControls }
import ./scene { Scene }
import ./summary { Summary }

pub view PlanTab() {
  live yard = state.yard

  if @yard.bays.is_empty() or @yard.setups.is_empty() or @yard.orders.is_empty() {
    <Checklist/>
  } else if state.has_plan {
    <div class="overview"><Summary/><ReplanControls/></div>
    <Scene/>
    <Board/>
    <div class="side-by-side level"><CrusherBalance/><ProductAccounts/></div>
  } else {
    <p class="empty" role="status"><span class="spinner"></span>"Planning the week…"</p>
  }
}
