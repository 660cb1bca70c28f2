// The tab that shows the week's plan.
import ../state
import ./board { Board }
import ./pins { ReplanControls }
import ./scene { Scene }
import ./summary { Summary }

pub view PlanTab() {
  if state.has_plan {
    <div class="overview"><Summary/><ReplanControls/></div>
    <Scene/>
    <Board/>
  } else {
    <p class="empty" role="status"><span class="spinner"></span>"Planning the week…"</p>
  }
}
