// Plans a week of runs for a rubble crusher.
import icons { Icon }
import site
import widgets/tooltips
import ./state
import ./views/board { Board }
import ./views/summary { Summary }

const config = site.Config { base: "./", wasm: ["site/src/planner/planner"] }

view Page() {
  <div class="app">
    <header class="top-bar">
      <h1><Icon name={icons.mountain}/>"Rubble Crusher Run Plan"</h1>
    </header>
    <main aria-busy={state.is_out_of_date}>
      if state.has_plan {
        <Summary/>
        <Board/>
      } else {
        <p class="empty" role="status"><span class="spinner"></span>"Planning the week…"</p>
      }
    </main>
    <tooltips.Tooltips/>
  </div>
}
