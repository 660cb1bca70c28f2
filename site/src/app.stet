// Plans a week of runs for a rubble crusher.
import icons { Icon }
import site
import widgets/dialog
import widgets/shortcuts
import widgets/tabs
import widgets/toasts
import widgets/tooltips
import ./navigation { Tab }
import ./state
import ./views/bays { Bays }
import ./views/orders { Orders }
import ./views/piles { Piles }
import ./views/plan_tab { PlanTab }
import ./views/run_sheet { RunSheet }
import ./views/setups { Setups }
import ./views/shifts { Changeovers, Shifts }
import ./views/what_happened { WhatHappened }
import ./views/yard_menu { YardMenu }

const config = site.Config { base: "./", wasm: ["site/src/planner/planner"] }

type Command = undo | redo

const commands = [
  shortcuts.Command { id: Command.undo, label: "Undo", keys: "mod+z" },
  shortcuts.Command { id: Command.redo, label: "Redo", keys: "mod+shift+z" },
]

var listener = shortcuts.Listener()

fn press(key: KeyEvent) {
  command = @listener.press(key, commands) else return
  match command {
    :undo => state.undo_change()
    :redo => state.redo_change()
  }
}

view Page() {
  <div class="app" on.keydown={press(event)}>
    <header class="top-bar">
      <h1><Icon name={icons.mountain}/>"Rubble Crusher Run Plan"</h1>
      <tabs.Tabs
        id="tabs"
        aria-label="Parts of the page"
        items={Tab.all}
        selected={navigation.current}
        on.select={navigation.open(value)}
      >
        view label(tab) { {tab.label} }
      </tabs.Tabs>
      <div class="tools">
        if state.is_example {
          <span
            class="badge wide-only"
            data-tip="Change anything in it, or start with an empty yard from the More menu"
          >
            "Example yard"
          </span>
        }
        <UndoButtons/>
        <YardMenu/>
      </div>
    </header>
    <main aria-busy={state.is_out_of_date}>
      <tabs.Panel id="tabs" class="tab-panel">
        match navigation.current {
          :plan => <PlanTab/>
          :orders => <Orders/>
          :stock => <div class="side-by-side"><Piles/><Bays/></div>
          :sheet => <RunSheet/>
          :machine => {
            <Setups/>
            <div class="side-by-side"><Shifts/><Changeovers/></div>
          }
        }
      </tabs.Panel>
    </main>
    <WhatHappened/>
    <dialog.ConfirmDialog/>
    <tooltips.Tooltips/>
    <toasts.ToastList/>
  </div>
}

view UndoButtons() {
  <button
    class="icon ghost"
    aria-label="Undo"
    data-tip="Undo"
    disabled={not state.can_undo}
    on.click={state.undo_change()}
  >
    <Icon name={icons.undo_2}/>
  </button>
  <button
    class="icon ghost"
    aria-label="Redo"
    data-tip="Redo"
    disabled={not state.can_redo}
    on.click={state.redo_change()}
  >
    <Icon name={icons.redo_2}/>
  </button>
}
