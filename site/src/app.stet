// Plans a week of runs for a rubble crusher.
import icons { Icon }
import site
import widgets/shortcuts
import widgets/toasts
import widgets/tooltips
import ./state
import ./views/board { Board }
import ./views/pins { ReplanControls }
import ./views/scene { Scene }
import ./views/summary { Summary }

const config = site.Config { base: "./", wasm: ["site/src/planner/planner"] }

type Command = undo | redo

const commands = [
  shortcuts.Command { id: Command.undo, label: "Undo", keys: "mod+z" },
  shortcuts.Command { id: Command.redo, label: "Redo", keys: "mod+shift+z" },
]

var listener = shortcuts.Listener()

fn press(key: KeyEvent) {
  command = @listener.press(key, commands) else return
  match command {
    :undo => state.undo_change()
    :redo => state.redo_change()
  }
}

view Page() {
  <div class="app" on.keydown={press(event)}>
    <header class="top-bar">
      <h1><Icon name={icons.mountain}/>"Rubble Crusher Run Plan"</h1>
      <UndoButtons/>
    </header>
    <main aria-busy={state.is_out_of_date}>
      if state.has_plan {
        <div class="overview"><Summary/><ReplanControls/></div>
        <Scene/>
        <Board/>
      } else {
        <p class="empty" role="status"><span class="spinner"></span>"Planning the week…"</p>
      }
    </main>
    <tooltips.Tooltips/>
    <toasts.ToastList/>
  </div>
}

view UndoButtons() {
  <div class="tools">
    <button
      class="icon ghost"
      aria-label="Undo"
      data-tip="Undo"
      disabled={not state.can_undo}
      on.click={state.undo_change()}
    >
      <Icon name={icons.undo_2}/>
    </button>
    <button
      class="icon ghost"
      aria-label="Redo"
      data-tip="Redo"
      disabled={not state.can_redo}
      on.click={state.redo_change()}
    >
      <Icon name={icons.redo_2}/>
    </button>
  </div>
}
