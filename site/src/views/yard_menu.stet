// What can be done to the yard as a whole.
import browser
import icons { Icon }
import json
import uploads
import widgets/dialog
import widgets/menus
import ../document { Document }
import ../example { example_yard }
import ../rules/yard { Yard }
import ../state
import ./start_week { StartWeekDialog }

action replace_yard(question: Text, yard: Yard) {
  skip if running

  detail =
    "This replaces the yard that's here. Undo brings it back until you close or reload the page."
  if await dialog.confirm(
    question,
    detail: detail,
    accept: "Replace the yard",
    is_destructive: true,
  ) {
    state.start_over(Document { yard })
  }
}

fn save_file() {
  text = json.encode(Document { yard: state.yard, planned: state.planned })
  Files.download(File([text], "crusher-plan.json"))
}

view OpenDialog(on.close) {
  var problem = ""

  action open(file: File) {
    restart if running

    text = await Files.read_text(file) else ""
    if json.try_decode<Document>(text) is some(document) {
      state.start_over(document)
      await on.close()
    } else {
      @problem = "That isn't a file that this page saved, so nothing was changed."
    }
  }

  <dialog.Dialog aria-label="Open a file" on.close={on.close()}>
    <h2>"Open a file"</h2>
    <p>
      "It replaces the yard that's here. Undo brings it back until you close or reload the page."
    </p>
    <uploads.DropZone class="empty" on.files={if value.first() is some(file) { open(file) }}>
      <uploads.FileButton
        accept=".json"
        multiple={false}
        on.files={if value.first() is some(file) { open(file) }}
      >
        "Choose a file"
      </uploads.FileButton>
      "or drop one here"
    </uploads.DropZone>
    if not @problem.is_empty() { <p class="alert danger" role="alert">{@problem}</p> }
    <footer><button on.click={on.close()}>"Cancel"</button></footer>
  </dialog.Dialog>
}

pub view YardMenu() {
  var is_starting_week = false
  var is_opening = false

  <menus.Menu class="icon ghost" aria-label="More">
    view label() { <Icon name={icons.ellipsis}/> }
    <menus.MenuItem disabled={state.is_out_of_date} on.click={@is_starting_week = true}>
      "Start next week…"
    </menus.MenuItem>
    <menus.MenuItem on.click={save_file()}>"Save to a file"</menus.MenuItem>
    <menus.MenuItem on.click={@is_opening = true}>"Open a file…"</menus.MenuItem>
    <menus.MenuItem on.click={replace_yard("Start with an empty yard?", Yard {})}>
      "Start with an empty yard…"
    </menus.MenuItem>
    <menus.MenuItem on.click={replace_yard("Load the example?", example_yard())}>
      "Load the example…"
    </menus.MenuItem>
  </menus.Menu>
  if @is_starting_week { <StartWeekDialog on.close={@is_starting_week = false}/> }
  if @is_opening { <OpenDialog on.close={@is_opening = false}/> }
}
