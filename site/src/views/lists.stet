// What the screens for entering the yard have in common.
import icons { Icon }
import widgets/dialog
import widgets/toasts
import ../rules/stone { Day, Grade }
import ../rules/yard { Yard }
import ../state

// A titled list, with a button that adds to it.
pub view ListSection(title: Str, hint: Str, add_label: Str, on.add, children: view()) {
  <section class="panel">
    <header>
      <hgroup><h2>{title}</h2><p>{hint}</p></hgroup>
      <button on.click={on.add()}><Icon name={icons.plus}/>{add_label}</button>
    </header>
    children()
  </section>
}

pub view RowButtons(name: Str, on.edit, on.remove) {
  <div class="row-buttons">
    <button class="icon small ghost" aria-label="Edit {name}" data-tip="Edit" on.click={on.edit()}>
      <Icon name={icons.pencil}/>
    </button>
    <button
      class="icon small ghost"
      aria-label="Remove {name}"
      data-tip="Remove"
      on.click={on.remove()}
    >
      <Icon name={icons.trash_2}/>
    </button>
  </div>
}

// A click outside doesn't close it, since that would lose what has been typed.
pub view FormDialog(title: Str, on.close, children: view(), ...dialog.AlertDialog) {
  <dialog.AlertDialog aria-label={title} on.close={on.close()} ...>
    <h2>{title}</h2>
    children()
  </dialog.AlertDialog>
}

// A field's message is put after its label, and the div keeps the two in one cell of a grid.
pub view Field(label: Str, children: view()) {
  <div><label>{label} children()</label></div>
}

pub view FormButtons(accept: Str = "Save", on.cancel) {
  <footer>
    <button type="button" on.click={on.cancel()}>"Cancel"</button>
    <button class="primary">{accept}</button>
  </footer>
}

pub view DayOptions() {
  for day in Day.all { <option value={day.name}>{day.label}</option> }
}

pub view GradeOptions() {
  for grade in Grade.all { <option value={grade.name}>{grade.label}</option> }
}

pub fn remove(name: Str, take_out: pure fn(edit Yard)) {
  if state.change(take_out) { toasts.show("Removed {name}. Undo brings it back.") }
}
