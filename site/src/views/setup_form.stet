// The form for a setup and its measured yields.
import calls
import editing { Draft }
import form_state
import ../rules/edits
import ../rules/yard { Feed, Screens, Setup }
import ../rules/yields { Percent, Yield }
import ../state
import ./lists { Field, FormButtons, FormDialog }

fn save(entered: calls.Edit<Setup?>) -> Bool {
  setup = form_state.typed(entered) else return true
  state.change(yard => edits.put_setup(edit yard, setup))
}

pub view SetupForm(setup: Setup?, on.close) {
  var draft = Draft.of(setup).preset((edit new) => if setup is none {
    new.id.set(edits.new_id)
    new.screens.set(:a)
    new.concrete.switch(true)
  })

  <FormDialog
    class="wide-form"
    title={if setup is none { "Add a setup" } else { "Edit a setup" }}
    on.close={on.close()}
  >
    <form edits={edit @draft} key={setup?.id} on.submit={if save(form) { on.close() }}>
      <div class="pair">
        <Field label="Name"><input value={edit @draft.name}/></Field>
        <Field label="Set of screens">
          <select value={edit @draft.screens}>
            for screens in Screens.all {
              <option value={screens.name}>"Set {screens.label}"</option>
            }
          </select>
        </Field>
        <Field label="Gap in mm"><input inputmode="numeric" value={edit @draft.gap}/></Field>
        <Field label="Tons an hour">
          <input inputmode="numeric" value={edit @draft.tons_an_hour}/>
        </Field>
      </div>
      <YieldFields feed={:concrete} measured={edit @draft.concrete}/>
      <YieldFields feed={:brick} measured={edit @draft.brick}/>
      <YieldFields feed={:coarse} measured={edit @draft.coarse}/>
      <FormButtons on.cancel={on.close()}/>
    </form>
  </FormDialog>
}

view YieldFields(feed: Feed, edit measured: Draft<Yield?>) {
  live shares = [
    @measured.fines.value(), @measured.small.value(), @measured.medium.value(),
    @measured.coarse.value(),
  ]
  live rejects = 100 - @shares.sum(share => Int(share else 0))

  <fieldset>
    <label>
      <input type="checkbox" checked={edit @measured}/>
      "Yield measured for {feed.label.lower_ascii()}"
    </label>
    if @measured.is_on() {
      <div class="shares">
        <ShareField label="Fines" feed={feed} share={edit @measured.fines}/>
        <ShareField label="Small" feed={feed} share={edit @measured.small}/>
        <ShareField label="Medium" feed={feed} share={edit @measured.medium}/>
        <ShareField label="Coarse" feed={feed} share={edit @measured.coarse}/>
        <output class.danger={@rejects < 0}>
          if @rejects < 0 { "{-@rejects}% too much" } else { "{@rejects}% rejects" }
        </output>
      </div>
    }
  </fieldset>
}

view ShareField(label: Str, feed: Feed, edit share: Draft<Percent>) {
  <Field label="{label} %">
    <input aria-label="{label} from {feed.name}" inputmode="numeric" value={edit @share}/>
  </Field>
}
