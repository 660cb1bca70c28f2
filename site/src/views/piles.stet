// The piles of rubble that are waiting to be crushed.
import calls
import editing { Draft }
import form_state
import extra/data_table
import ../rules/edits
import ../rules/stone { Day, weight }
import ../rules/yard { Pile, Rubble }
import ../state
import ./lists { DayOptions, Field, FormButtons, FormDialog, ListSection, RowButtons }
import ./parts { FeedTag }

const columns = [
  data_table.column("name", "Pile"),
  data_table.column("rubble", "Rubble"),
  data_table.column("tons", "Weight"),
  data_table.column("arrives", "Here from"),
  data_table.actions_column("Actions"),
]

fn save(entered: calls.Edit<Pile?>) -> Bool {
  pile = form_state.typed(entered) else return true
  state.change(yard => edits.put_pile(edit yard, pile))
}

fn remove(pile: Pile) {
  lists.remove(pile.name, yard => yard.piles.retain(it => it.id != pile.id))
}

pub view Piles() {
  var open_id: Int? = none
  live table = data_table.table(state.yard.piles, pile => "{pile.id}", columns)

  <ListSection
    title="Rubble piles"
    hint="Nothing is crushed before the day that it arrives."
    add_label="Add a pile"
    on.add={@open_id = edits.new_id}
  >
    <data_table.Table table={@table} label="Piles" empty="There are no piles yet.">
      view cell(pile, field) {
        match field {
          "name" => "{pile.name}"
          "rubble" => <FeedTag feed={pile.rubble.feed}/>
          "tons" => "{weight(pile.tons)}"
          "arrives" => "{pile.arrives.label}"
          else => <RowButtons
            name={pile.name}
            on.edit={@open_id = pile.id}
            on.remove={remove(pile)}
          />
        }
      }
    </data_table.Table>
    if @table.page_count > 1 { <data_table.Footer table={@table}/> }
  </ListSection>
  if @open_id is some(id) {
    <PileForm pile={state.yard.piles.first_where(it => it.id == id)} on.close={@open_id = none}/>
  }
}

view PileForm(pile: Pile?, on.close) {
  var draft = Draft.of(pile).preset((edit new) => if pile is none {
    new.id.set(edits.new_id)
    new.rubble.set(:concrete)
  })

  <FormDialog title={if pile is none { "Add a pile" } else { "Edit a pile" }} on.close={on.close()}>
    <form edits={edit @draft} key={pile?.id} on.submit={if save(form) { on.close() }}>
      <Field label="Name"><input value={edit @draft.name}/></Field>
      <Field label="Rubble">
        <select value={edit @draft.rubble}>
          <option value="concrete">"Concrete, with no brick in it"</option>
          <option value="brick">"Brick, or brick and concrete together"</option>
        </select>
      </Field>
      <div class="pair">
        <Field label="Tons"><input inputmode="decimal" value={edit @draft.tons}/></Field>
        <Field label="Here from"><select value={edit @draft.arrives}><DayOptions/></select></Field>
      </div>
      <FormButtons on.cancel={on.close()}/>
    </form>
  </FormDialog>
}
