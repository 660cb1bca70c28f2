// The storage bays, and what's in them when the week starts.
import calls
import editing { Draft }
import form_state
import extra/data_table
import ../rules/edits
import ../rules/stone { Grade, Quality, weight }
import ../rules/yard { Bay, no_stock }
import ../state
import ./lists { Field, FormButtons, FormDialog, GradeOptions, ListSection, RowButtons }
import ./parts { ProductTag }

const columns = [
  data_table.column("name", "Bay"),
  data_table.column("capacity", "Holds"),
  data_table.column("opening.tons", "On Monday"),
  data_table.column("opening.product.grade", "Product"),
  data_table.actions_column("Actions"),
]

fn save(entered: calls.Edit<Bay?>) -> Bool {
  bay = form_state.typed(entered) else return true
  state.change(yard => edits.put_bay(edit yard, bay))
}

fn remove(bay: Bay) {
  lists.remove(bay.name, yard => yard.bays.retain(it => it.id != bay.id))
}

pub view Bays() {
  var open_id: Int? = none
  live table = data_table.table(state.yard.bays, bay => "{bay.id}", columns)

  <ListSection
    title="Storage bays"
    hint="A bay holds one product until it's empty. A run needs a bay for each size that it makes."
    add_label="Add a bay"
    on.add={@open_id = edits.new_id}
  >
    <data_table.Table table={@table} label="Bays" empty="There are no bays yet.">
      view cell(bay, field) {
        match field {
          "name" => "{bay.name}"
          "capacity" => "{weight(bay.capacity)}"
          "opening.tons" => "{weight(bay.opening.tons)}"
          "opening.product.grade" if bay.opening.tons == 0 => <span class="muted">"Empty"</span>
          "opening.product.grade" => <ProductTag product={bay.opening.product}/>
          else => <RowButtons name={bay.name} on.edit={@open_id = bay.id} on.remove={remove(bay)}/>
        }
      }
    </data_table.Table>
    if @table.page_count > 1 { <data_table.Footer table={@table}/> }
  </ListSection>
  if @open_id is some(id) {
    <BayForm bay={state.yard.bays.first_where(it => it.id == id)} on.close={@open_id = none}/>
  }
}

view BayForm(bay: Bay?, on.close) {
  var draft = Draft.of(bay).preset((edit new) => if bay is none {
    new.id.set(edits.new_id)
    new.name.set(edits.name_for_bay(state.yard))
  } else if bay?.opening.tons == 0 {
    // What the bay last held says nothing of the stone that's entered next.
    new.opening.product.quality.set(:mixed)
  })

  <FormDialog title={if bay is none { "Add a bay" } else { "Edit a bay" }} on.close={on.close()}>
    <form edits={edit @draft} key={bay?.id} on.submit={if save(form) { on.close() }}>
      <Field label="Name"><input value={edit @draft.name}/></Field>
      <div class="pair">
        <Field label="Tons it holds">
          <input inputmode="decimal" value={edit @draft.capacity}/>
        </Field>
        <Field label="Tons in it on Monday">
          <input inputmode="decimal" value={edit @draft.opening.tons}/>
        </Field>
        <Field label="Their size">
          <select value={edit @draft.opening.product.grade}><GradeOptions/></select>
        </Field>
        <Field label="Their quality">
          <select value={edit @draft.opening.product.quality}>
            <option value="clean">"Clean concrete"</option>
            <option value="mixed">"Mixed, with brick"</option>
          </select>
        </Field>
      </div>
      <FormButtons on.cancel={on.close()}/>
    </form>
  </FormDialog>
}
