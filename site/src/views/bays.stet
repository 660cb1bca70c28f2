// The storage bays, and what's in them when the week starts.
import extra/data_table
import ../rules/edits
import ../rules/stone { Grade, Quality, weight }
import ../rules/yard { Bay, no_stock }
import ../state
import ./editing { FormButtons, FormDialog, GradeOptions, ListSection, RowButtons }
import ./parts { ProductTag }

const columns = [
  data_table.column("name", "Bay"),
  data_table.column("capacity", "Holds"),
  data_table.column("opening.tons", "On Monday"),
  data_table.column("opening.product.grade", "Product"),
  data_table.actions_column("Actions", width: 96),
]

fn save(bay: Bay) { state.change(yard => edits.put_bay(edit yard, bay)) }

fn remove(bay: Bay) {
  editing.remove(bay.name, yard => yard.bays.retain(it => it.id != bay.id))
}

pub view Bays() {
  var is_adding = false
  var changing: Bay? = none
  live table = data_table.table(state.yard.bays, bay => "{bay.id}", columns, is_paged: false)

  <ListSection
    title="Storage bays"
    hint="A bay holds one product until it's empty. A run needs a bay for each size that it makes."
    add_label="Add a bay"
    on.add={@is_adding = true}
  >
    <data_table.Table table={@table} label="Bays" empty="There are no bays yet.">
      view cell(bay, field) {
        match field {
          "name" => "{bay.name}"
          "capacity" => "{weight(bay.capacity)}"
          "opening.tons" => "{weight(bay.opening.tons)}"
          "opening.product.grade" if bay.opening.tons == 0 => <span class="muted">"Empty"</span>
          "opening.product.grade" => <ProductTag product={bay.opening.product}/>
          else => <RowButtons name={bay.name} on.edit={@changing = bay} on.remove={remove(bay)}/>
        }
      }
    </data_table.Table>
  </ListSection>
  if @is_adding or @changing is not none {
    <BayForm bay={@changing} on.close={(@is_adding, @changing) = (false, none)}/>
  }
}

view BayForm(bay: Bay?, on.close) {
  // Stone of unknown quality is safer taken for mixed, so that's what an empty bay starts with.
  live stock = if bay is some(it) and it.opening.tons > 0 { some(copy it.opening) } else { none }

  <FormDialog title={if bay is none { "Add a bay" } else { "Edit a bay" }} on.close={on.close()}>
    <form
      on.submit={
        save(form)
        on.close()
      }
    >
      <input type="hidden" name="id" value={bay?.id else edits.new_id}/>
      <label>
        "Name" <input name="name" value={bay?.name else edits.name_for_bay(state.yard)}/>
      </label>
      <div class="pair">
        <label>
          "Tons it holds" <input name="capacity" inputmode="decimal" value={bay?.capacity}/>
        </label>
        <label>
          "Tons in it on Monday"
          <input name="opening.tons" inputmode="decimal" value={@stock?.tons else no_stock.tons}/>
        </label>
        <label>
          "Their size"
          <select name="opening.product.grade" value={@stock?.product.grade else Grade.medium}>
            <GradeOptions/>
          </select>
        </label>
        <label>
          "Their quality"
          <select name="opening.product.quality" value={@stock?.product.quality else Quality.mixed}>
            <option value="clean">"Clean concrete"</option>
            <option value="mixed">"Mixed, with brick"</option>
          </select>
        </label>
      </div>
      <FormButtons on.cancel={on.close()}/>
    </form>
  </FormDialog>
}
