// The piles of rubble that are waiting to be crushed.
import extra/data_table
import ../rules/edits
import ../rules/stone { Day, weight }
import ../rules/yard { Pile, Rubble }
import ../state
import ./editing { DayOptions, FormButtons, FormDialog, ListSection, RowButtons }
import ./parts { FeedTag }

const columns = [
  data_table.column("name", "Pile"),
  data_table.column("rubble", "Rubble"),
  data_table.column("tons", "Weight"),
  data_table.column("arrives", "Here from"),
  data_table.actions_column("Actions", width: 96),
]

fn save(pile: Pile) { state.change(yard => edits.put_pile(edit yard, pile)) }

fn remove(pile: Pile) {
  editing.remove(pile.name, yard => yard.piles.retain(it => it.id != pile.id))
}

pub view Piles() {
  var is_adding = false
  var changing: Pile? = none
  live table = data_table.table(state.yard.piles, pile => "{pile.id}", columns, is_paged: false)

  <ListSection
    title="Rubble piles"
    hint="Nothing is crushed before the day that it arrives."
    add_label="Add a pile"
    on.add={@is_adding = true}
  >
    <data_table.Table table={@table} label="Piles" empty="There are no piles yet.">
      view cell(pile, field) {
        match field {
          "name" => "{pile.name}"
          "rubble" => <FeedTag feed={pile.rubble.feed}/>
          "tons" => "{weight(pile.tons)}"
          "arrives" => "{pile.arrives.label}"
          else => <RowButtons name={pile.name} on.edit={@changing = pile} on.remove={remove(pile)}/>
        }
      }
    </data_table.Table>
  </ListSection>
  if @is_adding or @changing is not none {
    <PileForm pile={@changing} on.close={(@is_adding, @changing) = (false, none)}/>
  }
}

view PileForm(pile: Pile?, on.close) {
  <FormDialog title={if pile is none { "Add a pile" } else { "Edit a pile" }} on.close={on.close()}>
    <form
      on.submit={
        save(form)
        on.close()
      }
    >
      <input type="hidden" name="id" value={pile?.id else edits.new_id}/>
      <label>"Name" <input name="name" value={pile?.name else ""}/></label>
      <label>
        "Rubble"
        <select name="rubble" value={pile?.rubble else Rubble.concrete}>
          <option value="concrete">"Concrete, with no brick in it"</option>
          <option value="brick">"Brick, or brick and concrete together"</option>
        </select>
      </label>
      <div class="pair">
        <label>"Tons" <input name="tons" inputmode="decimal" value={pile?.tons}/></label>
        <label>
          "Here from"
          <select name="arrives" value={pile?.arrives else Day.monday}><DayOptions/></select>
        </label>
      </div>
      <FormButtons on.cancel={on.close()}/>
    </form>
  </FormDialog>
}
