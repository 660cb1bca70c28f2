// The screen that lists the week's orders.
import calls
import editing { Draft }
import form_state
import extra/data_table
import ../rules/edits
import ../rules/stone { Day, Grade, weight }
import ../rules/yard { Order }
import ../state
import ./lists { DayOptions, Field, FormButtons, FormDialog, GradeOptions, ListSection, RowButtons }
import ./parts { FillBadge, WantedTag }
import ./pins { RushPin }

const columns = [
  data_table.column("customer", "Customer"),
  data_table.column("grade", "Stone"),
  data_table.column("tons", "Ordered"),
  data_table.column("last_day", "Collected"),
  data_table.column("is_rush", "Rush"),
  data_table.column("planned", "In the plan", has_data: false),
  data_table.actions_column("Actions"),
]

fn save(entered: calls.Edit<Order?>) -> Bool {
  order = form_state.typed(entered) else return true
  state.change(yard => edits.put_order(edit yard, order))
}

fn remove(order: Order) {
  lists.remove(order.customer, yard => yard.orders.retain(it => it.id != order.id))
}

pub view Orders() {
  var open_id: Int? = none
  live table = data_table.table(state.yard.orders, order => "{order.id}", columns)

  <ListSection
    title="Orders"
    hint="An order can be collected on any of its days, in several loads. Rush orders are filled first."
    add_label="Add an order"
    on.add={@open_id = edits.new_id}
  >
    <data_table.Table table={@table} label="Orders" empty="There are no orders yet.">
      view cell(order, field) {
        match field {
          "customer" => "{order.customer}"
          "grade" => <WantedTag order={order}/>
          "tons" => "{weight(order.tons)}"
          "last_day" => "{order.days()}"
          "is_rush" => <RushPin id={order.id} customer={order.customer}/>
          "planned" => <Outcome id={order.id}/>
          else => <RowButtons
            name={order.customer}
            on.edit={@open_id = order.id}
            on.remove={remove(order)}
          />
        }
      }
    </data_table.Table>
    if @table.page_count > 1 { <data_table.Footer table={@table}/> }
  </ListSection>
  if @open_id is some(id) {
    <OrderForm order={state.yard.orders.first_where(it => it.id == id)} on.close={@open_id = none}/>
  }
}

view Outcome(id: Int) {
  if not state.is_out_of_date
      and state.yard.orders.find_where(order => order.id == id) is some(at) {
    <FillBadge owed={state.plan.ledger.owed(at)}/>
  } else {
    <span class="muted">"Planning…"</span>
  }
}

view OrderForm(order: Order?, on.close) {
  var draft = Draft.of(order).preset((edit new) => if order is none {
    new.id.set(edits.new_id)
    new.grade.set(:medium)
    new.first_day.set(:monday)
    new.last_day.set(:friday)
  })

  <FormDialog
    title={if order is none { "Add an order" } else { "Edit an order" }}
    on.close={on.close()}
  >
    <form edits={edit @draft} key={order?.id} on.submit={if save(form) { on.close() }}>
      <Field label="Customer"><input value={edit @draft.customer}/></Field>
      <div class="pair">
        <Field label="Size"><select value={edit @draft.grade}><GradeOptions/></select></Field>
        <Field label="Tons"><input inputmode="decimal" value={edit @draft.tons}/></Field>
        <Field label="First day">
          <select value={edit @draft.first_day}><DayOptions/></select>
        </Field>
        <Field label="Last day"><select value={edit @draft.last_day}><DayOptions/></select></Field>
      </div>
      <label>
        <input type="checkbox" checked={edit @draft.needs_clean}/>
        "Clean concrete only, with no brick"
      </label>
      <label>
        <input type="checkbox" checked={edit @draft.is_rush}/>"Rush order, to be filled first"
      </label>
      <FormButtons on.cancel={on.close()}/>
    </form>
  </FormDialog>
}
