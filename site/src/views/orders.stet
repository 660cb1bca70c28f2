// The screen that lists the week's orders.
import extra/data_table
import ../rules/edits
import ../rules/stone { Day, Grade, weight }
import ../rules/yard { Order }
import ../state
import ./editing { DayOptions, FormButtons, FormDialog, GradeOptions, ListSection, RowButtons }
import ./parts { FillBadge, WantedTag }
import ./pins { RushPin }

const columns = [
  data_table.column("customer", "Customer"),
  data_table.column("grade", "Stone"),
  data_table.column("tons", "Ordered"),
  data_table.column("last_day", "Collected"),
  data_table.column("is_rush", "Rush"),
  data_table.column("planned", "In the plan", has_data: false),
  data_table.actions_column("Actions", width: 96),
]

fn save(order: Order) { state.change(yard => edits.put_order(edit yard, order)) }

fn remove(order: Order) {
  editing.remove(order.customer, yard => yard.orders.retain(it => it.id != order.id))
}

pub view Orders() {
  var is_adding = false
  var changing: Order? = none
  live table = data_table.table(state.yard.orders, order => "{order.id}", columns, is_paged: false)

  <ListSection
    title="Orders"
    hint="An order can be collected on any of its days, in several loads. Rush orders are filled first."
    add_label="Add an order"
    on.add={@is_adding = true}
  >
    <data_table.Table table={@table} label="Orders" empty="There are no orders yet.">
      view cell(order, field) {
        match field {
          "customer" => "{order.customer}"
          "grade" => <WantedTag order={order}/>
          "tons" => "{weight(order.tons)}"
          "last_day" => "{order.days()}"
          "is_rush" => <RushPin id={order.id} customer={order.customer}/>
          "planned" => <Outcome id={order.id}/>
          else => <RowButtons
            name={order.customer}
            on.edit={@changing = order}
            on.remove={remove(order)}
          />
        }
      }
    </data_table.Table>
  </ListSection>
  if @is_adding or @changing is not none {
    <OrderForm order={@changing} on.close={(@is_adding, @changing) = (false, none)}/>
  }
}

view Outcome(id: Int) {
  if not state.is_out_of_date
      and state.yard.orders.find_where(order => order.id == id) is some(at) {
    <FillBadge owed={state.plan.ledger.owed(at)}/>
  } else {
    <span class="muted">"Planning…"</span>
  }
}

pub view OrderForm(order: Order?, on.close) {
  <FormDialog
    title={if order is none { "Add an order" } else { "Edit an order" }}
    on.close={on.close()}
  >
    <form
      on.submit={
        save(form)
        on.close()
      }
    >
      <input type="hidden" name="id" value={order?.id else edits.new_id}/>
      <label>"Customer" <input name="customer" value={order?.customer else ""}/></label>
      <div class="pair">
        <label>
          "Size"
          <select name="grade" value={order?.grade else Grade.medium}>
            <GradeOptions/>
          </select>
        </label>
        <label>"Tons" <input name="tons" inputmode="decimal" value={order?.tons}/></label>
        <label>
          "First day"
          <select name="first_day" value={order?.first_day else Day.monday}><DayOptions/></select>
        </label>
        <label>
          "Last day"
          <select name="last_day" value={order?.last_day else Day.friday}><DayOptions/></select>
        </label>
      </div>
      <label>
        <input type="checkbox" name="needs_clean" checked={order?.needs_clean else false}/>
        "Clean concrete only, with no brick"
      </label>
      <label>
        <input type="checkbox" name="is_rush" checked={order?.is_rush else false}/>
        "Rush order, to be filled first"
      </label>
      <FormButtons on.cancel={on.close()}/>
    </form>
  </FormDialog>
}
