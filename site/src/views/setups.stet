// The machine's setups, and what each has been measured to yield.
import extra/data_table
import ../rules/edits
import ../rules/stone { Grade, Quality }
import ../rules/yard { Setup }
import ../rules/yields { Yield }
import ../state
import ./lists { ListSection, RowButtons }
import ./parts { ScreensBadge }
import ./setup_form { SetupForm }

const columns = [
  data_table.column("name", "Setup"),
  data_table.column("screens", "Screens"),
  data_table.column("gap", "Gap"),
  data_table.column("tons_an_hour", "Rate"),
  data_table.column("from_concrete", "From concrete", has_data: false),
  data_table.column("from_brick", "From brick", has_data: false),
  data_table.column("from_coarse", "From coarse again", has_data: false),
  data_table.actions_column("Actions"),
]

fn remove(setup: Setup) {
  lists.remove(setup.name, yard => edits.remove_setup(edit yard, setup.id))
}

pub view Setups() {
  var open_id: Int? = none
  live table = data_table.table(state.yard.setups, setup => "{setup.id}", columns)

  <ListSection
    title="Setups"
    hint="The bars show the percent of the feed that comes out as fines, small, medium and coarse, from light to dark, and then as rejects."
    add_label="Add a setup"
    on.add={@open_id = edits.new_id}
  >
    <data_table.Table table={@table} label="Setups" empty="There are no setups yet.">
      view cell(setup, field) {
        match field {
          "name" => "{setup.name}"
          "screens" => <ScreensBadge screens={setup.screens}/>
          "gap" => "{setup.gap} mm"
          "tons_an_hour" => "{setup.tons_an_hour} t/h"
          "from_concrete" => <YieldCell measured={setup.concrete} quality={:clean}/>
          "from_brick" => <YieldCell measured={setup.brick} quality={:mixed}/>
          "from_coarse" => <YieldCell measured={setup.coarse} quality={:clean}/>
          else => <RowButtons
            name={setup.name}
            on.edit={@open_id = setup.id}
            on.remove={remove(setup)}
          />
        }
      }
    </data_table.Table>
    if @table.page_count > 1 { <data_table.Footer table={@table}/> }
  </ListSection>
  if @open_id is some(id) {
    <SetupForm setup={state.yard.setups.first_where(it => it.id == id)} on.close={@open_id = none}/>
  }
}

view YieldCell(measured: Yield?, quality: Quality) {
  match measured {
    some(shares) => <YieldBar shares={shares} quality={quality}/>
    none => <span class="muted">"Not measured"</span>
  }
}

view YieldBar(shares: Yield, quality: Quality) {
  <div class="stacked yield" role="img" aria-label={in_words(shares)} data-tip={in_words(shares)}>
    for grade in Grade.all {
      if shares.percent(grade) == 0 { continue }
      <span data-quality={quality} data-grade={grade} style.flex-grow={shares.percent(grade)}>
        <span>"{shares.percent(grade)}"</span>
      </span>
    }
    if shares.reject_percent() > 0 {
      <span class="rejects" style.flex-grow={shares.reject_percent()}>
        <span>"{shares.reject_percent()}"</span>
      </span>
    }
  </div>
}

fn in_words(measured: Yield) -> Text {
  sizes = Grade.all.map(grade => "{measured.percent(grade)}% {grade.name}")
  "{sizes.join(", ")}, {measured.reject_percent()}% rejects"
}
