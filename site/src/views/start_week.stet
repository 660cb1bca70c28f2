// Asks before next week is started, and shows what clearing the bays would do.
import calls
import editing { Draft }
import fields { Fields }
import form_state
import widgets/toasts
import ../document { Document }
import ../report/words
import ../rules/clearing { clear_bays }
import ../rules/next_week { next_week }
import ../rules/stone { Weight }
import ../state
import ../weight_field
import ./lists { Field, FormButtons, FormDialog }

data Choices { clear_under: Weight = 0 }

Choices is Fields

pub view StartWeekDialog(on.close) {
  // The list and the new week are both made from the plan that was on show when this opened.
  var week = state.planned
  var end = state.plan.ledger
  var draft = Draft.of(Choices {}).preset((edit new) => weight_field.show(edit new.clear_under, 0))
  live leftovers = clear_bays(@end, @draft.clear_under.value() else 0).leftovers

  fn start(entered: calls.Edit<Choices>) {
    if state.is_out_of_date or state.planned != @week {
      toasts.show("The plan changed meanwhile, so the week wasn't started.", kind: :warning)
    } else {
      clear_under = form_state.typed(entered).clear_under
      state.start_over(Document { yard: next_week(@end, clear_under: clear_under) })
    }

    on.close()
  }

  <FormDialog title="Start next week?" on.close={on.close()}>
    <p>
      "The piles and bays start as this plan leaves them, apart from any bays that you clear. Filled orders and the days' pins go. Orders that are short stay for what they lack, and a rush order is still a rush."
    </p>
    <form edits={edit @draft} key="next week" on.submit={start(form)}>
      <Field label="Clear bays with less than">
        <span class="input">
          <input
            inputmode="decimal"
            aria-label="Clear bays with less than"
            value={edit @draft.clear_under}
          />
          <span>"t"</span>
        </span>
      </Field>
      <ul class="leftovers" aria-label="Bays under that figure" aria-live="polite">
        for leftover in @leftovers {
          <li class.stays={leftover.fate is not :onto(_)}>
            {words.fate(leftover, @end.yard.value)}
          </li>
        }
      </ul>
      <FormButtons accept="Start next week" on.cancel={on.close()}/>
    </form>
  </FormDialog>
}
