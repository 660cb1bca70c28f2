// A weight that's typed means the same in every form, whatever the browser's language.
import json
import test_tabs { BrowserTab, css }
import ./document { Document }
import ./entries { with_entries, worked }
import ./pages { go, open_with, wait_for_plan }
import ./rules/brick_monday { ash_yard }
import ./rules/samples { counted, crush, load, order, stock }
import ./rules/steps { Step }
import ./rules/stone { Product, Tons }
import ./rules/worked_day { WorkedLoad }
import ./rules/yard { Order, Yard }
import ./rules/yields { tons_in }

with test_tabs

// Monday has a run, a load, an added load and a count, each with room for some thousands of tons.
fn roomy_yard() -> Yard {
  var yard = ash_yard()
  (yard.piles[0].tons, yard.setups[0].tons_an_hour) = (50_000, 2000)
  for edit bay in yard.bays { bay.capacity = 50_000 }
  yard.bays[0].opening = stock(30_000, :clean, :medium)
  yard.orders = [
    Order { ..order(31, 30_000, :clean, :medium), customer: "Ash" },
    Order { ..order(32, 1, :clean, :fines), customer: "Birch" },
  ]
  product = Product { grade: :medium, quality: :clean }
  with_entries(
    worked(yard, [crush(:pile(0), 111, 0, 1), load(0, 0, 1111.1)], :saturday),
    :monday,
    day => {
      day.jobs.push(:load(WorkedLoad { order: 0, bay: 0, product, planned: 0, tons: 2.2 }))
      day.counts.push(counted(1, 3333, :clean, :coarse))
    },
  )
}

fn saved_yard(tab: BrowserTab) -> Yard {
  (json.try_decode<Document>(tab.stored(:local, "crusher") else "") else panic("it was saved")).yard
}

// Types into one field of a form. Returns the yard that's saved, or none if the form is refused.
fn entered(tab: BrowserTab, opener: Str, field: Str, text: Str) -> Yard? {
  tab.click(opener)
  tab.type(field, text)
  tab.click("Save")
  if tab.count(css("dialog")) > 0 {
    tab.click("Cancel")
    return none
  }

  wait_for_plan(tab)
  saved_yard(tab)
}

fn tons_of(step: Step) -> Tons? {
  match step {
    :crush(run) => tons_in(run.lots)
    :load(load) => load.tons
    :count(count) => count.tons
    :fit(_) | :next_day => none
  }
}

const monday_fields: List<Text> = [
  "Run from Slab",
  "Load for Ash from Bay 1",
  "Tons of added load 1",
  "Tons counted in Bay 2",
]

test "each weight is read or refused just as the bay's form does it" {
  set_time_limit(120s)
  tab = open_with(Document { yard: roomy_yard() }, language: each("en-US", "de", "fr"))
  for text in ["1.200", "1,200", "1200,5", " 1200.5 ", "1.200,5", "12.50", "١٢٠٠"] {
    go(tab, "Piles and bays")
    tons: Tons? = entered(tab, "Edit Bay 4", "Tons it holds", text)?.bays[3].capacity
    expect entered(tab, "Edit Wall", "Tons", text)?.piles[1].tons == tons
    go(tab, "Orders")
    expect entered(tab, "Edit Birch", "Tons", text)?.orders[1].tons == tons
    go(tab, "Run sheet")
    for at, field in monday_fields {
      yard = entered(tab, "What happened on Monday", field, text)
      taken = if yard?.worked is some(worked) { tons_of(worked.steps[at]) } else { none }
      is_part_of_a_lot = at == 0 and tons is some(it) and it.units % 100 != 0
      expect taken == if is_part_of_a_lot { none } else { tons }
    }
  }
}

test "a form that's saved as it opens changes nothing, in any language" {
  tab = open_with(Document { yard: roomy_yard() }, language: each("en-US", "de", "fr", "ar-EG"))
  tab.click("What happened on Monday")
  tab.click("Save")
  expect tab.count(css("dialog")) == 0 and saved_yard(tab) == roomy_yard()
}
