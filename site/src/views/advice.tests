import test_tabs { becomes_true, css }
import ../document { Document, Week }
import ../pages { advice, figures, go, open_with, outcomes, rows, wait_for_plan }
import ../rules/samples { makes, one_bay_yard, order, small_yard }
import ../rules/yard { Order, Yard }

with test_tabs

test "advice says what it gains, and applying it gives just that" {
  var yard = Yard { ..small_yard(), orders: [order(31, 40, :clean, :medium)] }
  yard.bays.truncate(1)
  tab = open_with(Document { yard })
  tab.click("What would help?")
  expect becomes_true(5s, () => tab.count(css("dialog li")) == 1)
  expect tab.texts(css("dialog li small")) == ["Fills every order, with 0 screen changes"]
  tab.click("Apply: Add a bay that holds 100 t")
  expect tab.texts(css("#orders-filled dd")) == ["1 of 1", "Nothing short was 40 t"]
  expect tab.texts(css(".bay .label strong")) == ["Bay 1", "Bay 2"]
  tab.click("Undo")
  expect tab.texts(css(".bay .label strong")) == ["Bay 1"]
}

test "an order that no setup can make is pointed out" {
  var yard = Yard { ..small_yard(), orders: [order(31, 40, :clean, :small)] }
  yard.setups[2].brick = yard.setups[2].concrete.take()
  tab = open_with(Document { yard })
  tab.click("What would help?")
  expect tab.is_visible("No setup has a yield that makes clean small for Customer 31.")
  expect becomes_true(5s, () => tab.has_text(css("dialog"), "No one change"))
}

test "advice to give a customer another day says which of his orders it means" {
  var yard = small_yard()
  yard.shifts[0].hours = 0
  yard.orders = [
    Order { ..order(31, 40, :clean, :medium), customer: "Ash", last_day: :monday },
    Order { ..order(32, 70, :clean, :small), customer: "Ash", last_day: :monday },
  ]
  tab = open_with(Document { yard })
  tab.click("What would help?")
  expect becomes_true(5s, () => tab.count(css("dialog li")) == 2)
  tab.click("Apply: Give Ash (order 1, for 40 t of clean medium) until Tuesday")
  expect tab.texts(css(".order .outcome")) == ["Filled", "70 t short"]
}

const fills_all = "Fills every order, with 0 screen changes"

test "a day that's pinned to no crushing can be unpinned, or its order given another day" {
  tab = open_with(Document { yard: one_bay_yard() })
  tab.click("Pin Monday's setup")
  tab.click("Pin no crushing")
  wait_for_plan(tab)
  expect tab.texts(css(".day-pin .name"))[0] == "No crushing" and outcomes(tab) == ["90 t short"]
  expect advice(tab) == ["Unpin Monday {fills_all}", "Give Ash until Tuesday {fills_all}"]
}

test "with no pile, the advice is to bring in rubble, and applying it adds a pile" {
  tab = open_with(Document { yard: Yard { ..one_bay_yard(), piles: [] } })
  expect advice(tab) == ["Bring in 300 t more concrete by Monday {fills_all}"]
  tab.click("Apply: Bring in 300 t more concrete by Monday")
  expect outcomes(tab) == ["Filled"]
  go(tab, "Piles and bays")
  expect rows(tab, "Piles") == [["Extra concrete", "Concrete", "300 t", "Monday"]]
}

test "nothing is offered when it would take both rubble and a second bay" {
  var yard = Yard { ..one_bay_yard(), piles: [] }
  yard.setups[0].concrete = makes(fines: 10, small: 90)
  tab = open_with(Document { yard })
  expect advice(tab).is_empty()
  expect tab.is_visible(
    "No one change to the pins, hours, bays, rubble or days was found to help much. It may take several."
  )
}

test "when the saved plan is just a poor one, the advice is to change nothing" {
  yard = one_bay_yard()
  tab = open_with(Document { yard, planned: Week { yard, steps: [] } })
  expect outcomes(tab) == ["90 t short"]
  offer = "Change nothing, and use a better plan that has turned up"
  expect advice(tab) == ["{offer} {fills_all}"]
  tab.click("Apply: {offer}")
  expect figures(tab) == ["1 of 1", "0", "100 t", "0 t"]
}
