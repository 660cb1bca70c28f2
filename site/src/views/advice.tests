import test_tabs { becomes_true, css }
import ../document { Document }
import ../pages { open_with }
import ../rules/samples { order, small_yard }
import ../rules/yard { Order, Yard }

with test_tabs

test "advice says what it gains, and applying it gives just that" {
  var yard = Yard { ..small_yard(), orders: [order(31, 40, :clean, :medium)] }
  yard.bays.truncate(1)
  tab = open_with(Document { yard })
  tab.click("What would help?")
  expect becomes_true(5s, () => tab.count(css("dialog li")) == 1)
  expect tab.texts(css("dialog li small")) == ["Fills every order, with 0 screen changes"]
  tab.click("Apply: Add a bay that holds 100 t")
  expect tab.texts(css("#orders-filled dd")) == ["1 of 1", "Nothing short was 40 t"]
  expect tab.texts(css(".bay .label strong")) == ["Bay 1", "Bay 2"]
  tab.click("Undo")
  expect tab.texts(css(".bay .label strong")) == ["Bay 1"]
}

test "an order that no setup can make is pointed out" {
  var yard = Yard { ..small_yard(), orders: [order(31, 40, :clean, :small)] }
  yard.setups[2].brick = yard.setups[2].concrete.take()
  tab = open_with(Document { yard })
  tab.click("What would help?")
  expect tab.is_visible("No setup has a yield that makes clean small for Customer 31.")
  expect becomes_true(5s, () => tab.has_text(css("dialog"), "No one change"))
}

test "advice to give a customer another day says which of his orders it means" {
  var yard = small_yard()
  yard.shifts[0].hours = 0
  yard.orders = [
    Order { ..order(31, 40, :clean, :medium), customer: "Ash", last_day: :monday },
    Order { ..order(32, 70, :clean, :small), customer: "Ash", last_day: :monday },
  ]
  tab = open_with(Document { yard })
  tab.click("What would help?")
  expect becomes_true(5s, () => tab.count(css("dialog li")) == 2)
  tab.click("Apply: Give Ash (order 1, for 40 t of clean medium) until Tuesday")
  expect tab.texts(css(".order .outcome")) == ["Filled", "70 t short"]
}
