import test_tabs { becomes_true, css }
import ../document { Document }
import ../pages { open_with }
import ../rules/samples { order, small_yard }
import ../rules/yard { Yard }

with test_tabs

test "advice says what it gains, and applying it gives just that" {
  var yard = Yard { ..small_yard(), orders: [order(31, 40, :clean, :medium)] }
  yard.bays.truncate(1)
  tab = open_with(Document { yard })
  tab.click("What would help?")
  expect becomes_true(5s, () => tab.count(css("dialog li")) == 1)
  expect tab.texts(css("dialog li small")) == ["Fills every order, with 0 screen changes"]
  tab.click("Apply: Add a bay that holds 100 t")
  expect tab.texts(css("#orders-filled dd")) == ["1 of 1", "Nothing short was 40 t"]
  expect tab.texts(css(".bay .label strong")) == ["Bay 1", "Bay 2"]
  tab.click("Undo")
  expect tab.texts(css(".bay .label strong")) == ["Bay 1"]
}

test "an order that no setup can make is pointed out" {
  var yard = Yard { ..small_yard(), orders: [order(31, 40, :clean, :small)] }
  yard.setups[2].brick = yard.setups[2].concrete.take()
  tab = open_with(Document { yard })
  tab.click("What would help?")
  expect tab.is_visible("No setup has a yield that makes clean small for Customer 31.")
  expect becomes_true(5s, () => tab.has_text(css("dialog"), "No one change"))
}
