import test_tabs { css }
import ../document { Document }
import ../pages { go, open_sample_week, open_with, rows, wait_for_plan }
import ../rules/samples { small_yard, stock }

with test_tabs

test "a bay can't start the week overflowing" {
  tab = open_sample_week()
  go(tab, "Piles and bays")
  tab.click("Edit Bay 2")
  tab.type("Tons in it on Monday", "100.1")
  tab.click("Save")
  expect tab.is_visible("Opening: The stock has to be from 0 to what the bay holds.")
  tab.type("Tons in it on Monday", "100")
  tab.type("Their size", "Coarse")
  tab.click("Save")
  expect rows(tab, "Bays")[..2]
    == [["Bay 1", "100 t", "0 t", "Empty"], ["Bay 2", "100 t", "100 t", "Mixed coarse"]]
}

test "a new bay is offered a name that isn't taken, and its stock fills an order" {
  tab = open_sample_week()
  go(tab, "Piles and bays")
  tab.click("Remove Bay 1")
  tab.click("Add a bay")
  expect tab.value("Name") == "Bay 5"
  tab.type("Tons it holds", "90")
  tab.type("Tons in it on Monday", "80")
  tab.type("Their quality", "Clean concrete")
  tab.click("Save")
  go(tab, "Plan")
  wait_for_plan(tab)
  expect tab.texts(css(".bay .label strong")) == ["Bay 2", "Bay 3", "Bay 4", "Bay 5"]
  expect tab.texts(css(".order .slot"))[0] == "80 t"
}

test "stone that's entered is clean only in a bay that has clean stone, unless someone says so" {
  var yard = small_yard()
  openings = [
    stock(0, :clean, :small), stock(0, :mixed, :small), stock(1, :clean, :small),
    stock(1, :mixed, :small),
  ]
  for at, edit bay in yard.bays { bay.opening = openings[at] }
  tab = open_with(Document { yard })
  go(tab, "Piles and bays")
  for bay in yard.bays {
    tab.click("Edit {bay.name}")
    tab.type("Tons in it on Monday", "50")
    tab.click("Save")
  }

  expect rows(tab, "Bays").map(row => row[3])
    == ["Mixed small", "Mixed small", "Clean small", "Mixed small"]
}
