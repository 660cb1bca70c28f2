import test_tabs { BrowserTab, css, open_tab }
import ../document { Document }
import ../pages { go, open_sample_week, open_with, rows, wait_for_plan }
import ../rules/samples { order, small_yard }
import ../rules/yard { Yard }

with test_tabs

fn open_orders() -> BrowserTab {
  tab = open_sample_week()
  go(tab, "Orders")
  tab
}

fn row(tab: BrowserTab, number: Int) -> List<Text> { rows(tab, "Orders")[number - 1] }

test "the orders are listed with how the plan does by each" {
  tab = open_orders()
  expect row(tab, 1) == ["Customer 31", "Clean medium", "80 t", "Mon to Sat", "Filled"]
  expect row(tab, 2) == ["Customer 32", "Any coarse", "25 t", "Mon to Sat", "15 t short"]
}

test "an order that's added is planned for" {
  tab = open_orders()
  tab.click("Add an order")
  tab.type("Customer", "Quay Works")
  tab.type("Size", "Small")
  tab.type("Tons", "42.5")
  tab.type("First day", "Thursday")
  tab.type("Last day", "Thursday")
  tab.click("Clean concrete only, with no brick")
  tab.click("Save")
  wait_for_plan(tab)
  expect row(tab, 3) == ["Quay Works", "Clean small", "42.5 t", "Thursday", "Filled"]
  go(tab, "Plan")
  expect tab.texts(css(".order .slot"))[12..] == ["", "", "", "42.5 t", "", ""]
}

test "a form that's half filled or wrong says why, and saves nothing" {
  tab = open_orders()
  tab.click("Add an order")
  tab.type("Tons", "-5")
  tab.click("Save")
  expect tab.is_visible("Enter a name.") and tab.is_visible("Enter from 0 to 1,000,000 tons.")
  tab.type("Customer", "Quay Works")
  tab.type("Tons", "5")
  tab.type("First day", "Saturday")
  tab.click("Save")
  expect tab.is_visible("The last day is before the first.")
  tab.click("Cancel")
  expect tab.count(css("tbody td")) == 14 and tab.is_disabled("Undo")
}

test "editing an order keeps what wasn't touched, and a removal can be undone" {
  tab = open_orders()
  tab.click("Rush Customer 31")
  tab.click("Edit Customer 31")
  tab.type("Tons", "60")
  tab.click("Save")
  wait_for_plan(tab)
  expect row(tab, 1) == ["Customer 31", "Clean medium", "60 t", "Mon to Sat", "Filled"]
  expect tab.attribute("Rush Customer 31", "aria-pressed") == "true"
  tab.click("Remove Customer 31")
  go(tab, "Plan")
  wait_for_plan(tab)
  expect tab.texts(css(".order strong")) == ["Customer 32"]
  tab.click("Undo")
  expect tab.texts(css(".order strong")) == ["Customer 31", "Customer 32"]
}

test "an open form doesn't undo what another tab has changed meanwhile" {
  tab = open_orders()
  other = open_tab("/")
  tab.click("Edit Customer 31")
  tab.type("Tons", "60")
  other.click("Rush Customer 31")
  wait_for_plan(tab)
  tab.click("Save")
  tab.click("Save")  // The first press only points out the other tab's change.
  expect row(tab, 1)[2] == "60 t" and tab.attribute("Rush Customer 31", "aria-pressed") == "true"
}

test "an order can be added to a file that has the highest id allowed" {
  tab = open_with(Document {
    yard: Yard { ..small_yard(), orders: [order((1 << 50) - 1, 40, :clean, :medium)] },
  })

  go(tab, "Orders")
  tab.click("Add an order")
  tab.type("Customer", "Quay Works")
  tab.type("Tons", "5")
  tab.click("Save")
  expect row(tab, 2)[0] == "Quay Works"
}
