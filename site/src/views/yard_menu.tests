import test_tabs { BrowserTab, css, open_tab }
import ../document { Week }
import ../pages { go, open_file, open_sample_week, open_with, rows, wait_for_plan }
import ../report/sample_week { sample_plan }

with test_tabs

fn pick(tab: BrowserTab, item: Str) {
  tab.click("More")
  tab.click(item)
}

test "next week starts from what this week leaves" {
  tab = open_sample_week()
  pick(tab, "Start next week…")
  tab.click("Start next week")
  wait_for_plan(tab)
  go(tab, "Piles and bays")
  expect rows(tab, "Piles").map(row => row[2..].join(" "))
    == ["900 t Monday", "440 t Monday", "200 t Monday"]
  expect rows(tab, "Bays").map(row => row[2..].join(" "))
    == ["30 t Mixed medium", "10 t Clean coarse", "8 t Mixed coarse", "0 t Empty"]
  go(tab, "Orders")
  expect rows(tab, "Orders") == [["Customer 32", "Any coarse", "15 t", "Mon to Sat", "Filled"]]
  go(tab, "Machine")
  expect tab.value("On the machine now") == "23"
}

test "a rush order that's short stays one next week, as the question says" {
  plan = sample_plan()
  var yard = copy plan.yard()
  yard.orders[1].is_rush = true
  tab = open_with(Document { yard, planned: Week { yard, steps: plan.steps } })
  pick(tab, "Start next week…")
  expect tab.has_text(css("dialog"), "a rush order is still a rush")
  tab.click("Start next week")
  wait_for_plan(tab)
  expect tab.attribute("Rush Customer 32", "aria-pressed") == "true"
}

test "next week isn't started from a plan that another tab has changed meanwhile" {
  tab = open_sample_week()
  other = open_tab("/")
  pick(tab, "Start next week…")
  other.click("Rush Customer 32")
  wait_for_plan(other)
  wait_for_plan(tab)
  tab.click("Start next week")
  expect tab.has_text(css(".toasts"), "The plan changed meanwhile")
  go(tab, "Piles and bays")
  expect rows(tab, "Piles").map(row => row[2]) == ["1,000 t", "500 t", "200 t"]
}

test "an empty yard says what to enter, and emptying it can be called off or undone" {
  tab = open_sample_week()
  pick(tab, "Start with an empty yard…")
  tab.click("Cancel")
  expect tab.is_disabled("Undo")
  pick(tab, "Start with an empty yard…")
  tab.click("Replace the yard")
  expect tab.texts(css(".checklist small")) == ["None yet", "None yet", "None yet", "None yet"]
  wait_for_plan(tab)
  go(tab, "Run sheet")
  expect tab.count(css("li", text: "Nothing to do")) == 6
  go(tab, "Plan")
  tab.click("Enter setups")
  expect tab.is_visible("There are no setups yet.")
  tab.click("Undo")
  expect rows(tab, "Setups").size == 3
}

test "a saved file brings back the yard with its very plan" {
  tab = open_sample_week()
  pick(tab, "Save to a file")
  saved = tab.downloads()[0].text()
  pick(tab, "Load the example…")
  tab.click("Replace the yard")
  wait_for_plan(tab)
  expect tab.texts(css("#orders-filled dd")) == ["7 of 7", "Nothing short"]
  open_file(tab, saved)
  expect tab.texts(css("#surplus dd"))[0] == "48 t"
}

test "a file whose plan breaks a rule is planned afresh, and one that's damaged is refused" {
  tab = open_sample_week()
  saved = tab.stored(:local, "crusher") else ""
  open_file(tab, saved.replace(`"lots":10`, `"lots":40`))
  wait_for_plan(tab)
  expect tab.texts(css("#orders-filled dd"))[0] == "2 of 2"
  for damaged in [
    "not a plan",
    saved.replace(`"id":12`, `"id":11`),
    saved.replace(`"fitted":21`, `"fitted":9`),
  ] {
    open_file(tab, damaged)
    expect tab.has_text(css("[role=alert]"), "nothing was changed")
    tab.click("Cancel")
  }
}
