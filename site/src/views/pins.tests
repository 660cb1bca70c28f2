import test_tabs { becomes_true, css, open_tab, wait }
import ../document { Document, Week }
import ../pages { open_sample_week, open_with, wait_for_plan }
import ../rules/samples { order, small_yard, stock }
import ../rules/steps { Step }
import ../rules/yard { Order, Yard }

with test_tabs

// Medium stone needs screens A, which are on the machine, and small stone needs B.
fn two_orders() -> Document {
  orders = [
    Order { ..order(31, 40, :clean, :medium), first_day: :saturday },
    order(32, 35, :clean, :small),
  ]
  Document { yard: Yard { ..small_yard(), orders } }
}

test "the days show the setups that the plan uses" {
  tab = open_sample_week()
  expect tab.texts(css(".day-pin .name")) == ["Rough", "Tight", "Rough", "Rough", "Fine", "Fine"]
}

test "pinning a day's setup replans around it, and says what that cost" {
  tab = open_with(two_orders())
  expect tab.texts(css("#screen-changes dd"))[0] == "1"
  tab.click("Pin Monday's setup")
  tab.click("Pin Fine")
  wait_for_plan(tab)
  expect tab.texts(css(".pinned .name")) == ["Fine"]
  expect tab.texts(css("#screen-changes dd"))[0] == "2"
  expect tab.texts(css("#screen-changes .badge")) == ["was 1"]
  expect tab.texts(css(".order .outcome")) == ["Filled", "Filled"]

  tab.click("Pin Monday's setup")
  tab.click("Let the planner choose")
  wait_for_plan(tab)
  expect tab.texts(css("#screen-changes dd"))[0] == "1" and tab.count(css(".pinned")) == 0
}

test "a pin that the day is too short for says so" {
  var document = two_orders()
  document.yard.shifts[0].hours = 1
  tab = open_with(document)
  tab.click("Pin Monday's setup")
  tab.click("Pin Fine")
  wait_for_plan(tab)
  expect tab.is_visible("No time to fit it")
}

test "a saved plan that skips a pinned setup, or stops before its day, is planned afresh" {
  var yard = two_orders().yard
  yard.shifts[4].pin = :setup(23)
  steps = List.filled(each(0, 5), Step.next_day)
  tab = open_with(Document { yard, planned: Week { yard, steps } })
  expect not tab.is_visible("No time to fit it")
  expect tab.texts(css("#screen-changes dd"))[0] == "1"
}

test "a limit on screen changes is kept, and can be lifted" {
  tab = open_with(two_orders())
  tab.type("Limit on screen changes", "No screen changes")
  wait_for_plan(tab)
  expect tab.texts(css("#screen-changes dd")) == ["0", "None this week was 1"]
  expect tab.texts(css(".order .outcome")) == ["Filled", "35 t short"]
  tab.type("Limit on screen changes", "Change screens as needed")
  wait_for_plan(tab)
  expect tab.texts(css("#orders-filled dd")) == ["2 of 2", "Nothing short was 35 t"]
}

fn too_little_stock() -> Document {
  var yard = Yard { ..small_yard(), piles: [] }
  yard.bays[0].opening = stock(100, :clean, :small)
  yard.orders = [
    order(31, 80, :clean, :small),
    Order { ..order(32, 70, :clean, :small), first_day: :friday },
  ]
  Document { yard }
}

test "a rush order takes stone from an earlier one, until that's undone" {
  tab = open_with(too_little_stock())
  expect tab.is_disabled("Undo")
  tab.click("Rush Customer 32")
  wait_for_plan(tab)
  expect tab.texts(css(".order .outcome")) == ["50 t short", "Filled"]
  tab.click("Undo")
  expect tab.texts(css(".order .outcome")) == ["Filled", "50 t short"]
  expect tab.attribute("Rush Customer 32", "aria-pressed") == "false"
  tab.press("ctrl+shift+z")
  expect tab.texts(css(".order .outcome")) == ["50 t short", "Filled"]
}

test "changes made while the planner is busy are all planned for, even after a reload" {
  tab = open_with(too_little_stock())
  tab.click("Rush Customer 31")
  tab.click("Rush Customer 32")
  tab.click("Rush Customer 31")
  tab.reload()
  wait_for_plan(tab)
  expect tab.texts(css(".order .outcome")) == ["50 t short", "Filled"]
}

test "Replan improves on a poor plan, and keeps one that can't be bettered" {
  set_time_limit(120s)
  poor = open_sample_week()
  poor.click("Replan")
  expect becomes_true(5s, () => poor.is_visible("Found a plan that fills 15 t more."))
  expect poor.texts(css(".order .outcome")) == ["Filled", "Filled"]

  best = open_with(too_little_stock())
  best.click("Replan")
  expect becomes_true(5s, () => best.is_visible("No better plan turned up."))
}

test "two tabs share one plan, and Undo doesn't erase the other tab's change" {
  first = open_with(too_little_stock())
  second = open_tab("/")
  first.click("Rush Customer 32")
  wait_for_plan(second)
  wait_for_plan(first)
  expect second.texts(css(".order .outcome")) == ["50 t short", "Filled"]
  expect not first.is_disabled("Undo")
  second.click("Rush Customer 31")
  wait_for_plan(first)
  expect first.is_disabled("Undo") and first.attribute("Rush Customer 31", "aria-pressed") == "true"
}

test "a pin that's set during a Replan isn't lost when that finishes" {
  set_time_limit(120s)
  tab = open_with(too_little_stock())
  tab.click("Replan")
  tab.click("Rush Customer 32")
  wait(1s)
  expect tab.texts(css(".order .outcome")) == ["50 t short", "Filled"]
  expect tab.attribute("Rush Customer 32", "aria-pressed") == "true"
}
