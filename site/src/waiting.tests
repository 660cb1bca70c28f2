// Two orders want the same stock, and one of them could wait for a later run.
import test_tabs { BrowserTab, css }
import ./document { Document, Week }
import ./pages { go, open_with, retype, wait_for_plan, wait_for_replan }
import ./rules/samples { crush, empty_bays, load, makes, order, order_on, slab_and_jaw, stock }
import ./rules/yard { Order, Pile, Yard }

with test_tabs

// There's 100 t of clean medium in stock, and Thursday's concrete makes another 100 t.
fn ash_and_birch() -> Yard {
  rubble = makes(medium: 50, coarse: 40)
  var yard = slab_and_jaw(200, rubble)
  yard.piles[0].arrives = :thursday
  yard.bays = empty_bays(3, 200)
  yard.bays[0].opening = stock(100, :clean, :medium)
  (yard.setups[0].brick, yard.setups[0].coarse) = (rubble, makes(small: 80))
  yard.orders = [
    Order { ..order(31, 100, :clean, :medium), customer: "Ash" },
    order_on(:tuesday, 32, "Birch", 100, :clean, :medium),
  ]
  yard
}

fn filled(tab: BrowserTab) -> List<Text> { tab.texts(css("#orders-filled dd")) }

// Returns the rubble crushed, the coarse crushed again and what's left in the bays.
fn work(tab: BrowserTab) -> List<Text> {
  tab.texts(css("#tons-crushed dd")) + [tab.texts(css("#surplus dd"))[0]]
}

// Returns what an order collects on each day of the week.
fn loads(tab: BrowserTab, order: Int) -> List<Text> {
  tab.texts(css(".order .slot"))[6 * order..6 * order + 6]
}

test "Ash waits for Thursday's run and Birch gets the stock, whichever is a rush order" {
  var yard = ash_and_birch()
  rush = each("neither", "Ash", "Birch")
  for edit wanted in yard.orders { wanted.is_rush = wanted.customer == rush }
  tab = open_with(Document { yard })
  expect filled(tab) == ["2 of 2", "Nothing short"]
  expect work(tab) == ["200 t", "Nothing crushed twice", "80 t"]
  expect loads(tab, 0)[..3] == ["", "", ""]
  expect loads(tab, 1) == ["", "100 t", "", "", "", ""]
}

test "Ash waits for part of its order, when Birch needs only part of the stock" {
  var yard = ash_and_birch()
  (yard.orders[1].tons, yard.piles[0].tons) = (60, 120)
  tab = open_with(Document { yard })
  expect filled(tab) == ["2 of 2", "Nothing short"]
  expect work(tab) == ["120 t", "Nothing crushed twice", "48 t"]
  expect loads(tab, 0)[..3].sum(load => load.replace(" t", "").to_float() else 0.0) <= 40.0
  expect loads(tab, 1) == ["", "60 t", "", "", "", ""]
}

test "Ash leaves coarse stone in its bay, to be crushed again for Birch" {
  var yard = ash_and_birch()
  yard.bays[0].opening = stock(100, :clean, :coarse)
  yard.piles[0].tons = 250
  yard.orders[0].grade = :coarse
  (yard.orders[1].grade, yard.orders[1].tons) = (:small, 80)
  tab = open_with(Document { yard })
  expect filled(tab) == ["2 of 2", "Nothing short"]
  expect work(tab) == ["250 t", "and 100 t of coarse again", "125 t"]
  expect loads(tab, 0)[..3] == ["", "", ""]
  expect loads(tab, 1) == ["", "80 t", "", "", "", ""]
}

test "when only brick is coming, Ash has nothing to wait for, and a rush order gets the stock" {
  var yard = ash_and_birch()
  yard.piles[0].rubble = :brick
  yard.orders[1].is_rush = true
  tab = open_with(Document { yard })
  expect filled(tab) == ["1 of 2", "100 t short", "What would help?"]
  expect work(tab) == ["0 t", "Nothing crushed twice", "0 t"]
  expect tab.texts(css(".order .outcome")) == ["100 t short", "Filled"]
  expect loads(tab, 1) == ["", "100 t", "", "", "", ""]
}

test "giving Ash more days doesn't cost Birch its order" {
  var yard = ash_and_birch()
  yard.orders[0].first_day = :thursday
  tab = open_with(Document { yard })
  expect filled(tab) == ["2 of 2", "Nothing short"]
  go(tab, "Orders")
  retype(tab, "Ash", [("First day", "Monday")])
  wait_for_plan(tab)
  expect tab.is_visible("Mon to Sat")
  go(tab, "Plan")
  expect filled(tab) == ["2 of 2", "Nothing short"]
}

// A search starts on the first pile, so only the saved steps get by with one run.
test "after an order is given more days, the planner starts from the plan that the page had" {
  var yard = ash_and_birch()
  yard.orders = [Order { ..yard.orders[0], tons: 200, last_day: :tuesday }]
  yard.piles[0].arrives = :monday
  yard.piles.insert(0, Pile { id: 2, name: "Scraps", rubble: :concrete, tons: 10 })
  steps = [crush(:pile(1), 20, 0, 1), load(0, 0, 200)]
  tab = open_with(Document { yard, planned: Week { yard, steps } })
  go(tab, "Orders")
  retype(tab, "Ash", [("Last day", "Wednesday")])
  wait_for_plan(tab)
  expect tab.is_visible("Mon to Wed")
  go(tab, "Plan")
  expect filled(tab) == ["1 of 1", "Nothing short"]
  expect tab.count(css(".block")) == 1
}

test "Replan keeps a saved plan in which Ash waits" {
  set_time_limit(120s)
  yard = ash_and_birch()
  steps = [
    :next_day,
    load(1, 0, 100), :next_day,
    :next_day,
    crush(:pile(0), 20, 0, 1), load(0, 0, 100), :next_day,
    :next_day,
  ]
  tab = open_with(Document { yard, planned: Week { yard, steps } })
  expect filled(tab) == ["2 of 2", "Nothing short"]
  tab.click("Replan")
  wait_for_replan(tab)
  expect filled(tab) == ["2 of 2", "Nothing short"]
  expect tab.is_visible("No better plan turned up.")
}
