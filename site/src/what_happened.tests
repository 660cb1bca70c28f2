// The manager enters what really happened, once the week is marked as worked through Wednesday.
import test_tabs { BrowserTab, becomes_true, css, open_tab }
import ./document { Document }
import ./pages { open_file, open_with, rows, wait_for_plan }
import ./rules/brick_monday { ash_yard, birch, cedar }
import ./rules/stone { Day }
import ./rules/yard { Order, Yard }
import ./worked_days { add, advice, bays_of, figures, go, open_marked, outcomes, retype, sheet }

with test_tabs

// The plan tips Monday's medium into Bay 4, and its coarse into Bay 1.
const wall_run = "Run from Wall"
const ash_load = "Load for Ash from Bay 4"
const coarse_bay = "Tons counted in Bay 1"

fn open_form(tab: BrowserTab, day: Day) {
  go(tab, "Plan")
  tab.click("What happened on {day.label}")
}

fn fill_in(tab: BrowserTab, fields: [(Str, Str)]) {
  for (label, text) in fields { tab.type(label, text) }
}

fn save(tab: BrowserTab) {
  tab.click("Save")
  expect tab.count(css("dialog")) == 0
  wait_for_plan(tab)
}

fn enter(tab: BrowserTab, day: Day, fields: [(Str, Str)]) {
  open_form(tab, day)
  fill_in(tab, fields)
  save(tab)
}

fn expect_refused(tab: BrowserTab, reason: Str) {
  saved = tab.stored(:local, "crusher")
  tab.click("Save")
  expect tab.texts(css("dialog [role=alert]")) == ["{reason}, so nothing was saved."]
  expect tab.stored(:local, "crusher") == saved
}

// Returns the products that have anything under "Counted".
fn counted(tab: BrowserTab) -> List<Text> {
  go(tab, "Plan")
  expect tab.texts(css("table[aria-label=Products] th"))[5] == "Counted"
  rows(tab, "Products").filter(row => row[5] != "0").map(row => "{row[0]} {row[5]}")
}

fn any_coarse_on(day: Day) -> Order {
  Order { ..birch(), needs_clean: false, first_day: day, last_day: day }
}

test "each worked day has a form, on the chart and on the run sheet, and no other day has" {
  tab = open_marked()
  expect bays_of(sheet(tab, :monday)) == ["Bay 4", "Bay 1"]
  for name in ["Run sheet", "Plan"] {
    go(tab, name)
    expect Day.all.filter(day => tab.is_visible("What happened on {day.label}")) == Day.all[..3]
    tab.click("What happened on Monday")
    expect tab.value(wall_run) == "120" and tab.value(ash_load) == "60"
    tab.type(ash_load, "10")
    tab.click("Cancel")
  }

  expect figures(tab) == ["1 of 1", "0", "120 t", "48 t"]
}

test "a breakdown is refused until its load is corrected too, and Ash is owed the rest" {
  tab = open_marked()
  open_form(tab, :monday)
  tab.type(wall_run, "80")
  expect_refused(tab, "Monday's load for Ash from Bay 4 would take more than was there")
  expect tab.value(wall_run) == "80"
  tab.type(ash_load, "40")
  save(tab)
  expect figures(tab) == ["0 of 1", "0", "80 t", "32 t"] and outcomes(tab) == ["20 t short"]
  expect tab.texts(css("#made li:last-child > *")) == ["Rejects", "8 t"]
  expect tab.attribute(css(".block"), "aria-label") == "07:00–07:48 Crush 80 t of brick from Wall"

  // Both corrections are one step.
  tab.click("Undo")
  expect figures(tab) == ["1 of 1", "0", "120 t", "48 t"]
    and tab.value("Worked through") == "wednesday"
  tab.click("Redo")
  expect advice(tab) == ["Give Ash until Thursday Fills every order, with 0 screen changes"]
  tab.click("Apply: Give Ash until Thursday")
  expect figures(tab) == ["1 of 1", "0", "120 t", "48 t"]
  thursday = sheet(tab, :thursday)
  expect thursday[1] == "Crush 40 t of brick from Wall"
  expect thursday.has("Load 20 t of mixed medium from Bay 4 for Ash")
}

test "a run is in whole lots, and can be raised as far as its pile goes" {
  tab = open_marked()
  open_form(tab, :monday)
  tab.type(wall_run, "85")
  expect_refused(tab, "Monday's run from Wall needs its tons, from 0 and in lots of 10 t")
  tab.type(wall_run, "130")
  expect_refused(tab, "Monday's run from Wall would take more than was there")
  tab.click("Cancel")
  go(tab, "Piles and bays")
  retype(tab, "Wall", [("Tons", "150")])
  enter(tab, :monday, [(wall_run, "150")])
  expect figures(tab) == ["1 of 1", "0", "150 t", "75 t"]
    and sheet(tab, :monday)[0] == "07:00–08:30"
}

test "the stone for a truck that didn't come goes to Birch, and Ash can be removed" {
  tab = open_marked()
  enter(tab, :monday, [(ash_load, "0")])
  expect figures(tab) == ["0 of 1", "0", "120 t", "108 t"] and outcomes(tab) == ["60 t short"]
  add(tab, Order { ..any_coarse_on(:thursday), grade: :medium, tons: 60 })
  expect figures(tab) == ["1 of 2", "0", "120 t", "48 t"]
  expect sheet(tab, :thursday) == ["07:00", "Load 60 t of mixed medium from Bay 4 for Birch"]
  go(tab, "Orders")
  tab.click("Remove Ash")
  wait_for_plan(tab)
  expect figures(tab) == ["1 of 1", "0", "120 t", "48 t"]
  open_form(tab, :monday)
  expect tab.texts(css(".job .what")) == ["Run from Wall Planned 120 t"]
}

fn add_load(tab: BrowserTab, day: Day, bay: Str, tons: Str) {
  open_form(tab, day)
  tab.click("Add a load")
  fill_in(tab, [
    ("Order of added load 1", "Birch"),
    ("Bay of added load 1", bay),
    ("Tons of added load 1", tons),
  ])
}

fn make_birch_clean(tab: BrowserTab) {
  go(tab, "Orders")
  tab.click("Edit Birch")
  tab.click("Clean concrete only, with no brick")
  tab.click("Save")
}

test "a truck that wasn't planned is added, holds its order, and can be taken back" {
  tab = open_marked()
  add(tab, any_coarse_on(:tuesday))
  expect outcomes(tab) == ["Filled", "40 t short"]
  add_load(tab, :tuesday, "Bay 1", "30.5")
  save(tab)
  expect figures(tab) == ["1 of 2", "0", "120 t", "17.5 t"]
    and outcomes(tab) == ["Filled", "9.5 t short"]
  make_birch_clean(tab)
  expect tab.is_visible("That would change Tuesday, which has been worked, so nothing was changed.")
  tab.click("Cancel")
  open_form(tab, :tuesday)
  expect tab.value("Tons of added load 1") == "30.5"
  tab.click("Take back added load 1")
  save(tab)
  expect outcomes(tab) == ["Filled", "40 t short"]
}

test "an added load has to keep the rules" {
  tab = open_marked()
  add(tab, any_coarse_on(:tuesday))
  add_load(tab, :tuesday, "Bay 1", "41")
  expect_refused(tab, "Tuesday's added load for Birch from Bay 1 would be more than was ordered")
  fill_in(tab, [("Bay of added load 1", "Bay 3"), ("Tons of added load 1", "30.5")])
  expect_refused(tab, "Tuesday's added load for Birch from Bay 3 would take more than was there")
  tab.click("Cancel")
  add_load(tab, :wednesday, "Bay 1", "30.5")
  expect_refused(
    tab,
    "Wednesday's added load for Birch from Bay 1 isn't on one of the order's days",
  )
  tab.click("Cancel")
  make_birch_clean(tab)
  add_load(tab, :tuesday, "Bay 1", "30.5")
  expect_refused(
    tab,
    "Tuesday's added load for Birch from Bay 1 would be of stone that the order doesn't take",
  )
}

test "a form that was opened before another tab changed the yard isn't saved" {
  tab = open_marked()
  open_form(tab, :monday)
  tab.type(ash_load, "40")
  other = open_tab("/")
  enter(other, :tuesday, [(coarse_bay, "45")])
  tab.click("Save")
  expect tab.has_text(css("dialog [role=alert]"), "The yard has changed")
    and tab.value(ash_load) == "40"
  tab.click("Cancel")
  expect figures(tab) == ["1 of 1", "0", "120 t", "45 t"] and counted(tab) == ["Mixed coarse −3"]
}
