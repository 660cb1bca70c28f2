// The manager enters what really happened on the worked days, most often Monday to Wednesday.
import test_tabs { BrowserTab, becomes_true, css, open_tab }
import ./document { Document }
import ./pages {
  add_order, advice, bays_of, figures, fill_in, go, open_file, open_marked, open_with, outcomes,
  retype, rows, sheet, wait_for_plan, wait_for_replan,
}
import ./rules/brick_monday { ash_yard, birch, cedar }
import ./rules/samples { cone, empty_bays, makes, one_bay_yard, order, order_on, stock }
import ./rules/stone { Day }
import ./rules/yard { Bay, Order, Yard }

with test_tabs

// The plan tips Monday's medium into Bay 4, and its coarse into Bay 1.
const wall_run = "Run from Wall"
const ash_load = "Load for Ash from Bay 4"
const coarse_bay = "Tons counted in Bay 1"

fn open_form(tab: BrowserTab, day: Day) {
  go(tab, "Plan")
  tab.click("What happened on {day.label}")
}

fn save(tab: BrowserTab) {
  tab.click("Save")
  expect tab.count(css("dialog")) == 0
  wait_for_plan(tab)
}

fn enter(tab: BrowserTab, day: Day, fields: [(Str, Str)]) {
  open_form(tab, day)
  fill_in(tab, fields)
  save(tab)
}

// Presses Save, and checks that the form gives the reason and saves nothing.
fn expect_save_fails(tab: BrowserTab, reason: Str) {
  saved = tab.stored(:local, "crusher")
  tab.click("Save")
  expect tab.texts(css("dialog [role=alert]")) == ["{reason}, so nothing was saved."]
  expect tab.stored(:local, "crusher") == saved
}

// Returns the products that have anything under "Counted".
fn counted(tab: BrowserTab) -> List<Text> {
  go(tab, "Plan")
  expect tab.texts(css("table[aria-label=Products] th"))[5] == "Counted"
  rows(tab, "Products").filter(row => row[5] != "0").map(row => "{row[0]} {row[5]}")
}

fn any_coarse_on(day: Day) -> Order {
  Order { ..birch(), needs_clean: false, first_day: day, last_day: day }
}

test "each worked day has a form, on the chart and on the run sheet, and no other day has" {
  tab = open_marked()
  expect bays_of(sheet(tab, :monday)) == ["Bay 4", "Bay 1"]
  for name in ["Run sheet", "Plan"] {
    go(tab, name)
    expect Day.all.filter(day => tab.is_visible("What happened on {day.label}")) == Day.all[..3]
    tab.click("What happened on Monday")
    expect tab.value(wall_run) == "120" and tab.value(ash_load) == "60"
    tab.type(ash_load, "10")
    tab.click("Cancel")
  }

  expect figures(tab) == ["1 of 1", "0", "120 t", "48 t"]
}

test "a breakdown is refused until its load is corrected too, and Ash is owed the rest" {
  tab = open_marked()
  open_form(tab, :monday)
  tab.type(wall_run, "80")
  expect_save_fails(tab, "Monday's load for Ash from Bay 4 would take more than was there")
  expect tab.value(wall_run) == "80"
  tab.type(ash_load, "40")
  save(tab)
  expect figures(tab) == ["0 of 1", "0", "80 t", "32 t"] and outcomes(tab) == ["20 t short"]
  expect tab.texts(css("#made li:last-child > *")) == ["Rejects", "8 t"]
  expect tab.attribute(css(".block"), "aria-label") == "07:00–07:48 Crush 80 t of brick from Wall"
  expect sheet(tab, :monday)[..7] == [
    "07:00–07:48",
    "Crush 80 t of brick from Wall Planned 120 t",
    "Mixed medium 40 t to Bay 4",
    "Mixed coarse 32 t to Bay 1",
    "Rejects 8 t",
    "07:48",
    "Load 40 t of mixed medium from Bay 4 for Ash Planned 60 t",
  ]

  // Both corrections are one step.
  tab.click("Undo")
  expect figures(tab) == ["1 of 1", "0", "120 t", "48 t"]
    and tab.value("Worked through") == "wednesday"
  tab.click("Redo")
  expect advice(tab) == ["Give Ash until Thursday Fills every order, with 0 screen changes"]
  tab.click("Apply: Give Ash until Thursday")
  expect figures(tab) == ["1 of 1", "0", "120 t", "48 t"]
  thursday = sheet(tab, :thursday)
  expect thursday[1] == "Crush 40 t of brick from Wall"
  expect thursday.has("Load 20 t of mixed medium from Bay 4 for Ash")
}

test "a run is in whole lots, and can be raised as far as its pile goes" {
  tab = open_marked()
  open_form(tab, :monday)
  tab.type(wall_run, "85")
  expect_save_fails(tab, "Monday's run from Wall needs its tons, from 0 and in lots of 10 t")
  tab.type(wall_run, "130")
  expect_save_fails(tab, "Monday's run from Wall would take more than was there")
  tab.click("Cancel")
  go(tab, "Piles and bays")
  retype(tab, "Wall", [("Tons", "150")])
  enter(tab, :monday, [(wall_run, "150")])
  expect figures(tab) == ["1 of 1", "0", "150 t", "75 t"]
    and sheet(tab, :monday)[0] == "07:00–08:30"
}

test "a run can be raised until it would overflow its bay" {
  tab = open_marked(yard: one_bay_yard(), through: :monday)
  expect figures(tab) == ["1 of 1", "0", "100 t", "0 t"]
  open_form(tab, :monday)
  tab.type("Run from Slab", "120")
  expect_save_fails(tab, "Monday's run from Slab would overflow a bay")
  tab.type("Run from Slab", "110")
  save(tab)
  expect figures(tab) == ["1 of 1", "0", "110 t", "9 t"]
}

test "a run can't be raised past the day's hours" {
  var yard = one_bay_yard()
  (yard.bays[0].capacity, yard.orders[0].tons) = (1000, 720)
  tab = open_marked(yard: yard, through: :monday)
  open_form(tab, :monday)
  expect tab.value("Run from Slab") == "800"
  tab.type("Run from Slab", "810")
  expect_save_fails(tab, "Monday's run from Slab wouldn't fit in the day's hours")
}

test "a load can't be lowered if a run would then be tipped onto what it leaves" {
  var yard = one_bay_yard()
  yard.bays[0].opening = stock(50, :clean, :medium)
  yard.orders.push(order_on(:monday, 32, "Birch", 50, :clean, :medium))
  tab = open_marked(yard: yard, through: :monday)
  expect outcomes(tab) == ["Filled", "Filled"]
  open_form(tab, :monday)
  tab.type("Load for Birch from Bay 1", "49.9")
  expect_save_fails(tab, "Monday's run from Slab would put two products in one bay")
}

test "the stone for a truck that didn't come goes to Birch, and Ash can be removed" {
  tab = open_marked()
  enter(tab, :monday, [(ash_load, "0")])
  expect figures(tab) == ["0 of 1", "0", "120 t", "108 t"] and outcomes(tab) == ["60 t short"]
  monday = sheet(tab, :monday)
  expect monday[1] == "Crush 120 t of brick from Wall"
  expect monday[5..7] == ["Not done", "{ash_load} Planned 60 t"]
  add_order(tab, Order { ..any_coarse_on(:thursday), grade: :medium, tons: 60 })
  expect figures(tab) == ["1 of 2", "0", "120 t", "48 t"]
  expect sheet(tab, :thursday) == ["07:00", "Load 60 t of mixed medium from Bay 4 for Birch"]
  go(tab, "Orders")
  tab.click("Remove Ash")
  wait_for_plan(tab)
  expect figures(tab) == ["1 of 1", "0", "120 t", "48 t"]
  open_form(tab, :monday)
  expect tab.texts(css(".job .what")) == ["Run from Wall Planned 120 t"]
}

fn add_load(tab: BrowserTab, day: Day, bay: Str, tons: Str) {
  open_form(tab, day)
  tab.click("Add a load")
  fill_in(tab, [
    ("Order of added load 1", "Birch"),
    ("Bay of added load 1", bay),
    ("Tons of added load 1", tons),
  ])
}

fn make_birch_clean(tab: BrowserTab) {
  go(tab, "Orders")
  tab.click("Edit Birch")
  tab.click("Clean concrete only, with no brick")
  tab.click("Save")
}

test "a truck that wasn't planned is added, holds its order, and can be taken back" {
  tab = open_marked()
  add_order(tab, any_coarse_on(:tuesday))
  expect outcomes(tab) == ["Filled", "40 t short"]
  add_load(tab, :tuesday, "Bay 1", "30.5")
  save(tab)
  expect figures(tab) == ["1 of 2", "0", "120 t", "17.5 t"]
    and outcomes(tab) == ["Filled", "9.5 t short"]
  expect sheet(tab, :tuesday)
    == ["07:00", "Load 30.5 t of mixed coarse from Bay 1 for Birch Not planned"]
  make_birch_clean(tab)
  expect tab.is_visible("That would change Tuesday, which has been worked, so nothing was changed.")
  tab.click("Cancel")
  open_form(tab, :tuesday)
  expect tab.value("Tons of added load 1") == "30.5"
  tab.click("Take back added load 1")
  save(tab)
  expect outcomes(tab) == ["Filled", "40 t short"]
}

test "an added load has to keep the rules" {
  tab = open_marked()
  add_order(tab, any_coarse_on(:tuesday))
  add_load(tab, :tuesday, "Bay 1", "41")
  expect_save_fails(tab, "Tuesday's added load for Birch from Bay 1 would be more than was ordered")
  fill_in(tab, [("Bay of added load 1", "Bay 3"), ("Tons of added load 1", "30.5")])
  expect_save_fails(tab, "Tuesday's added load for Birch from Bay 3 would take more than was there")
  tab.click("Cancel")
  add_load(tab, :wednesday, "Bay 1", "30.5")
  expect_save_fails(
    tab,
    "Wednesday's added load for Birch from Bay 1 isn't on one of the order's days",
  )
  tab.click("Cancel")
  make_birch_clean(tab)
  add_load(tab, :tuesday, "Bay 1", "30.5")
  expect_save_fails(
    tab,
    "Tuesday's added load for Birch from Bay 1 would be of stone that the order doesn't take",
  )
}

test "a light bay is made up by another run, until the count is taken back" {
  tab = open_marked()
  add_order(tab, any_coarse_on(:thursday))
  expect figures(tab) == ["2 of 2", "0", "120 t", "8 t"]
  enter(tab, :wednesday, [(coarse_bay, "25")])
  expect figures(tab) == ["2 of 2", "0", "160 t", "21 t"] and counted(tab) == ["Mixed coarse −23"]
  expect tab.texts(css(".side h3 span")) == ["160 t", "160 t"]
  expect sheet(tab, :wednesday)
    == ["Evening", "Counted 25 t of mixed coarse in Bay 1", "A loss of 23 t of mixed coarse"]
  expect sheet(tab, :thursday).has("Crush 40 t of concrete from Slab")
  open_form(tab, :wednesday)
  tab.click("Take back the count of Bay 1")
  save(tab)
  expect figures(tab) == ["2 of 2", "0", "120 t", "8 t"] and counted(tab).is_empty()
}

test "stone in a bay that should be empty is shown as mixed before the count is saved" {
  tab = open_marked(yard: one_bay_yard(), through: :tuesday)
  open_form(tab, :tuesday)
  expect tab.is_visible("Nothing was planned.")
  expect tab.texts(css("dialog .count small")) == ["Expected to be empty"]
  fill_in(tab, [("Size in Bay 1", "Small"), ("Tons counted in Bay 1", "5")])
  expect tab.texts(css("dialog .count small")) == ["Expected to be empty, counted as mixed small"]
}

test "brick in the clean medium sends Dale to another bay, and leaves Birch's load alone" {
  tab = open_marked()
  add_order(tab, birch())
  add_order(tab, Order {
    ..birch(),
    customer: "Dale",
    grade: :medium,
    tons: 50,
    first_day: :friday,
    last_day: :friday,
  })

  thursday = sheet(tab, :thursday)
  expect thursday[1] == "Crush 100 t of concrete from Slab"
  medium = bays_of(thursday)[0]
  go(tab, "Plan")
  tab.type("Worked through", "Thursday")
  open_form(tab, :thursday)
  expect tab.count(css("dialog .count :is(select, [type=checkbox])")) == 3
  expect tab.count(css("dialog .count:has([aria-label='{coarse_bay}']) :is(select, input)")) == 1
  tab.type("Tons counted in {medium}", "50")
  tab.click("Brick got into {medium}")
  save(tab)
  expect figures(tab) == ["3 of 3", "0", "320 t", "138 t"]
  expect counted(tab) == ["Clean medium −50", "Mixed medium +50"]
  expect sheet(tab, :thursday)
    == thursday + [
      "Evening",
      "Counted 50 t of mixed medium in {medium}",
      "Brick got in: a loss of 50 t of clean medium, and a gain of 50 t of mixed medium",
    ]
  friday = sheet(tab, :friday)
  expect friday[1] == "Crush 100 t of concrete from Slab" and bays_of(friday)[0] != medium
  expect friday.last() == "Load 50 t of clean medium from {bays_of(friday)[0]} for Dale"
}

test "a count that has brick ticked can't be blanked, but can be unticked or taken back" {
  var yard = Yard {
    ..ash_yard(),
    piles: [],
    bays: empty_bays(3, 200),
    orders: [Order { ..order(31, 20, :clean, :small), customer: "Ash", first_day: :tuesday }],
  }

  yard.bays[2].opening = stock(20, :clean, :small)
  tab = open_with(Document { yard })
  tab.type("Worked through", "Monday")
  open_form(tab, :monday)
  tab.type("Tons counted in Bay 3", "20")
  tab.click("Brick got into Bay 3")
  save(tab)
  expect outcomes(tab) == ["20 t short"]

  open_form(tab, :monday)
  tab.type("Tons counted in Bay 3", "")
  expect_save_fails(tab, "Monday's count of Bay 3 needs its tons, from 0 to 200 t and to 0.1 t")
  expect tab.texts(css(".order .outcome")) == ["20 t short"]
  tab.click(each("Brick got into Bay 3", "Take back the count of Bay 3"))
  save(tab)
  expect outcomes(tab) == ["Filled"] and counted(tab).is_empty()
}

fn open_counted() -> BrowserTab {
  tab = open_marked()
  enter(tab, :wednesday, [
    (coarse_bay, "45"),
    ("Tons counted in Bay 2", "12"),
    ("Size in Bay 2", "Small"),
  ])
  expect counted(tab) == ["Mixed small +12", "Mixed coarse −3"]
  enter(tab, :monday, [(wall_run, "100"), (ash_load, "50")])
  tab
}

fn expect_counts_stand(tab: BrowserTab) {
  expect figures(tab) == ["0 of 1", "0", "100 t", "57 t"] and outcomes(tab) == ["10 t short"]
  expect counted(tab) == ["Mixed small +12", "Mixed coarse +5"]
  open_form(tab, :monday)
  expect tab.value(wall_run) == "100" and tab.value(ash_load) == "50"
  expect tab.texts(css(".job small")) == ["Planned 120 t", "Planned 60 t"]
  tab.click("Cancel")
}

test "counts stand when Monday is corrected, and hold their bays" {
  tab = open_counted()
  expect_counts_stand(tab)
  tab.type("Time in the week", "1620")
  expect tab.texts(css(".storage .tons"))[..2] == ["45 of 200 t", "12 of 200 t"]
  open_form(tab, :wednesday)
  tab.type(coarse_bay, "201")
  expect_save_fails(tab, "Wednesday's count of Bay 1 is more than the bay holds")
  tab.click("Cancel")
  go(tab, "Piles and bays")
  notice = "That would change Wednesday, which has been worked, so nothing was changed."
  tab.click("Remove Bay 2")
  expect tab.is_visible(notice) and becomes_true(10s, () => not tab.is_visible(notice))
  retype(tab, "Bay 2", [("Tons it holds", "10")])
  expect tab.is_visible(notice)
}

fn with_cedar() -> Yard { Yard { ..ash_yard(), orders: ash_yard().orders + [cedar()] } }

test "a change that wasn't made is struck out with its run and its load" {
  tab = open_marked(yard: with_cedar())
  add_order(tab, birch())
  expect figures(tab)[1] == "2"
  open_form(tab, :tuesday)
  tab.click("Strike out: Change to Cone")
  expect_save_fails(tab, "Tuesday's run from Slab would be on another setup")
  fill_in(tab, [("Run from Slab", "0"), ("Load for Cedar from Bay 2", "0")])
  save(tab)
  expect figures(tab) == ["2 of 3", "0", "220 t", "98 t"]
  expect outcomes(tab) == ["Filled", "90 t short", "Filled"]
  expect tab.texts(css(".day-pin .name")) == List.filled(6, "Jaw")
  expect sheet(tab, :tuesday) == [
    "Not done", "Change to Cone",
    "Not done", "Run from Slab Planned 100 t",
    "Not done", "Load for Cedar from Bay 2 Planned 90 t",
  ]
}

test "a change that was pinned can't be struck out" {
  var yard = with_cedar()
  yard.shifts[1].pin = :setup(22)
  tab = open_marked(yard: yard)
  open_form(tab, :tuesday)
  expect tab.is_disabled("Strike out: Change to Cone")
}

test "nor can a change that a later day's pin needs" {
  var yard = one_bay_yard()
  yard.setups[0].concrete = makes(medium: 90)
  yard.setups.push(cone())
  yard.shifts[1].pin = :setup(cone().id)
  tab = open_marked(yard: yard, through: :tuesday)
  open_form(tab, :monday)
  tab.click("Strike out: Change to Cone")
  fill_in(tab, [("Run from Slab", "0"), ("Load for Ash from Bay 1", "0")])
  expect_save_fails(tab, "Tuesday's pinned setup wouldn't have been fitted")
}

test "entries last through Replan, a reload and a file" {
  set_time_limit(120s)
  tab = open_counted()
  tab.click("Replan")
  wait_for_replan(tab)
  expect_counts_stand(tab)
  tab.reload()
  expect_counts_stand(tab)
  tab.click("More")
  tab.click("Save to a file")
  saved = tab.downloads()[0].text()
  tab.type("Worked through", "No day")
  wait_for_plan(tab)
  expect figures(tab) == ["1 of 1", "0", "120 t", "48 t"]
  open_file(tab, saved.replace(`"tons":45.0`, `"tons":201.0`))
  expect tab.has_text(css("dialog [role=alert]"), "nothing was changed")
  tab.click("Cancel")
  open_file(tab, saved)
  expect_counts_stand(tab)
}

test "moving the mark back drops the freed days' entries, and next week starts from the counts" {
  tab = open_counted()
  notice = "The entries for Wednesday were dropped. Undo brings them back."
  for day in ["Friday", "Wednesday"] {
    tab.type("Worked through", day)
    wait_for_plan(tab)
  }

  expect not tab.has_text(css("body"), "were dropped")
  tab.type("Worked through", "Monday")
  expect tab.is_visible(notice)
  wait_for_plan(tab)
  expect figures(tab) == ["0 of 1", "0", "100 t", "40 t"] and counted(tab).is_empty()
  tab.click("Undo")
  expect_counts_stand(tab)
  tab.click("More")
  tab.click("Start next week…")
  tab.click("Start next week")
  wait_for_plan(tab)
  expect tab.value("Worked through") == ""
  go(tab, "Piles and bays")
  expect rows(tab, "Piles").map(row => row[2]) == ["200 t", "20 t"]
  expect rows(tab, "Bays").map(row => row[2..].join(" "))
    == ["45 t Mixed coarse", "12 t Mixed small", "0 t Empty", "0 t Empty"]
  go(tab, "Orders")
  expect rows(tab, "Orders")[0][..3] == ["Ash", "Any medium", "10 t"]
}

test "a form that was opened before another tab changed the yard isn't saved" {
  tab = open_marked()
  open_form(tab, :monday)
  tab.type(ash_load, "40")
  other = open_tab("/")
  enter(other, :tuesday, [(coarse_bay, "45")])
  tab.click("Save")
  expect tab.has_text(css("dialog [role=alert]"), "The yard has changed")
    and tab.value(ash_load) == "40"
  tab.click("Cancel")
  expect figures(tab) == ["1 of 1", "0", "120 t", "45 t"] and counted(tab) == ["Mixed coarse −3"]
}

fn open_full_bay(language: Str) -> BrowserTab {
  bay = Bay { id: 11, name: "Bay 1", capacity: 2000, opening: stock(1250, :clean, :coarse) }
  tab = open_with(Document { yard: Yard { bays: [bay] } }, language: language)
  tab.type("Worked through", "Monday")
  go(tab, "Run sheet")
  tab.click("What happened on Monday")
  tab
}

const unread_count = "Monday's count of Bay 1 needs its tons, from 0 to 2,000 t and to 0.1 t"

test "a German browser refuses a count of 1.200, takes a decimal comma, and keeps what it saved" {
  tab = open_full_bay("de")
  tab.type(coarse_bay, "1.200")
  expect_save_fails(tab, unread_count)
  tab.type(coarse_bay, each("1200,5", "1200.5"))
  save(tab)
  expect sheet(tab, :monday)
    == ["Evening", "Counted 1,200.5 t of clean coarse in Bay 1", "A loss of 49.5 t of clean coarse"]
  saved = tab.stored(:local, "crusher")
  tab.click("What happened on Monday")
  save(tab)
  expect tab.stored(:local, "crusher") == saved
}

test "an English browser takes a count of 1,200, and refuses 1.200 and 1200,5" {
  tab = open_full_bay("en-US")
  for text in ["1.200", "1200,5"] {
    tab.type(coarse_bay, text)
    expect_save_fails(tab, unread_count)
  }

  tab.type(coarse_bay, "1,200")
  save(tab)
  expect sheet(tab, :monday)
    == ["Evening", "Counted 1,200 t of clean coarse in Bay 1", "A loss of 50 t of clean coarse"]
}

test "a count that can't be read can be taken back, and a blank one has nothing to take back" {
  tab = open_full_bay("de")
  tab.type(coarse_bay, "1.200")
  tab.click("Take back the count of Bay 1")
  expect tab.value(coarse_bay) == ""
  for text in ["1.200", ""] { tab.type(coarse_bay, text) }
  expect not tab.is_visible("Take back the count of Bay 1")
  save(tab)
  expect sheet(tab, :monday).is_empty()
}
