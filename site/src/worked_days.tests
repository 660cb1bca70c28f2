// Orders and edits come in after the week has been marked as worked through Wednesday.
import test_tabs { BrowserTab, becomes_true, css, open_blank_tab, open_tab }
import ./document { Document }
import ./pages {
  add_order, advice, bays_of, figures, go, open_file, open_marked, open_sample_week, open_with,
  outcomes, retype, rows, sheet, style_number, wait_for_plan, wait_for_replan,
}
import ./rules/brick_monday { ash_yard, birch, cedar }
import ./rules/stone { Day }
import ./rules/yard { Order, Yard }

with test_tabs

fn past(tab: BrowserTab) -> List<List<Text>> { Day.all[..3].map(day => sheet(tab, day)) }

test "marking changes no job, and each move of the mark is one step for Undo" {
  tab = open_with(Document { yard: ash_yard() })
  week = Day.all.map(day => sheet(tab, day))
  expect week[0][..2] == ["07:00–08:12", "Crush 120 t of brick from Wall"]
  go(tab, "Plan")
  expect tab.value("Worked through") == ""
  tab.type("Worked through", "Monday")
  tab.type("Worked through", "Saturday")
  expect tab.count(css("main[aria-busy=true]")) == 0
  expect Day.all.map(day => sheet(tab, day)) == week
  go(tab, "Plan")
  tab.click("Undo")
  expect tab.value("Worked through") == "monday"
  tab.click("Undo")
  expect tab.value("Worked through") == "" and tab.is_disabled("Undo")
}

test "the chart and the run sheet show which days are worked" {
  tab = open_marked()
  worked: List<Text> = ["Monday", "Tuesday", "Wednesday"]
  expect tab.texts(css(".day:has(.worked) strong")) == worked
  expect style_number(tab, ".past", "width") == "50.00"
  go(tab, "Run sheet")
  expect tab.texts(css(".sheet:has(.worked) h3")) == worked
  expect tab.texts(css(".worked")) == ["Worked", "Worked", "Worked"]
  tab.click("Undo")
  expect tab.count(css(".worked")) == 0
  go(tab, "Plan")
  expect tab.count(css(".worked, .past")) == 0
}

test "with Saturday worked, the advice says that there's nothing left to change" {
  tab = open_sample_week()
  tab.type("Worked through", "Saturday")
  expect advice(tab).is_empty()
  expect tab.has_text(css("dialog"), "The whole week has been worked")
}

test "days can't be marked while the plan is out of date" {
  tab = open_with(Document { yard: ash_yard() })
  tab.click("Rush Ash")
  expect tab.is_disabled("Worked through")
  wait_for_plan(tab)
  expect not tab.is_disabled("Worked through")
}

test "Birch's clean order is crushed on Thursday, and Replan leaves it so" {
  set_time_limit(120s)
  tab = open_marked()
  worked = past(tab)
  expect worked[1].is_empty() and worked[2].is_empty()
  add_order(tab, birch())
  thursday = sheet(tab, :thursday)
  expect thursday[..2] == ["07:00–08:00", "Crush 100 t of concrete from Slab"]
  expect thursday.last() == "Load 40 t of clean coarse from {bays_of(thursday)[1]} for Birch"
  expect not bays_of(thursday).has(bays_of(worked[0])[1])
  expect figures(tab) == ["2 of 2", "0", "220 t", "98 t"]
  tab.click("Replan")
  wait_for_replan(tab)
  expect figures(tab) == ["2 of 2", "0", "220 t", "98 t"]
  expect past(tab) == worked
}

test "with only Monday's bays Birch goes short, and another bay helps" {
  tab = open_marked()
  worked = past(tab)
  go(tab, "Piles and bays")
  for bay in ash_yard().bays {
    if not bays_of(worked[0]).has(bay.name) { tab.click("Remove {bay.name}") }
  }

  add_order(tab, birch())
  expect figures(tab) == ["1 of 2", "0", "120 t", "48 t"]
  expect outcomes(tab) == ["Filled", "40 t short"]
  expect advice(tab) == ["Add a bay that holds 200 t Fills every order, with 0 screen changes"]
  tab.click("Apply: Add a bay that holds 200 t")
  expect figures(tab) == ["2 of 2", "0", "220 t", "98 t"]
  expect past(tab) == worked
}

test "a rush order can't have Ash's stone, until the mark is taken off" {
  tab = open_marked()
  worked = past(tab)
  add_order(tab, Order { ..birch(), tons: 160, grade: :medium, needs_clean: false, is_rush: true })
  expect figures(tab) == ["1 of 2", "0", "320 t", "128 t"]
  expect outcomes(tab) == ["Filled", "60 t short"]
  tab.type("Worked through", "No day")
  wait_for_plan(tab)
  expect outcomes(tab) == ["60 t short", "Filled"]
  tab.click("Undo")
  expect tab.value("Worked through") == "wednesday"
  expect outcomes(tab) == ["Filled", "60 t short"]
  expect past(tab) == worked
}

test "an order for a worked day gets nothing, until it's given a day that's left" {
  tab = open_marked()
  worked = past(tab)
  add_order(tab, Order { ..birch(), needs_clean: false, first_day: :tuesday, last_day: :tuesday })
  expect outcomes(tab) == ["Filled", "40 t short"]
  expect advice(tab) == ["Give Birch until Thursday Fills every order, with 0 screen changes"]
  tab.click("Apply: Give Birch until Thursday")
  expect figures(tab) == ["2 of 2", "0", "120 t", "8 t"]
  expect sheet(tab, :thursday)
    == ["07:00", "Load 40 t of mixed coarse from {bays_of(worked[0])[1]} for Birch"]
  expect past(tab) == worked
}

test "moving the mark back frees just the days after it" {
  tab = open_marked()
  monday = sheet(tab, :monday)
  add_order(tab, Order { ..birch(), first_day: :tuesday, last_day: :tuesday })
  expect outcomes(tab) == ["Filled", "40 t short"]
  tab.type("Worked through", "Monday")
  wait_for_plan(tab)
  expect figures(tab) == ["2 of 2", "0", "220 t", "98 t"]
  expect sheet(tab, :monday) == monday
}

test "Tuesday's change of screens counts towards the limit, even one that it has passed" {
  tab = open_marked(yard: Yard { ..ash_yard(), orders: ash_yard().orders + [cedar()] })
  worked = past(tab)
  expect worked[1][1] == "Fit screens B and set the gap to 20 mm, for Cone"
  expect worked[1][3] == "Crush 100 t of concrete from Slab"
  add_order(tab, birch())
  expect sheet(tab, :thursday)[1] == "Fit screens A and set the gap to 50 mm, for Jaw"
  expect figures(tab) == ["3 of 3", "2", "320 t", "98 t"]
  for limit in ["At most 1 screen change", "No screen changes"] {
    tab.type("Limit on screen changes", limit)
    wait_for_plan(tab)
    expect past(tab) == worked
    expect figures(tab) == ["2 of 3", "1", "220 t", "48 t"]
    expect outcomes(tab) == ["Filled", "Filled", "40 t short"]
  }

  expect tab.value("Limit on screen changes") == "0"
}

// Checks that the last edit changed nothing and that a notice blames Monday, and waits for it to
// go.
fn expect_monday_notice(tab: BrowserTab, saved: Text?) {
  notice = "That would change Monday, which has been worked, so nothing was changed."
  expect tab.is_visible(notice) and not tab.has_text(css(".toasts"), "Removed")
  expect tab.stored(:local, "crusher") == saved
  expect becomes_true(10s, () => not tab.is_visible(notice))
}

fn expect_retyping_blocked(tab: BrowserTab, name: Str, fields: [(Str, Str)]) {
  saved = tab.stored(:local, "crusher")
  retype(tab, name, fields)
  expect_monday_notice(tab, saved)
  tab.click("Cancel")
}

test "an edit that would change Monday's jobs is refused" {
  tab = open_marked()
  monday = sheet(tab, :monday)
  saved = tab.stored(:local, "crusher")
  go(tab, "Piles and bays")
  tab.click("Remove Wall")
  expect_monday_notice(tab, saved)
  expect_retyping_blocked(tab, "Wall", [("Rubble", "Concrete, with no brick in it")])
  expect_retyping_blocked(tab, "Wall", [("Tons", "110")])
  expect_retyping_blocked(tab, "Wall", [("Here from", "Tuesday")])
  expect_retyping_blocked(tab, bays_of(monday)[1], [("Tons it holds", "40")])
  go(tab, "Orders")
  tab.click("Remove Ash")
  expect_monday_notice(tab, saved)
  expect_retyping_blocked(tab, "Ash", [("Tons", "50")])
  tab.click("Edit Ash")
  tab.click("Clean concrete only, with no brick")
  tab.click("Save")
  expect_monday_notice(tab, saved)
  tab.click("Cancel")
  go(tab, "Machine")
  expect_retyping_blocked(tab, "Jaw", [("Medium from brick", "40"), ("Coarse from brick", "50")])
  expect_retyping_blocked(tab, "Jaw", [("Tons an hour", "120")])
  tab.type("On the machine now", "Cone")
  expect_monday_notice(tab, saved)
  expect tab.value("On the machine now") == "21"
  expect sheet(tab, :monday) == monday
}

test "a form that's refused keeps what was typed, and can be put right" {
  tab = open_marked()
  go(tab, "Piles and bays")
  retype(tab, "Wall", [("Name", "Chimney"), ("Tons", "110")])
  tab.type("Tons", "130")
  tab.click("Save")
  expect rows(tab, "Piles")[1] == ["Chimney", "Brick", "130 t", "Monday"]
}

test "a worked day's hours and pin can't be changed, and the other days' can" {
  tab = open_marked()
  is_worked = [true, true, true, false, false, false]
  expect Day.all.map(day => tab.is_disabled("Pin {day.label}'s setup")) == is_worked
  go(tab, "Machine")
  expect Day.all.map(day => tab.is_disabled(day.label)) == is_worked
}

test "edits that leave Monday's jobs alone go through" {
  tab = open_marked()
  worked = past(tab)
  go(tab, "Piles and bays")
  retype(tab, "Wall", [("Tons", "150")])
  tab.click("Remove Slab")
  expect rows(tab, "Piles") == [["Wall", "Brick", "150 t", "Monday"]]
  go(tab, "Machine")
  tab.click("Remove Cone")
  retype(tab, "Jaw", [("Medium from concrete", "30")])
  tab.type("Thursday", "4")
  tab.press("tab")
  expect tab.value("Thursday") == "4" and rows(tab, "Setups").size == 1
  go(tab, "Orders")
  retype(tab, "Ash", [("Tons", "80")])
  expect not tab.has_text(css(".toasts"), "nothing was changed")
  wait_for_plan(tab)
  expect outcomes(tab) == ["20 t short"] and past(tab) == worked
  go(tab, "Piles and bays")
  retype(tab, "Wall", [("Name", "Chimney")])
  wait_for_plan(tab)
  expect sheet(tab, :monday) == worked[0].map(line => line.replace("Wall", "Chimney"))
}

test "the mark lasts through a reload and a file, and next week starts without it" {
  tab = open_marked()
  add_order(tab, birch())
  week = Day.all.map(day => sheet(tab, day))
  tab.reload()
  expect tab.value("Worked through") == "wednesday"
  expect Day.all.map(day => sheet(tab, day)) == week
  tab.click("More")
  tab.click("Save to a file")
  saved = tab.downloads()[0].text()

  tab.click("More")
  tab.click("Start next week…")
  tab.click("Start next week")
  wait_for_plan(tab)
  go(tab, "Piles and bays")
  expect rows(tab, "Piles") == [["Slab", "Concrete", "100 t", "Monday"]]
  expect rows(tab, "Bays").map(row => row[2..].join(" ")).sorted()
    == ["0 t Empty", "0 t Empty", "48 t Mixed coarse", "50 t Clean medium"]
  go(tab, "Machine")
  expect not tab.is_disabled("Monday")

  open_file(tab, saved.replace(`"lots":12`, `"lots":13`))
  expect tab.has_text(css("[role=alert]"), "nothing was changed")
  tab.click("Cancel")
  open_file(tab, saved)
  expect Day.all.map(day => sheet(tab, day)) == week
  go(tab, "Plan")
  expect tab.value("Worked through") == "wednesday"
}

test "a yard that was saved before there was a mark opens with its plan, and no day worked" {
  shifts = List.filled(6, `{"hours":8,"pin":"free"}`).join(",")
  yard = `{"piles":[],"bays":[{"id":11,"name":"Bay 1","capacity":100.0,"opening":`
    + `{"product":{"grade":"medium","quality":"mixed"},"tons":40.0}}],`
    + `"setups":[{"id":22,"name":"Tight","screens":"a","gap":40,"tons_an_hour":60}],`
    + `"orders":[{"id":31,"customer":"Ash","grade":"medium","needs_clean":false,"tons":60.0,`
    + `"first_day":"monday","last_day":"saturday","is_rush":false}],`
    + `"shifts":[`
    + shifts
    + `],"screen_change_minutes":120,"gap_change_minutes":20}`
  steps = `["next_day",{"load":{"order":0,"bay":0,"tons":25.0}}]`
  tab = open_blank_tab()
  tab.store(
    :local,
    "crusher",
    "\{\"yard\":{yard},\"planned\":\{\"yard\":{yard},\"steps\":{steps}}}",
  )
  tab.visit("/")
  expect tab.value("Worked through") == ""
  expect sheet(tab, :tuesday) == ["07:00", "Load 25 t of mixed medium from Bay 1 for Ash"]
}

test "a Replan in one tab doesn't rewrite the days that another has marked meanwhile" {
  set_time_limit(120s)
  tab = open_sample_week()
  other = open_tab("/")
  tab.click("Replan")
  other.type("Worked through", "Saturday")
  wait_for_replan(tab)
  expect tab.value("Worked through") == "saturday"
  expect outcomes(tab) == ["Filled", "15 t short"] and outcomes(other) == outcomes(tab)
}

test "the mark can still be moved once the last order has gone" {
  tab = open_marked(yard: Yard { ..ash_yard(), piles: [] })
  go(tab, "Orders")
  tab.click("Remove Ash")
  wait_for_plan(tab)
  go(tab, "Plan")
  tab.type("Worked through", "No day")
  go(tab, "Machine")
  expect not tab.is_disabled("Monday")
}

test "a week with no orders can be marked, so that its bays can be counted" {
  tab = open_marked(yard: Yard { ..ash_yard(), orders: [] })
  go(tab, "Run sheet")
  tab.click("What happened on Wednesday")
  tab.type("Size in Bay 1", "Small")
  tab.type("Tons counted in Bay 1", "5")
  tab.click("Save")
  wait_for_plan(tab)
  expect tab.has_text(css("[aria-label=Wednesday]"), "Counted 5 t of mixed small in Bay 1")
  expect not open_with(Document { yard: Yard {} }).is_visible("Worked through")
}
