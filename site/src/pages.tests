// What the page's tests share: ways to open the page, to use it, and to read back what it shows.
import json
import test_tabs { BrowserTab, becomes_true, css, open_blank_tab }
import ./document { Document, Week }
import ./report/sample_week { sample_plan }
import ./rules/brick_monday { ash_yard }
import ./rules/stone { Day }
import ./rules/yard { Order, Yard }

pub fn open_with(document: Document, language: Str = "en-US") -> BrowserTab {
  tab = open_blank_tab()
  tab.set_language(language)
  tab.store(:local, "crusher", json.encode(document))
  tab.visit("/")
  wait_for_plan(tab)
  tab
}

// The page then shows the plan that's described in report/sample_week.tests.
pub fn open_sample_week() -> BrowserTab {
  plan = sample_plan()
  open_with(Document { yard: plan.yard(), planned: Week { yard: plan.yard(), steps: plan.steps } })
}

// Opens a yard, and marks its plan as worked through a day.
pub fn open_marked(yard: Yard = ash_yard(), through: Day = :wednesday) -> BrowserTab {
  tab = open_with(Document { yard })
  tab.type("Worked through", through.label)
  tab
}

pub fn open_file(tab: BrowserTab, text: Str) {
  tab.click("More")
  tab.click("Open a file…")
  tab.add_file("yard.json", "application/json", text.bytes)
  tab.drop_files(css(".drop-zone"), ["yard.json"])
}

pub fn wait_for_plan(tab: BrowserTab) {
  expect becomes_true(5s, () => tab.count(css("main[aria-busy=true]")) == 0)
}

pub fn wait_for_replan(tab: BrowserTab) {
  expect becomes_true(5s, () => not tab.is_visible("Replanning…"))
}

// Goes to one of the page's own tabs, such as "Plan".
pub fn go(tab: BrowserTab, name: Str) { tab.click(css("[role=tab]", text: name)) }

// Each field is a label, and the text to type there.
pub fn fill_in(tab: BrowserTab, fields: [(Str, Str)]) {
  for (label, text) in fields { tab.type(label, text) }
}

// Edits a pile, a bay, a setup or an order in the list that's on show.
pub fn retype(tab: BrowserTab, name: Str, fields: [(Str, Str)]) {
  tab.click("Edit {name}")
  fill_in(tab, fields)
  tab.click("Save")
}

pub fn add_order(tab: BrowserTab, order: Order) {
  go(tab, "Orders")
  tab.click("Add an order")
  tab.type("Customer", order.customer)
  tab.type("Size", order.grade.label)
  tab.type("Tons", "{order.tons}")
  tab.type("First day", order.first_day.label)
  tab.type("Last day", order.last_day.label)
  if order.needs_clean { tab.click("Clean concrete only, with no brick") }
  if order.is_rush { tab.click("Rush order, to be filled first") }
  tab.click("Save")
  wait_for_plan(tab)
}

// Returns the orders filled, the screen changes, the rubble crushed and what's left in the bays.
pub fn figures(tab: BrowserTab) -> List<Text> {
  go(tab, "Plan")
  tab.texts(css(".figures dd:first-of-type"))
}

// Returns "Filled", or the tons short, for each order.
pub fn outcomes(tab: BrowserTab) -> List<Text> {
  go(tab, "Plan")
  tab.texts(css(".order .outcome"))
}

// Asks what would help, and returns each offer. The dialog is left open.
pub fn advice(tab: BrowserTab) -> List<Text> {
  go(tab, "Plan")
  tab.click("What would help?")
  expect becomes_true(5s, () => not tab.is_visible("Trying changes…"))
  tab.texts(css("dialog li div"))
}

// Returns the lines of a day's run sheet.
pub fn sheet(tab: BrowserTab, day: Day) -> List<Text> {
  go(tab, "Run sheet")
  tab.texts(css("[aria-label={day.label}] li :is(time, p, .outputs > span)"))
}

// Returns the bays that a sheet's first run tips into, for medium and then for coarse.
pub fn bays_of(lines: [Text]) -> List<Text> {
  lines[2..4].map(line => line.cut_text(" to ").1 else "")
}

// Returns what's in each row of a table, without the cells that have only buttons.
pub fn rows(tab: BrowserTab, table: Str) -> List<List<Text>> {
  within = "table[aria-label='{table}']"
  cells = tab.texts(css("{within} tbody td"))
  rows_of_cells = cells.chunks(tab.count(css("{within} thead th"))).list()
  rows_of_cells.map(row => row.filter(text => not text.is_empty()))
}

// Returns the number that an element's own style gives a property, to two decimal places.
pub fn style_number(tab: BrowserTab, selector: Str, property: Str) -> Text {
  style = tab.attribute(css(selector), "style") else ""
  (_, some(rest)) = style.cut_text("{property}: ") else panic("the element has no such style")
  number = rest.cut(';').0.replace("%", "").to_float() else panic("the style isn't a number")
  number.to_fixed(2)
}
