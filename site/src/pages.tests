// Opens the page with something already saved.
import json
import test_tabs { BrowserTab, becomes_true, css, open_blank_tab }
import ./document { Document, Week }
import ./report/worked_week { worked_plan }

pub fn open_with(document: Document, language: Str = "en-US") -> BrowserTab {
  tab = open_blank_tab()
  tab.set_language(language)
  tab.store(:local, "crusher", json.encode(document))
  tab.visit("/")
  wait_for_plan(tab)
  tab
}

// The page then shows the plan that's described in report/worked_week.tests.
pub fn open_worked_week() -> BrowserTab {
  plan = worked_plan()
  open_with(Document { yard: plan.yard(), planned: Week { yard: plan.yard(), steps: plan.steps } })
}

pub fn open_file(tab: BrowserTab, text: Str) {
  tab.click("More")
  tab.click("Open a file…")
  tab.add_file("yard.json", "application/json", text.bytes)
  tab.drop_files(css(".drop-zone"), ["yard.json"])
}

pub fn wait_for_plan(tab: BrowserTab) {
  expect becomes_true(5s, () => tab.count(css("main[aria-busy=true]")) == 0)
}

// Returns what's in each row of a table, without the cells that have only buttons.
pub fn rows(tab: BrowserTab, table: Str) -> List<List<Text>> {
  within = "table[aria-label='{table}']"
  cells = tab.texts(css("{within} tbody td"))
  rows_of_cells = cells.chunks(tab.count(css("{within} thead th"))).list()
  rows_of_cells.map(row => row.filter(text => not text.is_empty()))
}

// Returns the number that an element's own style gives a property, to two decimal places.
pub fn style_number(tab: BrowserTab, selector: Str, property: Str) -> Text {
  style = tab.attribute(css(selector), "style") else ""
  (_, some(rest)) = style.cut_text("{property}: ") else panic("the element has no such style")
  number = rest.cut(';').0.replace("%", "").to_float() else panic("the style isn't a number")
  number.to_fixed(2)
}
