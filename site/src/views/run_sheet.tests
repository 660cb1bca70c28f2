import test_tabs { css }
import ../pages { open_worked_week }

with test_tabs

test "the sheet lists each day's work in order, with where the stone goes" {
  tab = open_worked_week()
  tab.click("Run sheet")
  expect tab.texts(css("[aria-label=Tuesday] :is(time, p, .outputs > span)")) == [
    "A Tight, 40 mm",
    "07:00–07:20",
    "Set the gap to 40 mm, for Tight",
    "07:20–08:10",
    "Crush 50 t of coarse again, from Bay 2",
    "Clean medium 40 t to Bay 1",
    "Clean coarse 10 t to Bay 2",
    "Rejects 0 t",
    "08:10",
    "Load 50 t of clean medium from Bay 1 for Customer 31",
  ]
  expect tab.texts(css("[aria-label=Thursday] li")) == ["Nothing to do"]
}

test "the machine is swept after a day with brick, and only then" {
  tab = open_worked_week()
  tab.click("Run sheet")
  expect tab.count(css("p", text: "Sweep the brick out of the machine")) == 1
  expect tab.has_text(css("[aria-label=Wednesday]"), "Sweep the brick")
}
