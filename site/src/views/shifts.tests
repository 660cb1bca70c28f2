import test_tabs { css }
import ../pages { go, open_sample_week, wait_for_plan }

with test_tabs

test "the hours and the times for a change go into the plan" {
  tab = open_sample_week()
  go(tab, "Machine")
  tab.type("Saturday", "0")
  tab.type("Minutes for screens", "45")
  tab.type("Minutes for the gap alone", "5")
  tab.type("On the machine now", "Fine")
  expect tab.value("Minutes for the gap alone") == "5"
  go(tab, "Plan")
  wait_for_plan(tab)
  expect tab.texts(css(".crusher .outcome small")) == ["of 40 h"]
  change = tab.attribute(css(".block[data-kind=screens]"), "aria-label") else ""
  expect change.starts_with("07:00–07:45 Fit screens A")
}

test "hours that no day has aren't saved" {
  tab = open_sample_week()
  go(tab, "Machine")
  tab.type("Monday", "25")
  tab.press("tab")
  expect tab.value("Monday") == "8" and tab.is_disabled("Undo")
  expect tab.screen().contains("Monday takes a whole number of hours, from 0 to 16.")
}
