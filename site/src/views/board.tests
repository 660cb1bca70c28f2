import test_tabs { css }
import ../pages { open_worked_week }

with test_tabs

test "the four figures sum up the week" {
  tab = open_worked_week()
  expect tab.texts(css("#orders-filled dd")) == ["1 of 2", "15 t short", "What would help?"]
  expect tab.texts(css("#screen-changes dd")) == ["1", "On Fri"]
  expect tab.texts(css("#tons-crushed dd")) == ["160 t", "and 50 t of coarse again"]
  expect tab.texts(css("#surplus dd")) == ["48 t", "3 of 4 bays in use at the end"]
}

test "the crusher's row has each run and change, where it falls in the week" {
  tab = open_worked_week()
  tab.resize(1600, 900)  // A narrow block leaves its figure to the tooltip.
  expect tab.texts(css(".block span")) == ["100", "50", "60"]
  again = css(".block[data-kind=coarse]")
  expect tab.attribute(again, "aria-label") == "07:20–08:10 Crush 50 t of coarse again, from Bay 2"

  // It starts 590 ticks into a week of 3,240, and lasts for 50.
  style = tab.attribute(again, "style") else ""
  expect style.contains("left: 18.20") and style.contains("width: 1.54")
  expect tab.attribute(css(".block[data-kind=screens]"), "aria-label")
    == "07:00–09:00 Fit screens B and set the gap to 20 mm, for Fine"
  expect tab.texts(css(".crusher .outcome > *")) == ["6 h 10 min", "of 48 h"]
}

test "each bay's level is drawn against its capacity" {
  tab = open_worked_week()
  expect tab.texts(css(".bay .spell"))
    == ["Clean medium", "Mixed medium", "Clean coarse", "Mixed coarse"]
  expect tab.attribute(css("polygon[data-quality=clean][data-grade=coarse]"), "points")
    == "30,100 30,100 130,50 590,50 640,90 3240,90 3240,100"
  expect tab.texts(css(".bay .outcome > *")) == [
    "30 t left", "Mixed medium", "10 t left", "Clean coarse", "8 t left", "Mixed coarse",
    "Ends empty",
  ]
}

test "each order shows what's collected on each day, and what it's short of" {
  tab = open_worked_week()
  expect tab.texts(css(".order .slot"))
    == ["30 t", "50 t", "", "", "", "", "", "", "", "", "10 t", ""]
  expect tab.texts(css(".order .outcome")) == ["Filled", "15 t short"]
}
