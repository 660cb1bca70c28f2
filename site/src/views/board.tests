import test_tabs { css }
import ../pages { open_with, open_worked_week, style_number }
import ../document { Document }
import ../rules/samples { order, small_yard }
import ../rules/yard { Order, Yard }

with test_tabs

test "the four figures sum up the week" {
  tab = open_worked_week()
  expect tab.texts(css("#orders-filled dd")) == ["1 of 2", "15 t short", "What would help?"]
  expect tab.texts(css("#screen-changes dd")) == ["1", "On Fri"]
  expect tab.texts(css("#tons-crushed dd")) == ["160 t", "and 50 t of coarse again"]
  expect tab.texts(css("#surplus dd")) == ["48 t", "3 of 4 bays in use at the end"]
}

test "the crusher's row has each run and change, where it falls in the week" {
  tab = open_worked_week()
  tab.resize(1600, 900)  // A narrow block leaves its figure to the tooltip.
  expect tab.texts(css(".block span")) == ["100", "50", "60"]
  again = css(".block[data-kind=coarse]")
  expect tab.attribute(again, "aria-label") == "07:20–08:10 Crush 50 t of coarse again, from Bay 2"

  // It starts 590 ticks into a week of 3,240, and lasts for 50.
  expect style_number(tab, ".block[data-kind=coarse]", "left") == "18.21"
  expect style_number(tab, ".block[data-kind=coarse]", "width") == "1.54"
  expect style_number(tab, ".shift:nth-child(2)", "left") == "17.59"
  expect style_number(tab, ".shift:nth-child(2)", "width") == "14.81"
  expect tab.attribute(css(".block[data-kind=screens]"), "aria-label")
    == "07:00–09:00 Fit screens B and set the gap to 20 mm, for Fine"
  expect tab.texts(css(".crusher .outcome > *")) == ["6 h 10 min", "of 48 h"]
}

test "each bay's level is drawn against its capacity" {
  tab = open_worked_week()
  expect tab.texts(css(".bay .spell"))
    == ["Clean medium", "Mixed medium", "Clean coarse", "Mixed coarse"]
  expect tab.attribute(css("polygon[data-quality=clean][data-grade=coarse]"), "points")
    == "30,100 30,100 130,50 590,50 640,90 3240,90 3240,100"

  // The brick's medium stone starts to arrive at tick 1,130.
  expect style_number(tab, ".spell[data-tip='Mixed medium, up to 30 t']", "left") == "34.88"
  expect tab.texts(css(".bay .outcome > *")) == [
    "30 t left", "Mixed medium", "10 t left", "Clean coarse", "8 t left", "Mixed coarse",
    "Ends empty",
  ]
}

test "each order shows what's collected on each day, and what it's short of" {
  tab = open_worked_week()
  expect tab.texts(css(".order .slot"))
    == ["30 t", "50 t", "", "", "", "", "", "", "", "", "10 t", ""]
  expect tab.texts(css(".order .outcome")) == ["Filled", "15 t short"]
}

test "an order's band covers its own days" {
  midweek = Order { ..order(31, 40, :clean, :medium), first_day: :tuesday, last_day: :thursday }
  tab = open_with(Document { yard: Yard { ..small_yard(), orders: [midweek] } })
  is_open = List.filled_by(6, day => tab.count(css(".slot.open:nth-child({day + 1})")) == 1)
  expect is_open == [false, true, true, true, false, false]
}
