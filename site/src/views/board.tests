import test_tabs { css, open_tab }
import ../pages { open_sample_week, open_with, style_number, wait_for_plan }
import ../document { Document, Week }
import ../rules/samples { load, order, small_yard, stock }
import ../rules/yard { Order, Yard }

with test_tabs

test "the four figures sum up the week" {
  tab = open_sample_week()
  expect tab.texts(css("#orders-filled dd")) == ["1 of 2", "15 t short", "What would help?"]
  expect tab.texts(css("#screen-changes dd")) == ["1", "On Fri"]
  expect tab.texts(css("#tons-crushed dd")) == ["160 t", "and 50 t of coarse again"]
  expect tab.texts(css("#surplus dd")) == ["48 t", "3 of 4 bays in use at the end"]
}

test "the crusher's row has each run and change, where it falls in the week" {
  tab = open_sample_week()
  tab.resize(1600, 900)  // A narrow block leaves its figure to the tooltip.
  expect tab.texts(css(".block span")) == ["100", "50", "60"]
  again = css(".block[data-kind=coarse]")
  expect tab.attribute(again, "aria-label") == "07:20–08:10 Crush 50 t of coarse again, from Bay 2"

  // It starts 590 ticks into a week of 3,240, and lasts for 50.
  expect style_number(tab, ".block[data-kind=coarse]", "left") == "18.21"
  expect style_number(tab, ".block[data-kind=coarse]", "width") == "1.54"
  expect style_number(tab, ".shift:nth-child(2)", "left") == "17.59"
  expect style_number(tab, ".shift:nth-child(2)", "width") == "14.81"
  expect tab.attribute(css(".block[data-kind=screens]"), "aria-label")
    == "07:00–09:00 Fit screens B and set the gap to 20 mm, for Fine"
  expect tab.texts(css(".crusher .outcome > *")) == ["6 h 10 min", "of 48 h"]
}

test "each bay's level is drawn against its capacity" {
  tab = open_sample_week()
  expect tab.texts(css(".bay .spell-name"))
    == ["Clean medium", "Mixed medium", "Clean coarse", "Mixed coarse"]
  expect tab.attribute(css("polygon[data-quality=clean][data-grade=coarse]"), "points")
    == "30,100 30,100 130,50 590,50 640,90 3240,90 3240,100"

  // The brick's medium stone starts to arrive at tick 1,130.
  expect style_number(tab, ".spell[data-tip='Mixed medium, up to 30 t']", "left") == "34.88"
  expect tab.texts(css(".bay .outcome > *")) == [
    "30 t left", "Mixed medium", "10 t left", "Clean coarse", "8 t left", "Mixed coarse",
    "Ends empty",
  ]
}

test "each order shows what's collected on each day, and what it's short of" {
  tab = open_sample_week()
  expect tab.texts(css(".order .slot"))
    == ["30 t", "50 t", "", "", "", "", "", "", "", "", "10 t", ""]
  expect tab.texts(css(".order .outcome")) == ["Filled", "15 t short"]
}

test "an order's band covers its own days" {
  midweek = Order { ..order(31, 40, :clean, :medium), first_day: :tuesday, last_day: :thursday }
  tab = open_with(Document { yard: Yard { ..small_yard(), orders: [midweek] } })
  is_open = List.filled_by(6, day => tab.count(css(".slot.open:nth-child({day + 1})")) == 1)
  expect is_open == [false, true, true, true, false, false]
}

test "every product in the example's bays is named, even Bay 5's few hours of clean fines" {
  tab = open_tab("/")
  wait_for_plan(tab)
  for width in [390, 1280, 1600] {
    tab.resize(width, 900)
    expect tab.texts(css(".bay:nth-child(7) :is(.label strong, .spell-name span)"))
      == ["Bay 5", "Clean medium", "Clean fines"]
    expect tab.texts(css(".spell-name span")).size == tab.count(css(".bay polygon"))
  }
}

test "\"What would help?\" keeps clear of a wide figure" {
  var yard = small_yard()
  yard.bays[0].opening = stock(24, :clean, :medium)
  yard.orders = List.filled_by(80, at => order(31 + at, 1, :clean, :medium))
  steps = List.filled_by(24, at => load(at, 0, 1))
  tab = open_with(Document { yard, planned: Week { yard, steps } })
  for width in [390, 800, 1100, 1280] {
    tab.resize(width, 900)
    expect tab.texts(css("#orders-filled dd"))[0] == "24 of 80"
    figure = tab.bounding_box(css("#orders-filled dd:first-of-type"))
    expect tab.bounding_box("What would help?").y > figure.y + figure.height
  }
}
