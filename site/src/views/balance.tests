import test_tabs { css }
import ../pages { open_sample_week, rows, style_number }

with test_tabs

test "the tons fed in and the tons that came out are both listed, and agree" {
  tab = open_sample_week()
  expect tab.texts(css(".side h3 span")) == ["210 t", "210 t"]
  expect tab.texts(css("#fed li > *"))
    == ["Concrete", "100 t", "Brick", "60 t", "Coarse again", "50 t"]
  expect tab.texts(css("#made li > *")) == [
    "Clean medium", "80 t", "Clean coarse", "60 t", "Mixed medium", "30 t", "Mixed coarse", "18 t",
    "Rejects", "22 t",
  ]
}

test "each product's week is accounted for" {
  expect rows(open_sample_week(), "Products") == [
    ["Clean medium", "0", "80", "0", "80", "0", "0"],
    ["Clean coarse", "0", "60", "50", "0", "0", "10"],
    ["Mixed medium", "0", "30", "0", "0", "0", "30"],
    ["Mixed coarse", "0", "18", "0", "10", "0", "8"],
  ]
}

test "each part of a bar is as wide as its tons" {
  tab = open_sample_week()
  fed = List.filled_by(
    3,
    at => style_number(tab, "#fed .stacked > :nth-child({at + 1})", "flex-grow"),
  )
  made =
    List.filled_by(5, at => style_number(tab, "#made .stacked > :nth-child({at + 1})", "flex-grow"))
  expect fed == ["1000.00", "600.00", "500.00"]
  expect made == ["800.00", "600.00", "300.00", "180.00", "220.00"]
}
