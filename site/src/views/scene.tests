import test_tabs { css, wait }
import ../pages { open_sample_week, style_number }

with test_tabs

test "the picture opens halfway through the first run" {
  tab = open_sample_week()
  expect tab.texts(css(".caption > *")) == ["Monday 07:50", "Crush 100 t of concrete from Slab"]
  expect tab.texts(css(".pile text"))
    == ["Slab", "Concrete", "950 t", "Walls", "Brick", "500 t", "Bridge", "Due Wed", "200 t"]
  expect tab.texts(css(".storage .tons"))
    == ["20 of 100 t", "25 of 100 t", "0 of 100 t", "0 of 100 t"]
  expect tab.texts(css(".machine .tons")) == ["5 t"]
  expect tab.count(css(".stream")) == 2 and tab.count(css(".truck")) == 0

  // A quarter of the wall's 88 units is a block of 10 and two thirds of a mound of 18.
  expect tab.attribute(css("[data-grade=coarse] > .heap"), "d")
    == "M-87,0 V-10.0 Q0,-46.0 87,-10.0 V0 Z"
}

test "the slider goes to any moment" {
  tab = open_sample_week()
  tab.type("Time in the week", "640")
  expect tab.texts(css(".caption > *")) == ["Tuesday 08:10", "The crusher is stopped"]
  expect tab.texts(css(".storage text"))[..6]
    == ["Bay 1", "Empty", "0 of 100 t", "Bay 2", "Clean coarse", "10 of 100 t"]
  expect tab.texts(css(".truck")) == ["50 t"] and tab.count(css(".stream")) == 0
  tab.type("Time in the week", "2200")
  expect tab.texts(css(".caption > *"))
    == ["Friday 07:10", "Fit screens B and set the gap to 20 mm, for Fine"]
  expect tab.texts(css(".pile .tons")) == ["900 t", "440 t", "200 t"]
  expect style_number(tab, ".playhead", "left") == "67.90"

  // A pile's area goes by its tons, and 440 t is 0.44 of the largest pile.
  expect tab.attribute(css("[data-rubble=brick]"), "transform") == "scale(0.663)"
}

test "the week plays from its start to its end, and can be paused" {
  tab = open_sample_week()
  tab.set_frame_rate(5)
  tab.click("Play the week")
  expect tab.value("Time in the week") == "0"
  wait(10s)
  tab.click("Pause")
  paused = tab.texts(css(".caption strong"))[0]
  wait(5s)
  expect paused.starts_with("Tuesday") and tab.texts(css(".caption strong")) == [paused]
  tab.click("Play the week")
  wait(32s)
  expect tab.texts(css(".caption strong")) == ["Saturday 15:29"] and tab.is_visible("Play the week")
}

test "the skip has a heap only once there are rejects" {
  tab = open_sample_week()
  expect tab.texts(css(".machine .tons")) == ["5 t"] and tab.count(css(".scrap")) == 1
  tab.type("Time in the week", "0")
  expect tab.texts(css(".machine .tons")) == ["0 t"] and tab.count(css(".scrap")) == 0
}
