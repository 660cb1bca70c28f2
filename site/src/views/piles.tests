import test_tabs { css }
import ../pages { go, open_sample_week, rows, wait_for_plan }

with test_tabs

test "piles are listed, added and removed, and the picture follows" {
  tab = open_sample_week()
  go(tab, "Piles and bays")
  tab.click("Remove Slab")
  tab.click("Add a pile")
  tab.type("Name", "Chimney")
  tab.type("Rubble", "Brick, or brick and concrete together")
  tab.type("Tons", "1250")
  tab.type("Here from", "Friday")
  tab.click("Save")
  expect rows(tab, "Piles") == [
    ["Walls", "Brick", "500 t", "Monday"],
    ["Bridge", "Concrete", "200 t", "Wednesday"],
    ["Chimney", "Brick", "1,250 t", "Friday"],
  ]
  go(tab, "Plan")
  wait_for_plan(tab)
  expect tab.texts(css(".pile .name")) == ["Walls", "Bridge", "Chimney"]
}

test "once the concrete turns out to have brick in it, the clean order gets nothing" {
  tab = open_sample_week()
  go(tab, "Piles and bays")
  for pile in ["Slab", "Bridge"] {
    tab.click("Edit {pile}")
    tab.type("Rubble", "Brick, or brick and concrete together")
    tab.click("Save")
  }

  go(tab, "Plan")
  wait_for_plan(tab)
  expect tab.texts(css(".order .outcome")) == ["80 t short", "Filled"]
}
