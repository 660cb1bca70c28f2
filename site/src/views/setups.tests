import test_tabs { BrowserTab, css }
import ../pages { go, open_sample_week, rows, style_number, wait_for_plan }

with test_tabs

fn open_machine() -> BrowserTab {
  tab = open_sample_week()
  go(tab, "Machine")
  tab
}

test "each setup is listed with the yields that were measured" {
  tab = open_machine()
  expect rows(tab, "Setups")[1][..6]
    == ["Tight", "A", "40 mm", "60 t/h", "Not measured", "Not measured"]
  expect tab.attribute(css(".yield:has([data-quality=mixed])"), "aria-label")
    == "0% fines, 0% small, 50% medium, 30% coarse, 20% rejects"
  again = "tr:nth-of-type(2) td:nth-child(7) .yield"
  expect tab.attribute(css(again), "aria-label")
    == "0% fines, 0% small, 80% medium, 20% coarse, 0% rejects"
  expect style_number(tab, "{again} > [data-grade=medium]", "flex-grow") == "80.00"
}

test "a yield that's blank or over 100% is refused, and the rejects follow the typing" {
  tab = open_machine()
  tab.click("Edit Fine")
  tab.click("Yield measured for brick")
  tab.click("Save")
  expect tab.count(css(".field-error")) == 4
  for grade in ["Fines", "Small", "Medium", "Coarse"] { tab.type("{grade} from brick", "26") }
  expect tab.texts(css("output")) == ["10% rejects", "4% too much"]
  tab.click("Save")
  expect tab.is_visible("The sizes add up to more than 100%.")
  tab.type("Fines from brick", "7")
  tab.click("Yield measured for concrete")
  tab.click("Save")
  expect rows(tab, "Setups")[2][4] == "Not measured"
  expect tab.count(
    css(".yield[aria-label='7% fines, 26% small, 26% medium, 26% coarse, 15% rejects']")
  ) == 1
}

test "a new setup can be pinned, and removing it frees the day" {
  tab = open_machine()
  tab.click("Add a setup")
  tab.type("Name", "Ballast")
  tab.type("Set of screens", "Set D")
  tab.type("Gap in mm", "60")
  tab.type("Tons an hour", "75")
  for grade in ["Fines", "Small", "Medium", "Coarse"] { tab.type("{grade} from concrete", "5") }
  tab.click("Save")
  expect rows(tab, "Setups")[3][..4] == ["Ballast", "D", "60 mm", "75 t/h"]
  go(tab, "Plan")
  tab.click("Pin Saturday's setup")
  tab.click("Pin Ballast")
  wait_for_plan(tab)
  expect tab.texts(css(".pinned .name")) == ["Ballast"]
    and tab.texts(css("#screen-changes dd"))[0] == "1"
  go(tab, "Machine")
  tab.click("Remove Ballast")
  go(tab, "Plan")
  wait_for_plan(tab)
  expect tab.count(css(".pinned")) == 0 and tab.texts(css("#screen-changes dd"))[0] == "0"
}

test "removing the setup that's on the machine leaves the machine empty" {
  tab = open_machine()
  expect tab.value("On the machine now") == "21"
  tab.click("Remove Rough")
  wait_for_plan(tab)
  tab.reload()
  go(tab, "Machine")
  expect rows(tab, "Setups").map(row => row[0]) == ["Tight", "Fine"]
  expect tab.value("On the machine now") == ""
}
