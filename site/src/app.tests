import test_tabs { css, open_blank_tab, open_tab }
import ./pages { figures, go, open_sample_week, sheet, wait_for_plan }

with test_tabs

test "a first visit plans the example, and a second finds that plan waiting" {
  tab = open_tab("/")
  expect tab.is_visible("Planning the week…")
  wait_for_plan(tab)
  expect tab.texts(css("#orders-filled dd")) == ["7 of 7", "Nothing short"]
  runs = tab.texts(css(".block"))
  tab.reload()
  expect tab.texts(css(".block")) == runs
}

test "README.md's example runs as it's shown" {
  tab = open_tab("/")
  wait_for_plan(tab)
  expect figures(tab) == ["7 of 7", "1", "1,840 t", "191.7 t"]
  expect tab.texts(css("#screen-changes dd"))[1] == "On Wed"
  expect tab.texts(css(".day-pin .name"))[0] == "Tight jaw"
  tab.click("Pin Monday's setup")
  tab.click("Pin Chippings")
  wait_for_plan(tab)
  expect figures(tab) == ["7 of 7", "3", "1,820 t", "184.6 t"]
  expect tab.texts(css("#screen-changes dd"))[1] == "On Mon, Tue, Thu was 1"
  expect sheet(tab, :monday) == [
    "07:00–09:00",
    "Fit screens B and set the gap to 30 mm, for Chippings",
    "09:00–15:00",
    "Crush 330 t of concrete from Car park slab",
    "Clean fines 72.6 t to Bay 6",
    "Clean small 145.2 t to Bay 7",
    "Clean medium 39.6 t to Bay 5",
    "Clean coarse 59.4 t to Bay 1",
    "Rejects 13.2 t",
  ]
}

test "saved text that can't be read is reported, and isn't lost" {
  tab = open_blank_tab()
  tab.store(:local, "crusher", "\{\"yard\": 7}")
  tab.visit("/")
  wait_for_plan(tab)
  expect tab.has_text(css(".toasts"), "The saved yard couldn't be read")
  expect tab.stored(:local, "crusher.unread") == "\{\"yard\": 7}"
}

test "the page still plans when the browser can't save" {
  tab = open_blank_tab()
  tab.set_storage_full(true)
  tab.visit("/")
  wait_for_plan(tab)
  expect tab.texts(css("#orders-filled dd"))[0] == "7 of 7"
}

test "every tab fits a phone" {
  tab = open_sample_week()
  tab.resize(390, 800)
  for each_tab in Tab.all {
    go(tab, each_tab.label)
    expect not tab.overflows_horizontally(css("html"))
  }
}

test "no figure is cut off from the tables that stand side by side" {
  tab = open_tab("/")
  wait_for_plan(tab)
  for width in [1180, 1220, 1280] {
    tab.resize(width, 800)
    expect not tab.overflows_horizontally(css("div:has(> table[aria-label=Products])"))
  }

  go(tab, "Piles and bays")
  expect not tab.overflows_horizontally(css("div:has(> table[aria-label=Bays])"))
}

test "nothing that someone clicks or types makes the page panic" {
  set_time_limit(120s)
  tab = open_sample_week()
  tab.run_random_steps(120)
}

test "nor does it once some days have been worked" {
  set_time_limit(120s)
  tab = open_sample_week()
  tab.type("Worked through", "Wednesday")
  tab.run_random_steps(80)
}

test "nor does a worked day's form" {
  set_time_limit(120s)
  tab = open_sample_week()
  tab.type("Worked through", "Wednesday")
  tab.click("What happened on Tuesday")
  tab.click("Add a load")
  tab.resize(390, 800)
  expect not tab.overflows_horizontally(css("dialog"))
  tab.run_random_steps(60)
}
