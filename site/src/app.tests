import test_tabs { css, open_blank_tab, open_tab }
import ./pages { go, open_sample_week, wait_for_plan }

with test_tabs

test "a first visit plans the example, and a second finds that plan waiting" {
  tab = open_tab("/")
  expect tab.is_visible("Planning the week…")
  wait_for_plan(tab)
  expect tab.texts(css("#orders-filled dd")) == ["7 of 7", "Nothing short"]
  runs = tab.texts(css(".block"))
  tab.reload()
  expect tab.texts(css(".block")) == runs
}

test "saved text that can't be read is reported, and isn't lost" {
  tab = open_blank_tab()
  tab.store(:local, "crusher", "\{\"yard\": 7}")
  tab.visit("/")
  wait_for_plan(tab)
  expect tab.has_text(css(".toasts"), "The saved yard couldn't be read")
  expect tab.stored(:local, "crusher.unread") == "\{\"yard\": 7}"
}

test "the page still plans when the browser can't save" {
  tab = open_blank_tab()
  tab.set_storage_full(true)
  tab.visit("/")
  wait_for_plan(tab)
  expect tab.texts(css("#orders-filled dd"))[0] == "7 of 7"
}

test "every tab fits a phone" {
  tab = open_sample_week()
  tab.resize(390, 800)
  for each_tab in Tab.all {
    go(tab, each_tab.label)
    expect not tab.overflows_horizontally(css("html"))
  }
}

test "no figure is cut off from the tables that stand side by side" {
  tab = open_tab("/")
  wait_for_plan(tab)
  for width in [1180, 1220, 1280] {
    tab.resize(width, 800)
    expect not tab.overflows_horizontally(css("div:has(> table[aria-label=Products])"))
  }

  go(tab, "Piles and bays")
  expect not tab.overflows_horizontally(css("div:has(> table[aria-label=Bays])"))
}

test "nothing that someone clicks or types makes the page panic" {
  set_time_limit(120s)
  tab = open_sample_week()
  tab.run_random_steps(120)
}

test "nor does it once some days have been worked" {
  set_time_limit(120s)
  tab = open_sample_week()
  tab.type("Worked through", "Wednesday")
  tab.run_random_steps(80)
}

test "nor does a worked day's form" {
  set_time_limit(120s)
  tab = open_sample_week()
  tab.type("Worked through", "Wednesday")
  tab.click("What happened on Tuesday")
  tab.click("Add a load")
  tab.resize(390, 800)
  expect not tab.overflows_horizontally(css("dialog"))
  tab.run_random_steps(60)
}
