import test_tabs { css, open_tab }
import ./pages { wait_for_plan }

with test_tabs

test "a first visit plans the example, and a second finds that plan waiting" {
  tab = open_tab("/")
  expect tab.is_visible("Planning the week…")
  wait_for_plan(tab)
  expect tab.texts(css("#orders-filled dd")) == ["7 of 7", "Nothing short"]
  runs = tab.texts(css(".block"))
  tab.reload()
  expect tab.texts(css(".block")) == runs
}
