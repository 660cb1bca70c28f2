import test_tabs { css, open_blank_tab, open_tab }
import ./pages { wait_for_plan }

with test_tabs

test "a first visit plans the example, and a second finds that plan waiting" {
  tab = open_tab("/")
  expect tab.is_visible("Planning the week…")
  wait_for_plan(tab)
  expect tab.texts(css("#orders-filled dd")) == ["7 of 7", "Nothing short"]
  runs = tab.texts(css(".block"))
  tab.reload()
  expect tab.texts(css(".block")) == runs
}

test "saved text that can't be read is reported, and isn't lost" {
  tab = open_blank_tab()
  tab.store(:local, "crusher", "\{\"yard\": 7}")
  tab.visit("/")
  wait_for_plan(tab)
  expect tab.has_text(css(".toasts"), "The saved yard couldn't be read")
  expect tab.stored(:local, "crusher.unread") == "\{\"yard\": 7}"
}

test "the page still plans when the browser can't save" {
  tab = open_blank_tab()
  tab.set_storage_full(true)
  tab.visit("/")
  wait_for_plan(tab)
  expect tab.texts(css("#orders-filled dd"))[0] == "7 of 7"
}
