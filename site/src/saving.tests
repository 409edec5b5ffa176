import test_tabs { open_tab }
import ./clerk { enter, shown }

with test_tabs

// A test can't kill the browser, so this takes away what a crash can: the writes to `:local`.
test "a booking outlasts a crash" {
  tab = open_tab("/")
  enter(tab, "412 3w 30")
  tab.store(:local, "diary", none, is_heard: false)
  tab.reload()
  expect shown(tab, ".progress") == ["5 to go"]
}
