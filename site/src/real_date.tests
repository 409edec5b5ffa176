// The page warns while the diary's date is behind the real one.
import test_tabs { css, open_tab, wait }
import ./clerk { enter, line, shown }

with test_tabs

test "a diary that's left behind says so, and still books a day that has passed" {
  tab = open_tab("/")
  enter(tab, "412 3w 30")
  for key in ["ctrl+z", "escape"] { tab.press(key) }
  expect shown(tab, ".behind, .passed").is_empty()

  wait(24h * 24)
  tab.type(line, "412 3w 30")
  expect shown(tab, ".behind") == [
    "Today is Thursday, March 25, but the diary is still at Monday, March 1. Intervals count from the diary’s date, and rising moves it on.",
  ]
  expect shown(tab, ".date strong, .passed")
    == ["Wednesday, March 24 at 11:00", "This day has already passed."]
  tab.press("enter")
  expect shown(tab, ".sentence strong") == ["Wednesday, March 24, at 11:00 in the morning"]

  tab.type(line, "412 4w 30")
  expect shown(tab, ".date strong, .passed") == ["Tuesday, March 30 at 12:00"]
  expect tab.count(css(".behind")) == 1
}
