import json
import test_tabs { css }
import ./clerk { enter, line, on_day, open_with }
import ../fixtures { small_diary }

with test_tabs

test "undo gives back the court's time and the case's days, and returns the line" {
  tab = open_with(small_diary())
  expect tab.is_disabled("Undo")
  enter(tab, "412 3w 1h")
  expect on_day(tab, "Fri Jan 29", ".room") == ["2h free"]

  tab.press("ctrl+z")
  expect on_day(tab, "Fri Jan 29", ".room") == ["3h free"]
  expect tab.has_text(css(".toast"), "Undone. State v. Hartley has no date, and 60 days left.")
  expect tab.value(line) == "412 3w 1h" and tab.is_focused(line)
  expect tab.stored(:unsent, "diary") == json.encode(small_diary())
}

test "Enter after an undo books just what was undone, even after a reload" {
  tab = open_with(small_diary())
  tab.type(line, "412 3w 30")
  for key in ["down", "=", "enter"] { tab.press(key) }
  booked = tab.stored(:unsent, "diary")
  tab.reload()
  tab.press("ctrl+z")
  expect tab.stored(:unsent, "diary") != booked
  tab.press("enter")
  expect tab.stored(:unsent, "diary") == booked
}

test "each press undoes one order, however long it's held" {
  tab = open_with(small_diary())
  enter(tab, "412 3w 30")
  enter(tab, "412 4w 30")
  for key in ["ctrl", "z"] { tab.key_down(key) }
  tab.key_repeat("z")
  for key in ["z", "ctrl"] { tab.key_up(key) }
  expect tab.value(line) == "412 4w 30"
  expect tab.has_text(css(".toast"), "State v. Hartley is back on Fri Jan 29, with 39 days left.")
  tab.press("ctrl+z")
  expect tab.value(line) == "412 3w 30"
}

test "while she types the next case, Ctrl+Z spares the booking, and the button keeps her line" {
  tab = open_with(small_diary())
  enter(tab, "412 3w 30")
  tab.type(line, "420 2w")
  tab.press("ctrl+z")
  expect tab.is_enabled("Undo")

  tab.type(line, "420 2w")
  tab.click("Undo")
  expect tab.value(line) == "420 2w" and tab.is_disabled("Undo")
}

test "a line that she types afresh is new typing, even if an undo once gave back the same words" {
  tab = open_with(small_diary())
  enter(tab, "412 3w 30")
  tab.press("ctrl+z")
  tab.press("escape")
  enter(tab, "420 2w 30")
  tab.type(line, "412 3w 30")
  tab.click("Undo")
  expect tab.value(line) == "412 3w 30"
}
