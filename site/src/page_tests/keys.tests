import test_tabs { css }
import ../fixtures { small_diary }
import ./clerk { enter, line, open_with, shown, type_more }

with test_tabs

test "the arrows step through workable sessions, until the search changes" {
  tab = open_with(small_diary())
  tab.type(line, "412 3w 30")
  for key in ["down", "down", "down", "up"] { tab.press(key) }
  expect shown(tab, ".date strong") == ["Monday, February 1 at 2:00"]
  type_more(tab, " plea")
  expect shown(tab, ".date strong") == ["Monday, February 1 at 2:00"]
  tab.type(line, "412 3w 45 plea")
  tab.press("up")
  expect shown(tab, ".date strong") == ["Friday, January 29 at 9:30"]
}

test "the arrows keep her ruling on the delay, and the ruling keeps her session" {
  tab = open_with(small_diary())
  tab.type(line, "412 3w 30")
  for key in ["down", "=", "down"] { tab.press(key) }
  expect shown(tab, ".date strong") == ["Monday, February 1 at 2:00"]
  tab.click("Previous session")
  tab.press("enter")
  expect shown(tab, ".sentence strong") == ["Monday, February 1, at 9:30 in the morning"]
  expect shown(tab, ".ruling")
    == ["The delay of 24 days is excluded from the allowance, leaving 60 days."]
}

test "the meter for a move doesn't count the delay that it replaces" {
  tab = open_with(small_diary())
  enter(tab, "412 3w 30")
  tab.type(line, "412 1w 30")
  expect shown(tab, ".allowance p") == ["53 days left of 90", "30 used so far, and 7 more counted"]
}

test "the down arrow stops at the diary's last session" {
  tab = open_with(small_diary())
  tab.type(line, "412 52w 30")
  tab.press("down")
  expect shown(tab, ".date strong") == ["Friday, January 7, 2028 at 9:30"]
}

test "from a late date, the up arrow goes to the last day in time" {
  tab = open_with(small_diary())
  enter(tab, "415 3w 30 plea")
  expect shown(tab, ".balance") == ["9 days over its 90"] and tab.count(css(".allowance.over")) == 1
  expect tab.attribute(css(".meter .limit"), "style") == "left: 90.9%;"
  expect tab.is_visible("Last day in time: Wed Jan 20")
  tab.press("up")
  expect tab.value(line) == "415 jan20 30 plea"
  expect shown(tab, ".balance") == ["0 days left of 90"] and tab.count(css(".allowance.over")) == 0
}

test "a late date says so if no day in time suits, and one that leaves no days doesn't" {
  tab = open_with(small_diary())
  for taken in ["412 jan12 3h", "420 jan19 3h"] { enter(tab, taken) }
  tab.type(line, "415 3w 3h tue")
  expect tab.is_visible("No session within the allowance suits.")
  tab.type(line, "415 jan20 3h")
  expect not tab.is_visible("No session within the allowance suits.")
}

test "turning the pages leaves the offer alone, and Escape clears the line" {
  tab = open_with(small_diary())
  tab.type(line, "412 3w 30")
  for key in ["pagedown", "pagedown", "pageup"] { tab.press(key) }
  expect shown(tab, ".day h3 b") == ["1", "2", "3", "4", "5"]
  expect shown(tab, ".date strong") == ["Friday, January 29 at 9:30"]
  tab.press("escape")
  expect tab.value(line) == "" and tab.is_visible("Today")
}

test "the desk's keys do nothing while a sheet or a question lies over it" {
  tab = open_with(small_diary())
  for number in [412, 415, 420, 433] { enter(tab, "{number} 1w 30") }
  booked = tab.stored(:unsent, "diary")
  tab.press(each("f1", "f4"))
  for key in ["ctrl+z", each("=", "f8"), "4", "escape"] { tab.press(key) }
  expect tab.stored(:unsent, "diary") == booked
  expect tab.value(line) == "" and tab.is_visible("Delay counts")
}
