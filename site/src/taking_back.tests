// Ctrl+Z takes back what's new on the line, whoever wrote it, and only then undoes an entry.
import test_tabs { BrowserTab, css, open_tab }
import ./clerk { enter, line, open_with, saved_diary, shown, type_more }
import ./fixtures { small_diary }

with test_tabs

fn line_after(tab: BrowserTab, key: Str) -> Text {
  tab.press(key)
  tab.value(line)
}

test "Ctrl+Z takes back the case that Space called, and then the booking" {
  set_time_limit(120s)
  tab = open_tab("/")
  enter(tab, "412 3w 30")
  expect line_after(tab, "space") == "415 "
  expect line_after(tab, "ctrl+z") == "" and saved_diary(tab).cases[412].next is not none
  expect line_after(tab, "ctrl+z") == "412 3w 30"
  expect tab.has_text(css(".toast"), "Undone. State v. Hartley has no date, and 72 days left.")
}

test "Ctrl+Shift+Z brings in no piece of the line that was booked" {
  set_time_limit(120s)
  tab = open_tab("/")
  enter(tab, "412 3w 30")
  for key in ["space", "ctrl+z"] { tab.press(key) }
  for _ in 0..4 { expect line_after(tab, "ctrl+shift+z") is "" | "415 " }
}

test "nor of one that was cleared, however often she has pressed Ctrl+Z" {
  set_time_limit(120s)
  tab = open_tab("/")
  type_more(tab, "420 3w 30")
  for key in ["escape", "space", "ctrl+z", "ctrl+z", "ctrl+z", "ctrl+z"] { tab.press(key) }
  for _ in 0..4 { expect line_after(tab, "ctrl+shift+z") is "" | "412 " }
}

test "Ctrl+Z takes back the date that the up arrow wrote, then her words, and then the booking" {
  set_time_limit(120s)
  tab = open_tab("/")
  enter(tab, "412 3w 30")
  type_more(tab, "415 3w 30")
  expect line_after(tab, "up") == "415 mar11 30"
  for left in ["415 3w 30", "415 3w", "415", ""] { expect line_after(tab, "ctrl+z") == left }
  expect saved_diary(tab).cases[412].next is not none
  expect line_after(tab, "ctrl+z") == "412 3w 30" and saved_diary(tab).cases[412].next is none
}

test "Ctrl+Z takes back a picked name, and she can pick again" {
  set_time_limit(120s)
  tab = open_with(small_diary())
  type_more(tab, "har ")
  expect tab.value(line) == "420 "
  expect line_after(tab, "ctrl+z") == "har"
  tab.press("down")
  expect line_after(tab, "space") == "412 "
}

test "Ctrl+Z takes back a click on another case, and her ruling and her session come back too" {
  set_time_limit(120s)
  tab = open_with(small_diary())
  type_more(tab, "412 3w 30=")
  tab.press("down")
  tab.press("f2")
  tab.click("Voss, Nora")
  expect tab.value(line) == "433 " and tab.is_visible("Delay counts")
  expect line_after(tab, "ctrl+z") == "412 3w 30" and tab.is_visible("Delay excluded")
  expect shown(tab, ".date strong") == ["Monday, February 1 at 9:30"]
}
