// Ctrl+Z takes back what's new on the line, whoever wrote it, and only then undoes an entry. The
// Undo button only does the second.
import json
import test_tabs { BrowserTab, css, open_tab }
import ../cases { Hearing }
import ../diary { Draft }
import ../fixtures { book, jan, period, small_diary, span }
import ./clerk { click_astray, enter, line, on_day, open_with, saved_diary, shown, type_more }

with test_tabs

fn line_after(tab: BrowserTab, key: Str) -> Text {
  tab.press(key)
  tab.value(line)
}

test "undo gives back the court's time and the case's days, and returns the line" {
  tab = open_with(small_diary())
  expect tab.is_disabled("Undo")
  enter(tab, "412 3w 1h")
  expect on_day(tab, "Fri Jan 29", ".room") == ["2h free"]

  tab.press("ctrl+z")
  expect on_day(tab, "Fri Jan 29", ".room") == ["3h free"]
  expect tab.has_text(css(".toast"), "Undone. State v. Hartley has no date, and 60 days left.")
  expect tab.value(line) == "412 3w 1h" and tab.is_focused(line)
  expect tab.stored(:unsent, "diary") == json.encode(small_diary())
}

test "Enter after an undo books just what was undone, even after a reload" {
  tab = open_with(small_diary())
  tab.type(line, "412 3w 30")
  for key in ["down", "=", "enter"] { tab.press(key) }
  booked = tab.stored(:unsent, "diary")
  tab.reload()
  tab.press("ctrl+z")
  expect tab.stored(:unsent, "diary") != booked
  tab.press("enter")
  expect tab.stored(:unsent, "diary") == booked
}

test "each press undoes one order, however long it's held" {
  tab = open_with(small_diary())
  enter(tab, "412 3w 30")
  enter(tab, "412 4w 30")
  for key in ["ctrl", "z"] { tab.key_down(key) }
  tab.key_repeat("z")
  for key in ["z", "ctrl"] { tab.key_up(key) }
  expect tab.value(line) == "412 4w 30"
  expect tab.has_text(css(".toast"), "State v. Hartley is back on Fri Jan 29, with 39 days left.")
  tab.press("ctrl+z")
  expect tab.value(line) == "412 3w 30"
}

test "while she types the next case, Ctrl+Z spares the booking, and the button keeps her line" {
  tab = open_with(small_diary())
  enter(tab, "412 3w 30")
  tab.type(line, "420 2w")
  tab.press("ctrl+z")
  expect tab.is_enabled("Undo")

  tab.type(line, "420 2w")
  tab.click("Undo")
  expect tab.value(line) == "420 2w" and tab.is_disabled("Undo")
}

test "a line that she types afresh is new typing, even if an undo once gave back the same words" {
  tab = open_with(small_diary())
  enter(tab, "412 3w 30")
  tab.press("ctrl+z")
  tab.press("escape")
  enter(tab, "420 2w 30")
  tab.type(line, "412 3w 30")
  tab.click("Undo")
  expect tab.value(line) == "412 3w 30"
}

test "Ctrl+Z takes back the case that Space called, and then the booking" {
  tab = open_tab("/")
  enter(tab, "412 3w 30")
  expect line_after(tab, "space") == "415 "
  expect line_after(tab, "ctrl+z") == "" and saved_diary(tab).cases[412].next is not none
  expect line_after(tab, "ctrl+z") == "412 3w 30"
  expect tab.has_text(css(".toast"), "Undone. State v. Hartley has no date, and 72 days left.")
}

test "Ctrl+Shift+Z brings in no piece of the line that was booked" {
  tab = open_tab("/")
  enter(tab, "412 3w 30")
  for key in ["space", "ctrl+z"] { tab.press(key) }
  for _ in 0..4 { expect line_after(tab, "ctrl+shift+z") is "" | "415 " }
}

test "nor of one that was cleared, however often she has pressed Ctrl+Z" {
  tab = open_tab("/")
  type_more(tab, "420 3w 30")
  for key in ["escape", "space", "ctrl+z", "ctrl+z", "ctrl+z", "ctrl+z"] { tab.press(key) }
  for _ in 0..4 { expect line_after(tab, "ctrl+shift+z") is "" | "412 " }
}

test "Ctrl+Z takes back the date that the up arrow wrote, then her words, and then the booking" {
  tab = open_tab("/")
  enter(tab, "412 3w 30")
  type_more(tab, "415 3w 30")
  expect line_after(tab, "up") == "415 mar11 30"
  for left in ["415 3w 30", "415 3w", "415", ""] { expect line_after(tab, "ctrl+z") == left }
  expect saved_diary(tab).cases[412].next is not none
  expect line_after(tab, "ctrl+z") == "412 3w 30" and saved_diary(tab).cases[412].next is none
}

test "Ctrl+Z takes back a picked name, and she can pick again" {
  tab = open_with(small_diary())
  type_more(tab, "har ")
  expect tab.value(line) == "420 "
  expect line_after(tab, "ctrl+z") == "har"
  tab.press("down")
  expect line_after(tab, "space") == "412 "
}

test "Ctrl+Z takes back a click on another case, and her ruling and her session come back too" {
  tab = open_with(small_diary())
  type_more(tab, "412 3w 30=")
  tab.press("down")
  tab.press("f2")
  tab.click("Voss, Nora")
  expect tab.value(line) == "433 " and tab.is_visible("Delay counts")
  expect line_after(tab, "ctrl+z") == "412 3w 30" and tab.is_visible("Delay excluded")
  expect shown(tab, ".date strong") == ["Monday, February 1 at 9:30"]
}

// Each way in which text can reach the line, or leave it.
type Writing = typing | backspace | space | up | click | name | stray_typing

fn write(tab: BrowserTab, way: Writing) {
  match way {
    :typing => type_more(tab, "7")
    :backspace | :space | :up => tab.press(way.name)
    :click => tab.click(css(".call li:nth-child(1) button"))
    :name => type_more(tab, "v ")
    :stray_typing => {
      click_astray(tab)
      type_more(tab, "7")
    }
  }
}

// Hartley's hearing has been vacated. The line is empty, or undo has put one back.
fn open_at_clear_line(is_returned: Bool) -> BrowserTab {
  var diary = small_diary()
  book(edit diary, 412, span(jan(11), 930, 1000))
  diary.note_absence(period(:pike, jan(11), jan(11)), Draft { line: "away pike jan11" })
  if is_returned {
    late = Hearing { span: span(jan(29), 930, 1000), override: "ill" }
    diary.book(415, late, Draft { line: "415 3w 30 ! ill" })
  }

  tab = open_with(diary)
  if is_returned { tab.press("ctrl+z") }
  tab
}

test "however the line was written, Ctrl+Z goes back to a clear line, and only then undoes" {
  tab = open_at_clear_line(each(false, true))
  (clear, entries) = (tab.value(line), saved_diary(tab).orders.size)
  var passed = List<Text>()
  for way in [each(Writing.all), each(Writing.all)] {
    passed.push(tab.value(line))
    write(tab, way)
  }

  // The two ways come to four changes at most.
  for _ in 0..4 {
    was = tab.value(line)
    if was == clear or was.is_blank() { break }
    now = line_after(tab, "ctrl+z")
    expect now != was and saved_diary(tab).orders.size == entries
    expect passed.any(earlier => now.strip_prefix(earlier) is some("" | "v"))
  }

  expect tab.value(line) == clear or tab.value(line).is_blank()
  expect line_after(tab, "ctrl+z") == "away pike jan11"
  expect saved_diary(tab).orders.size == entries - 1
}

test "however the line was written, no key for redo brings in pieces of an earlier one" {
  set_time_limit(120s)  // Each run needs Chromium, since only that has keys for redo.
  tab = open_at_clear_line(false)
  type_more(tab, "433 2w 45")
  tab.press("escape")
  write(tab, each(Writing.all))
  var passed: List<Text> = [tab.value(line)]
  for _ in 0..3 { passed.push(line_after(tab, "ctrl+z")) }
  for key in ["ctrl+shift+z", "ctrl+y", "ctrl+shift+z"] { expect passed.has(line_after(tab, key)) }
}

test "Ctrl+Z keeps a ruling that she has made since" {
  tab = open_with(small_diary())
  type_more(tab, "415 3w 30")
  for key in ["up", "="] { tab.press(key) }
  expect line_after(tab, "ctrl+z") == "415 3w 30" and tab.is_visible("Delay excluded")
}

test "Ctrl+Z doesn't pass a ruling to another case" {
  tab = open_at_clear_line(true)
  write(tab, :click)
  tab.press("=")
  expect line_after(tab, "ctrl+z") == "415 3w 30 ! ill" and tab.is_visible("Delay counts")
}

test "held down, Ctrl+Z goes back to a clear line and no further" {
  tab = open_with(small_diary())
  enter(tab, "412 3w 30")
  type_more(tab, "420 2w 45")
  for key in ["ctrl", "z"] { tab.key_down(key) }
  for _ in 0..5 { tab.key_repeat("z") }
  expect tab.value(line) == "" and saved_diary(tab).orders.size == 1
}

test "after Ctrl+Z she types on where she was, even in the middle of the line" {
  tab = open_with(small_diary())
  type_more(tab, "415 3w 30")
  for key in ["up", "tab", "ctrl+z"] { tab.press(key) }
  type_more(tab, " ! é")
  for _ in 0..8 { tab.press("left") }
  for key in ["backspace", "ctrl+z", "0"] { tab.press(key) }
  expect tab.value(line) == "415 30w 30 ! é"
}

test "Ctrl+Z in the register's search leaves the line alone" {
  tab = open_with(small_diary())
  type_more(tab, "412 3w")
  for key in ["f2", "v", "ctrl+z", "ctrl+z", "ctrl+z", "escape"] { tab.press(key) }
  expect tab.value(line) == "412 3w"
}
