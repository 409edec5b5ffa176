// A vacated case joins the call, and is given a new date. A new diary opens on March 1, 2027.
import test_tabs { BrowserTab, css, open_tab }
import ../fixtures { small_diary }
import ./clerk {
  enter, finish_call, line, offered, on_day, open_with, rise, saved_diary, shown, type_more,
}

with test_tabs

fn can_rise(tab: BrowserTab) -> Bool {
  tab.press("f4")
  is_asked = tab.is_visible("Rise")
  if is_asked { tab.click("Cancel") }
  is_asked
}

test "vacated cases follow the call, are reset with Space and Enter, and can all be undone" {
  tab = open_tab("/")
  finish_call(tab)
  before_absence = saved_diary(tab)
  enter(tab, "away pike mar8 mar12")
  expect shown(tab, ".call li")[6..] == [
    "131 Vance 16 days left Vacated, Mon Mar 8",
    "228 Farrow 73 days left Vacated, Tue Mar 9",
    "238 Bowen 24 days left Vacated, Thu Mar 11",
  ]
  expect not can_rise(tab)
  expect offered(tab, "420 mar8 2h30") == "Monday, March 8 at 2:00"
  tab.type(line, "228 3w 30")
  expect shown(tab, ".date") == ["Tuesday, March 23 at 2:00 Plea, half an hour"]

  for key in ["escape", "space", "enter"] { tab.press(key) }
  expect tab.value(line) == "131 mar8 2h30 trial"
  expect shown(tab, ".date strong") == ["Friday, March 19 at 9:30"]
  expect tab.has_text(css(".refusal"), "That is 2 days beyond the allowance.")
  type_more(tab, " ! counsel ill")
  for key in ["enter", "space", "enter"] { tab.press(key) }
  expect tab.has_text(css(".sentence"), "is set for a plea hearing") and not can_rise(tab)
  for key in ["space", "enter"] { tab.press(key) }
  expect shown(tab, ".call li")[6..] == [
    "131 Vance 2 days over ✓ Fri Mar 19, 9:30 Override: counsel ill",
    "228 Farrow 57 days left ✓ Wed Mar 17, 10:45",
    "238 Bowen 10 days left ✓ Mon Mar 15, 11:00",
  ]
  expect can_rise(tab)

  tab.reload()
  for _ in 0..4 { tab.press("ctrl+z") }
  expect saved_diary(tab) == before_absence and tab.count(css(".call li")) == 6
  expect tab.value(line) == "away pike mar8 mar12"
}

test "a case that's on the call keeps its place, and loses its override until that's undone" {
  tab = open_tab("/")
  enter(tab, "415 3w 30 ! lab late")
  enter(tab, "away quill mar23 pm")
  expect on_day(tab, "Tue Mar 23", "li") == ["9:30 Patel 126 trial 3h"]
  expect shown(tab, ".call code") == ["412", "415", "420", "433", "438", "441"]
  expect shown(tab, ".call li")[1] == "415 Ferreira 11 days left Vacated, Tue Mar 23"
  enter(tab, "415 mar23 30")
  expect shown(tab, ".date strong") == ["Wednesday, March 24 at 11:00"]
  expect tab.has_text(css(".refusal"), "That is 12 days beyond the allowance.")

  for key in ["escape", "ctrl+z"] { tab.press(key) }
  expect shown(tab, ".call li")[1]
    == "415 Ferreira 11 days over ✓ Tue Mar 23, 2:00 Override: lab late"
  expect tab.has_text(
    css(".toast"),
    "Ms. Quill’s absence is taken back, and 1 hearing stands again.",
  )
}

test "a trial that was put off today and then vacated doesn't go back on trial" {
  tab = open_tab("/")
  finish_call(tab)
  rise(tab)
  for typed in ["144 4w 2h", "369 6m 15=", "away mehta mar31"] { enter(tab, typed) }
  tab.reload()
  expect shown(tab, ".outcome") == ["That vacates 1 hearing: 144 Rhodes on Wednesday, March 31."]
  expect shown(tab, ".call li:not(.settled) :is(code, small, .lost)")
    == ["144", "93 days left", "Vacated, Wed Mar 31"]
  expect not can_rise(tab)
  enter(tab, "144 mar31 2h")
  expect tab.has_text(css(".sentence"), "is set for trial on Tuesday, April 6, at 10:30")
  expect tab.has_text(css(".ruling"), "leaving 58 days.") and can_rise(tab)
}

// Hartley's excluded motion is vacated first, and then Harlow's earlier hearing.
fn open_with_two_vacated() -> BrowserTab {
  tab = open_with(small_diary())
  for typed in ["412 jan29 45 motion=", "420 jan26 30", "away pike jan29", "away mehta jan26"] {
    enter(tab, typed)
  }

  tab
}

test "the call has the earliest lost date first, and a case that's vacated again keeps its place" {
  tab = open_with_two_vacated()
  expect shown(tab, ".call code") == ["420", "412"]
  for typed in ["420 feb2 1h bail", "away castillo feb2"] { enter(tab, typed) }
  expect shown(tab, ".call .lost") == ["Vacated, Tue Feb 2", "Vacated, Fri Jan 29"]
  tab.press("space")
  expect tab.value(line) == "420 feb2 1h bail"
}

test "a click fills in a vacated case's line, counted, and its name leaves her to type on" {
  tab = open_with_two_vacated()
  tab.type(line, "hart 2w 30=")
  tab.press("down")
  expect tab.value(line) == "412 2w 30"
  tab.click(css(".call li:nth-child(2) button"))
  expect tab.value(line) == "412 jan29 45m motion" and tab.is_focused(line)
  tab.press("enter")
  expect shown(tab, ".call .settled") == ["412 Hartley 36 days left ✓ Mon Feb 1, 9:30"]
}

test "the register marks a vacated case until it's booked" {
  tab = open_with_two_vacated()
  for key in ["space", "enter", "f2"] { tab.press(key) }
  expect shown(tab, "tbody .wrap")
    == ["Needs a date", "Status, Wed Jan 27", "Vacated, Fri Jan 29", "Needs a date"]
}

test "a vacated case takes none of today's time, and leaves the call when the court rises" {
  tab = open_with_two_vacated()
  for _ in 0..3 { tab.press("pageup") }
  expect on_day(tab, "Fri Jan 8", ":is(.room, li)") == ["3h free"]
  for typed in ["415 3d 30", "433 2w 30", " ", " "] { enter(tab, typed) }
  expect shown(tab, ".call .settled code") == ["420", "412"]
  rise(tab)
  expect shown(tab, ".call code") == ["415"]
  expect offered(tab, "412 jan29 30") == "Monday, February 1 at 9:30"
}
