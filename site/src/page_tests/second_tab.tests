// What she does is meant for the diary that she was shown, which another tab may have changed.
import json
import test_tabs { BrowserTab, css, open_tab, role }
import ../cases { Hearing }
import ../diary { Diary, Draft }
import ../fixtures { book, feb, jan, monday_call, small_diary, span }
import ./clerk { enter, line, on_day, open_with, save_unheard, saved_diary, shown }

with test_tabs

// Every case has a date, and Ferreira's comes first.
fn finished_call() -> Diary {
  var diary = small_diary()
  for (number, day) in [(415, 11), (412, 25), (420, 26), (433, 27)] {
    book(edit diary, number, span(jan(day), 930, 1000))
  }

  diary
}

test "the court doesn't rise to a later day than the one that she agreed to" {
  tab = open_with(finished_call())
  tab.press("f4")
  expect tab.has_text(css("dialog"), "The diary moves on to Monday, January 11")
  enter(open_tab("/"), "415 jan20 30")
  tab.click("Rise")
  expect shown(tab, ".masthead b") == ["Friday, January 8, 2027"]
}

test "undo doesn't take back a booking that this tab never showed" {
  tab = open_with(finished_call())
  var elsewhere = finished_call()
  book(edit elsewhere, 420, span(feb(1), 930, 1000))
  save_unheard(tab, elsewhere)
  tab.press("ctrl+z")
  expect shown(tab, ".sentence strong") == ["Monday, February 1, at 9:30 in the morning"]
}

test "a booking doesn't replace a trial that this tab never showed" {
  tab = open_with(small_diary())
  tab.type(line, "412 3w 30")
  var elsewhere = small_diary()
  elsewhere.book(412, Hearing { span: span(feb(1), 930, 1200), purpose: :trial }, Draft {})
  save_unheard(tab, elsewhere)
  tab.press("enter")
  expect shown(tab, ".moving") == ["Already set for Mon Feb 1 at 9:30. Booking moves it."]
}

fn act(tab: BrowserTab, deed: Str) {
  if deed == "Rise" { tab.press("f4") }
  tab.click(deed)
}

test "whatever another tab did unheard, her first try only shows her that, and her second works" {
  tab = open_with(finished_call())
  tab.type(line, "412 3w 30")
  tab.press("=")

  var elsewhere = finished_call()
  match each("moved her case", "undid and booked again", "rose") {
    "moved her case" => book(edit elsewhere, 412, span(feb(2), 930, 1000))
    "undid and booked again" => {
      expect elsewhere.undo() is not none
      book(edit elsewhere, 433, span(feb(2), 930, 1000))
    }
    else => {
      expect elsewhere.rise()
      book(edit elsewhere, 415, span(jan(13), 930, 1000))
    }
  }

  save_unheard(tab, elsewhere)
  deed = each("Book", "Undo", "Rise")
  act(tab, deed)
  expect tab.stored(:unsent, "diary") == json.encode(elsewhere)
  expect tab.screen().contains("The diary has just changed.")
  expect tab.value(line) == "412 3w 30" and tab.is_visible("Delay excluded")

  act(tab, deed)
  expect tab.stored(:unsent, "diary") != json.encode(elsewhere)
}

test "if another tab's change makes her date late, the slip shows the override that Enter will note" {
  tab = open_with(small_diary())
  tab.type(line, "415 jan20 3h ! lab late")
  expect shown(tab, ".slip .override").is_empty()
  var elsewhere = small_diary()
  book(edit elsewhere, 420, span(jan(20), 930, 1000))
  save_unheard(tab, elsewhere)
  tab.press("enter")
  expect shown(tab, ".slip :is(.refusal, .override)") == [
    "Not booked. The diary has just changed. Check this date, and press Enter again.",
    "Enter books it beyond the allowance, noting: lab late",
  ]
}

test "two tabs that are offered the same time don't both get it" {
  first = open_with(small_diary())
  second = open_tab("/")
  first.type(line, "412 3w 30")
  second.type(line, "420 3w 30")
  first.press("enter")
  expect shown(second, ".date strong") == ["Friday, January 29 at 10:00"]
  second.press("enter")
  expect on_day(first, "Fri Jan 29", "li") == ["9:30 Hartley 412 30m", "10:00 Harlow 420 30m"]
}

test "a time that another tab took unheard is refused, and a new one is offered" {
  tab = open_with(small_diary())
  tab.type(line, "412 3w 30")
  var elsewhere = small_diary()
  book(edit elsewhere, 420, span(jan(29), 930, 1000))
  save_unheard(tab, elsewhere)
  tab.press("enter")
  expect tab.has_text(role(:alert), "The diary has just changed.")
  expect tab.value(line) == "412 3w 30"
  expect shown(tab, ".date strong") == ["Friday, January 29 at 10:00"]
}

test "losing a time to another tab keeps her ruling, and turns the diary back to the new offer" {
  tab = open_with(small_diary())
  tab.type(line, "412 3w 30")
  for key in ["=", "down", "pagedown"] { tab.press(key) }
  var elsewhere = small_diary()
  book(edit elsewhere, 420, span(feb(1), 930, 1000))
  save_unheard(tab, elsewhere)
  tab.press("enter")
  expect tab.stored(:unsent, "diary") == json.encode(elsewhere)
  expect tab.is_visible("Delay excluded")
  expect on_day(tab, "Mon Feb 1", "li.pencilled") == ["10:00 Hartley 412 30m"]
}

test "an absence doesn't vacate a hearing that this tab never showed" {
  tab = open_with(small_diary())
  tab.type(line, "away pike jan29")
  expect shown(tab, ".outcome") == ["This would vacate no hearings."]
  var elsewhere = small_diary()
  book(edit elsewhere, 412, span(jan(29), 930, 1000))
  save_unheard(tab, elsewhere)
  tab.press("enter")
  expect saved_diary(tab) == elsewhere and tab.value(line) == "away pike jan29"
  expect shown(tab, ".outcome, .refusal") == [
    "This would vacate 1 hearing: 412 Hartley on Friday, January 29.",
    "Not noted. The diary has just changed. Check this, and press Enter again.",
  ]
  tab.press("enter")
  expect saved_diary(tab).cases[412].next is none
}

test "a lawyer whom this tab never showed isn't replaced" {
  tab = open_with(small_diary())
  tab.type(line, "counsel 412 quill")
  var elsewhere = small_diary()
  expect elsewhere.change_counsel(412, :mehta, Draft {})
  save_unheard(tab, elsewhere)
  tab.press("enter")
  expect saved_diary(tab) == elsewhere and tab.value(line) == "counsel 412 quill"
  expect shown(tab, ".date strong, .refusal") == [
    "Ms. Quill would replace Mr. Mehta",
    "Not noted. The diary has just changed. Check this, and press Enter again.",
  ]
  tab.press("enter")
  expect saved_diary(tab).cases[412].defender == :quill
}

test "two tabs that both rise only end one day" {
  first = open_with(monday_call())
  enter(first, "415 2d 2h trial")
  enter(first, "412 3w 30")
  second = open_tab("/")
  for tab in [first, second] { tab.press("f4") }
  for tab in [first, second] { tab.click("Rise") }
  expect shown(first, ".masthead b") == ["Wednesday, January 13, 2027"]
}
