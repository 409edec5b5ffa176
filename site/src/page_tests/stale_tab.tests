// What she does is meant for the diary that she was shown, which another tab may have changed.
import json
import test_tabs { BrowserTab, css, open_tab }
import ../cases { Hearing }
import ./clerk { enter, line, open_with, save_unheard, shown }
import ../diary { Diary, Draft }
import ../fixtures { book, feb, jan, small_diary, span }

with test_tabs

// Every case has a date, and Ferreira's comes first.
fn finished_call() -> Diary {
  var diary = small_diary()
  for (number, day) in [(415, 11), (412, 25), (420, 26), (433, 27)] {
    book(edit diary, number, span(jan(day), 930, 1000))
  }

  diary
}

test "the court doesn't rise to a later day than the one that she agreed to" {
  tab = open_with(finished_call())
  tab.press("f4")
  expect tab.has_text(css("dialog"), "The diary moves on to Monday, January 11")
  enter(open_tab("/"), "415 jan20 30")
  tab.click("Rise")
  expect shown(tab, ".masthead b") == ["Friday, January 8, 2027"]
}

test "undo doesn't take back a booking that this tab never showed" {
  tab = open_with(finished_call())
  var elsewhere = finished_call()
  book(edit elsewhere, 420, span(feb(1), 930, 1000))
  save_unheard(tab, elsewhere)
  tab.press("ctrl+z")
  expect shown(tab, ".sentence strong") == ["Monday, February 1, at 9:30 in the morning"]
}

test "a booking doesn't replace a trial that this tab never showed" {
  tab = open_with(small_diary())
  tab.type(line, "412 3w 30")
  var elsewhere = small_diary()
  elsewhere.book(412, Hearing { span: span(feb(1), 930, 1200), purpose: :trial }, Draft {})
  save_unheard(tab, elsewhere)
  tab.press("enter")
  expect shown(tab, ".moving") == ["Already set for Mon Feb 1 at 9:30. Booking moves it."]
}

fn act(tab: BrowserTab, deed: Str) {
  if deed == "Rise" { tab.press("f4") }
  tab.click(deed)
}

test "whatever another tab did unheard, her first try only shows her that, and her second works" {
  set_time_limit(120s)
  tab = open_with(finished_call())
  tab.type(line, "412 3w 30")
  tab.press("=")

  var elsewhere = finished_call()
  match each("moved her case", "undid and booked again", "rose") {
    "moved her case" => book(edit elsewhere, 412, span(feb(2), 930, 1000))
    "undid and booked again" => {
      expect elsewhere.undo() is not none
      book(edit elsewhere, 433, span(feb(2), 930, 1000))
    }
    else => {
      expect elsewhere.rise()
      book(edit elsewhere, 415, span(jan(13), 930, 1000))
    }
  }

  save_unheard(tab, elsewhere)
  deed = each("Book", "Undo", "Rise")
  act(tab, deed)
  expect tab.stored(:unsent, "diary") == json.encode(elsewhere)
  expect tab.screen().contains("The diary has just changed.")
  expect tab.value(line) == "412 3w 30" and tab.is_visible("Delay excluded")

  act(tab, deed)
  expect tab.stored(:unsent, "diary") != json.encode(elsewhere)
}

test "if another tab's change makes her date late, the slip shows the override that Enter will note" {
  tab = open_with(small_diary())
  tab.type(line, "415 jan20 3h ! lab late")
  expect shown(tab, ".slip .override").is_empty()
  var elsewhere = small_diary()
  book(edit elsewhere, 420, span(jan(20), 930, 1000))
  save_unheard(tab, elsewhere)
  tab.press("enter")
  expect shown(tab, ".slip :is(.refusal, .override)") == [
    "Not booked. The diary has just changed. Check this date, and press Enter again.",
    "Enter books it beyond the allowance, noting: lab late",
  ]
}
