// Enter books exactly the hearing that the slip shows, or nothing. No claim says what a view draws
// or which key runs what, so these tests read the slip, and compare it with the diary that's saved.
import test_tabs { BrowserTab, css, open_tab }
import ../cases { Case }
import ../fixtures { book, jan, overdue_diary, span }
import ../wording
import ./clerk { Way, line, on_day, open_with, save_unheard, saved_diary, shown, submit, type_more }

with test_tabs

fn read_slip(tab: BrowserTab) -> List<Text> {
  shown(tab, ".case b, .date strong, .date span, .slip .override")
    + ["Delay counts", "Delay excluded"]
      .filter(ruling => tab.is_visible(ruling))
      .map(ruling => "{ruling}")
}

// What the slip should have said of the case's next hearing.
fn slip_for(case: Case, today: Int) -> List<Text> {
  hearing = case.next else return []
  var parts: List<Text> = [
    case.title(),
    "{wording.long_date(hearing.span.day, today)} at {wording.clock(hearing.span.start)}",
    "{hearing.purpose.label}, {wording.spoken_length(hearing.span.minutes())}",
  ]
  if hearing.override is some(reason) {
    // A browser draws a run of spaces as one.
    parts.push("Enter books it beyond the allowance, noting: {reason.words().list().join(" ")}")
  }

  parts.push(if hearing.is_counted { "Delay counts" } else { "Delay excluded" })
  parts
}

fn book_and_compare(tab: BrowserTab, way: Way) {
  (slip, earlier) = (read_slip(tab), saved_diary(tab))
  submit(tab, way, "Book")

  diary = saved_diary(tab)
  if diary == earlier {
    expect tab.is_visible(css(".refusal")) or slip.size == 1
    return
  }

  expect diary.orders.size == earlier.orders.size + 1
  :booking(booked, _) = diary.orders[earlier.orders.size].change else panic("not a booking")
  expect slip == slip_for(diary.cases[booked], diary.today)
  expect diary.cases.all((number, case) => number == booked or case == earlier.cases[number])
}

test "after two steps down, Enter books the third workable session" {
  tab = open_tab("/")
  tab.type(line, "412 3w 30")
  for key in ["down", "down"] { tab.press(key) }
  expect shown(tab, ".date strong, .balance strong")
    == ["Thursday, March 25 at 10:15", "48 days left"]
  tab.press("enter")
  expect on_day(tab, "Thu Mar 25", ".fresh") == ["10:15 Hartley 412 30m"]
  expect shown(tab, ".call .settled") == ["412 Hartley 48 days left ✓ Thu Mar 25, 10:15"]
}

test "a reason with two spaces in a row is saved as she typed it" {
  tab = open_with(overdue_diary())
  tab.type(line, "441 1w 15 plea ! a =  ! ill")
  book_and_compare(tab, :enter)
  expect saved_diary(tab).cases[441].next?.override == "a =  ! ill"
}

table Typed  | line: Str {
  plain      | "412 3w 30"
  particular | "420 10d 1h30 motion pm tue"
  last_day   | "415 12d 45 bail ! lab late"
  late       | "415 3w 2h trial"
  overdue    | "441 1w 15 plea ! a = b"
}

table Key   | key: Str {
  up        | "up"
  equals    | "="
  f8        | "f8"
  backspace | "backspace"
  page_down | "pagedown"
}

type Few = Int where 1 <= it <= 6

type Step =
  | retype(Typed)
  | step_down(Few)
  | press(Key)
  | give_reason
  | book(Way)
  | undo
  | enter_when_stale

type Steps = List<Step> where it.size <= 8

test "each way of booking gives each kind of line what the slip shows, after many steps down" {
  set_time_limit(120s)  // Each run steps through thirty sessions, and searches at each.
  (way, is_excluded) = (each(Way.all), each(false, true))
  tab = open_with(overdue_diary())
  for index, typed in Typed.all {
    tab.type(line, typed.line)
    if is_excluded { tab.press("f8") }
    for _ in 0..index * 3 { tab.press("down") }
    book_and_compare(tab, way)
  }

  expect saved_diary(tab).orders.size == if is_excluded { 5 } else { 4 }
}

test "whatever keys came before, Enter books what the slip shows, or nothing" (
  first: Typed,
  steps: Steps,
  last: Way,
) {
  set_time_limit(120s)  // A run may press some fifty keys, and search the diary at each.
  tab = open_with(overdue_diary())
  tab.type(line, first.line)
  for step in steps {
    match step {
      :retype(typed) => tab.type(line, typed.line)
      :step_down(times) => for _ in 0..times { tab.press("down") }
      :press(pressed) => tab.press(pressed.key)
      :give_reason => type_more(tab, " ! ill")
      :book(way) => book_and_compare(tab, way)
      :undo => if tab.is_enabled("Undo") { tab.click("Undo") }
      :enter_when_stale => {
        var elsewhere = saved_diary(tab)
        book(edit elsewhere, 433, span(jan(11), 1625, 1630))
        save_unheard(tab, elsewhere)
        book_and_compare(tab, :enter)
      }
    }
  }

  book_and_compare(tab, last)
}
