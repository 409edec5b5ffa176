import json
import test_tabs { css, open_tab, role }
import ../fixtures { overdue_diary, small_diary }
import ./clerk { Way, enter, line, on_day, open_with, shown, submit, type_more }

with test_tabs

test "a line offers a date, and Enter books it, sets out the sentence and readies the line" {
  tab = open_with(small_diary())
  expect tab.is_focused(line)
  tab.type(line, "412 3w 30")
  expect shown(tab, ".case") == ["State v. Hartley Theft Ms. Adeyemi Mr. Pike"]
  expect shown(tab, ".date") == ["Friday, January 29 at 9:30 Status, half an hour"]

  tab.press("enter")
  expect shown(tab, ".sentence") == [
    "Case 412, the State against Nora Hartley, is set for a status conference on Friday, January 29, at 9:30 in the morning, for half an hour.",
  ]
  expect shown(tab, ".ruling")
    == ["The delay of 21 days counts against the allowance, leaving 39 days."]
  expect on_day(tab, "Fri Jan 29", "li") == ["9:30 Hartley 412 30m"]
  expect tab.value(line) == "" and tab.is_focused(line)
}

test "a second Enter does nothing, and a reload keeps the booking and its sentence" {
  tab = open_with(small_diary())
  enter(tab, "412 3w 30")
  tab.press("enter")
  expect shown(tab, ".refusal").is_empty()
  tab.reload()
  expect shown(tab, ".sentence strong") == ["Friday, January 29, at 9:30 in the morning"]
  expect on_day(tab, "Fri Jan 29", "li") == ["9:30 Hartley 412 30m"]
}

test "a refused entry keeps the typing, and the refusal goes when it's corrected" {
  tab = open_with(small_diary())
  typed = each("999 3w 30", "412 3x 30", "412 3w", "412 3w 4h", "412 3w 30 soon", "415 3w 30 !")
  enter(tab, typed)
  tab.press("enter")
  expect tab.value(line) == typed and tab.is_focused(line)
  expect tab.has_text(role(:alert), "Not booked.")
  expect tab.stored(:unsent, "diary") == json.encode(small_diary())
  tab.type(line, "412 3w 30")
  expect shown(tab, ".refusal").is_empty()
}

test "a number that's far too long is refused, in the words for its kind of line" {
  (typed, refusal) = each(
    ("99999 3w 30", "Not booked. Start with a case number, or type a name and pick its case."),
    ("counsel 99999 quill", "Not noted. A case number has three digits."),
  )
  tab = open_tab("/")
  enter(tab, typed)
  expect shown(tab, ".refusal") == [refusal]
}

test "a weekday can be written in full, and half of one leaves the offer but is refused" {
  tab = open_tab("/")
  tab.type(line, "412 3w 30 thursday")
  expect shown(tab, ".date strong, .balance strong")
    == ["Thursday, March 25 at 10:15", "48 days left"]
  enter(tab, "412 3w 30 thurs")
  expect shown(tab, ".date strong") == ["Wednesday, March 24 at 11:00"]
  expect tab.has_text(css(".refusal"), "Not booked. “thurs” isn’t in the shorthand.")
}

test "however she tries to book, a refusal keeps her ruling and her session, and she types on" {
  tab = open_with(overdue_diary())
  tab.type(line, "441 3w 30")
  for key in ["=", "down"] { tab.press(key) }
  submit(tab, each(Way.all), "Book")
  expect tab.has_text(role(:alert), "Not booked.")

  type_more(tab, " ! agreed")
  expect tab.value(line) == "441 3w 30 ! agreed" and tab.is_visible("Delay excluded")
  expect shown(tab, ".date strong") == ["Monday, February 1 at 9:30"]
}

test "a late date needs a reason, which stays beside it" {
  tab = open_with(small_diary())
  enter(tab, "415 3w 30")
  expect shown(tab, ".refusal") == [
    "Not booked. That is 9 days beyond the allowance. To override, add ! and the judge’s reason.",
  ]
  enter(tab, "415 3w 30 ! witness abroad")
  tab.reload()
  expect on_day(tab, "Fri Jan 29", "li") == ["9:30 Ferreira 415 30m Override: witness abroad"]
}

test "a case that has a date says so, and is moved" {
  tab = open_with(small_diary())
  enter(tab, "412 3w 30")
  tab.type(line, "412 jan26 45")
  expect shown(tab, ".moving") == ["Already set for Fri Jan 29 at 9:30. Booking moves it."]
  tab.press("enter")
  expect shown(tab, ".session li") == ["9:30 Hartley 412 45m"]
}
