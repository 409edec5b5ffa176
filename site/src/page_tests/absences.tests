// The clerk notes that a lawyer is away, or free. A new diary opens on Monday, March 1, 2027.
import test_tabs { css, open_tab }
import ../fixtures { day, small_diary }
import ../sample
import ./clerk {
  Way, enter, line, offered, on_day, open_with, saved_diary, shown, submit, type_more,
}

with test_tabs

test "the slip lists what an absence would vacate, and Enter vacates just that" {
  tab = open_tab("/")
  hearings = "3 hearings: 131 Vance on Monday, March 8; 228 Farrow on Tuesday, March 9; and 238 Bowen on Thursday, March 11."
  type_more(tab, "away pike mar8 mar12")
  expect shown(tab, ".proposal p") == [
    "Mr. Pike away",
    "Monday, March 8, through Friday, March 12",
    "This would vacate {hearings}",
    "Enter notes it.",
  ]
  expect on_day(tab, "Mon Mar 8", ".afternoon li") == ["2:00 Vance 131 trial 2h30"]
  expect tab.stored(:unsent, "diary") is none

  tab.press("enter")
  expect tab.value(line) == "" and tab.is_focused(line)
  tab.reload()
  expect shown(tab, ".sentence")
    == ["Mr. Pike is away from Monday, March 8, through Friday, March 12. That vacates {hearings}"]
  expect on_day(tab, "Mon Mar 8", ".afternoon .room") == ["2h30 free"]
  expect offered(tab, "420 mar8 2h30") == "Monday, March 8 at 2:00"
}

test "the sentence names five hearings and counts the rest, and the undo counts them all" {
  five = "234 Maddox on Thursday, March 4; 378 Rowe on Tuesday, March 16; 318 Dalton on Wednesday, March 17; 126 Patel on Tuesday, March 23;"
  moreau = "289 Moreau on Wednesday, March 24"
  tab = open_tab("/")
  enter(tab, "away quill mar2 mar26")
  expect shown(tab, ".outcome") == ["That vacates 5 hearings: {five} and {moreau}."]
  tab.press("ctrl+z")
  expect tab.is_visible("Undone. Ms. Quill’s absence is taken back, and 5 hearings stand again.")

  enter(tab, "away quill mar2 mar29")
  expect shown(tab, ".outcome") == ["That vacates 6 hearings: {five} {moreau}; and 1 more."]
  enter(tab, "away pike mar24 pm")
  tab.press("ctrl+z")
  expect tab.is_visible("Undone. Mr. Pike’s absence is taken back.")
}

test "half a day's absence leaves the other half alone" {
  (half, outcome, time) = each(
    ("am", "morning. That vacates 1 hearing: 319 Novak on Wednesday, March 24.", "3:15"),
    ("pm", "afternoon. That vacates no hearings.", "11:00"),
  )
  tab = open_tab("/")
  enter(tab, "away p mar24 {half}")
  expect shown(tab, ".sentence") == ["Mr. Pike is away on Wednesday, March 24, in the {outcome}"]
  expect offered(tab, "412 3w 30") == "Wednesday, March 24 at {time}"
}

test "a freeing opens just its own times, until it's undone" {
  tab = open_tab("/")
  tab.type(line, "free adeyemi mar23")
  expect shown(tab, ".proposal p") == ["Ms. Adeyemi free", "Tuesday, March 23", "Enter notes it."]
  tab.press("enter")
  expect shown(tab, ".sentence")
    == ["Ms. Adeyemi is free on Tuesday, March 23. No hearing is moved."]
  expect offered(tab, "412 3w 30") == "Tuesday, March 23 at 2:00"
  expect offered(tab, "438 mar23 30") == "Tuesday, March 23 at 3:00"
  enter(tab, "free lindqvist mar23 am")
  expect offered(tab, "438 mar23 30") == "Tuesday, March 23 at 3:00"
  enter(tab, "free lindqvist mar23 pm")
  expect offered(tab, "438 mar23 30") == "Tuesday, March 23 at 2:00"

  tab.reload()
  tab.press("ctrl+z")
  expect tab.value(line) == "free lindqvist mar23 pm"
  expect tab.has_text(css(".toast"), "Undone. Ms. Lindqvist’s engagements are as they were.")
  expect offered(tab, "438 mar23 30") == "Tuesday, March 23 at 3:00"
}

test "a refused notice gives its cause, keeps the line and changes nothing" {
  tab = open_tab("/")
  for (typed, cause) in [
    ("away smith mar8", "There is no lawyer “smith”."),
    ("away pike", "Which day? Add one: 10d, 3w, 2m or feb12."),
    (
      "away pike mar12 mar8",
      "The last day, Monday, March 8, 2027, is before the first, Friday, March 12, 2027.",
    ),
    ("away pike 1d 367d", "The diary only runs a year ahead."),
    ("away pike mar8 trial", "“trial” isn’t a day. Try 10d, 3w, 2m or feb12."),
    ("free pike mar23", "Mr. Pike has no engagement at any of those times."),
  ] {
    enter(tab, typed)
    expect shown(tab, ".refusal") == ["Not noted. {cause}"]
    expect tab.value(line) == typed and tab.stored(:unsent, "diary") is none
  }
}

test "however she enters a notice, it takes no ruling and passes none on" {
  tab = open_with(small_diary())
  type_more(tab, "=away pike 1w 2w am=")
  tab.press("f8")
  expect tab.is_disabled("Delay counts")
  submit(tab, each(Way.all), "Note")
  expect shown(tab, ".sentence strong")
    == ["Friday, January 15, through Friday, January 22, in the mornings"]
  expect tab.is_enabled("Delay counts")

  tab.click("Undo")
  expect tab.value(line) == "away pike 1w 2w am" and saved_diary(tab) == small_diary()
}

test "an absence that starts today runs from tomorrow" {
  tab = open_tab("/")
  began = sample.diary_for(day("2027-03-01"))
  (days, hearing) =
    ("Tuesday, March 2, through Friday, March 5", "105 Sutton on Wednesday, March 3")
  tab.type(line, "away pike mar1 mar5")
  expect shown(tab, ".proposal p")
    == ["Mr. Pike away", days, "This would vacate 1 hearing: {hearing}.", "Enter notes it."]
  tab.press("enter")
  expect shown(tab, ".sentence")
    == ["Mr. Pike is away from {days}. That vacates 1 hearing: {hearing}."]
  expect on_day(tab, "Mon Mar 1", "li")[0] == "9:30 Hartley 412 15m"
  expect saved_diary(tab).cases[412] == began.cases[412]

  tab.press("ctrl+z")
  expect tab.value(line) == "away pike mar1 mar5" and saved_diary(tab) == began
}

test "so does a freeing" {
  tab = open_tab("/")
  enter(tab, "away pike mar2 mar4")
  enter(tab, "free pike mar2 mar5")
  (sentence, freed) = (shown(tab, ".sentence"), saved_diary(tab))
  tab.press("ctrl+z")
  enter(tab, "free pike mar1 mar5")
  expect shown(tab, ".sentence") == sentence and saved_diary(tab).engagements == freed.engagements
  expect saved_diary(tab).orders.last()?.change == freed.orders.last()?.change
}

test "a period that ends today, or before it starts, is refused with its true cause" {
  tab = open_tab("/")
  on_record = "Today is already on the record, so the last day has to be later."
  for (typed, cause) in [
    ("away pike mar1", on_record),
    ("away pike mar1 pm", on_record),
    ("free pike mar1 mar1", on_record),
    (
      "away pike feb26 mar5",
      "The last day, Friday, March 5, 2027, is before the first, Saturday, February 26, 2028.",
    ),
    (
      "away pike mar5 mar1",
      "The last day, Monday, March 1, 2027, is before the first, Friday, March 5, 2027. {on_record}",
    ),
  ] {
    enter(tab, typed)
    expect shown(tab, ".refusal") == ["Not noted. {cause}"]
    expect tab.value(line) == typed and tab.stored(:unsent, "diary") is none
  }
}

test "on a booking line, the diary's own date still means next year's" {
  expect offered(open_tab("/"), "412 mar1 30") == "Wednesday, March 1, 2028 at 9:30"
}
