// The clerk notes that a lawyer is taking a case over. A new diary opens on Monday, March 1, 2027.
import json
import test_tabs { css, open_tab }
import ../fixtures { book, day, engage, jan, small_diary, span }
import ../sample
import ./clerk {
  enter, finish_call, line, look_up, offered, on_day, open_with, rise, saved_diary, shown,
  type_more,
}

with test_tabs

test "the slip and the sentence give the case and both names, and searches go by the new lawyer" {
  tab = open_tab("/")
  type_more(tab, "counsel 412 castillo")
  expect shown(tab, ".proposal p") == [
    "State v. Hartley Receiving stolen goods Ms. Adeyemi Mr. Pike",
    "Ms. Castillo would replace Ms. Adeyemi for the prosecution",
    "Enter notes it.",
  ]
  expect tab.is_visible("Note") and tab.stored(:unsent, "diary") is none

  tab.press("enter")
  expect tab.value(line) == "" and tab.is_focused(line)
  expect shown(tab, ".sentence") == [
    "In case 412, the State against Nora Hartley, Ms. Castillo replaces Ms. Adeyemi for the prosecution.",
  ]
  tab.type(line, "412 3w 30")
  expect shown(tab, ".case span, .date strong, .balance strong")
    == ["Ms. Castillo", "Mr. Pike", "Tuesday, March 23 at 2:00", "50 days left"]

  for key in ["escape", "ctrl+z"] { tab.press(key) }
  expect tab.value(line) == "counsel 412 castillo"
  expect tab.has_text(css(".toast"), "Undone. Ms. Adeyemi has State v. Hartley again.")
  expect offered(tab, "412 3w 30") == "Wednesday, March 24 at 11:00"
}

test "the register has the new lawyer, and the case keeps its place and still needs a date" {
  tab = open_tab("/")
  enter(tab, "counsel 412 n")
  expect tab.has_text(css(".sentence"), "Ms. Nakamura replaces Mr. Pike for the defense.")
  expect look_up(tab, "hartley", "td")[3..]
    == ["Ms. Adeyemi, Ms. Nakamura", "Needs a date", "72 days left"]
  expect shown(tab, ".call li:not(.settled)")[0]
    == "412 Hartley 72 days left Receiving stolen goods"
  expect offered(tab, "412 3w 30") == "Wednesday, March 24 at 3:15"
}

test "the case keeps its date and its override, and absences go by the new lawyer" {
  tab = open_tab("/")
  for typed in ["415 3w 30 ! lab late", "counsel 415 mehta"] { enter(tab, typed) }
  expect shown(tab, ".call .settled")
    == ["415 Ferreira 11 days over ✓ Tue Mar 23, 2:00 Override: lab late"]
  enter(tab, "away quill mar23 pm")
  expect shown(tab, ".outcome") == ["That vacates no hearings."]
  enter(tab, "away mehta mar23 pm")
  expect shown(tab, ".outcome") == ["That vacates 1 hearing: 415 Ferreira on Tuesday, March 23."]
}

test "a vacated case can go back to its day with a new lawyer, and all of it can be undone" {
  tab = open_tab("/")
  for typed in ["away pike mar8 mar12", "counsel 131 quill"] { enter(tab, typed) }
  expect shown(tab, ".call li")[6] == "131 Vance 16 days left Vacated, Mon Mar 8"
  enter(tab, "131 mar8 2h30")
  expect tab.has_text(css(".sentence"), "is set for trial on Monday, March 8, at 2:00")
  expect tab.has_text(css(".ruling"), "leaving 9 days.")

  tab.reload()
  for _ in 0..3 { tab.press("ctrl+z") }
  expect tab.stored(:unsent, "diary") == json.encode(sample.diary_for(day("2027-03-01")))
  expect saved_diary(tab).cases[131].defender == :pike
}

test "a refused change gives its cause, keeps the line and changes nothing" {
  tab = open_tab("/")
  for (typed, cause) in [
    ("counsel 999 quill", "There is no case 999."),
    ("counsel 412", "Which lawyer? Add a surname, or its first letters."),
    ("counsel quill", "“quill” isn’t a case number, which comes first."),
    ("counsel 412 smith", "There is no lawyer “smith”."),
    ("counsel 412 pike", "Mr. Pike already has this case."),
    ("counsel 412 quill mar8", "“mar8” can’t follow the lawyer, who ends the line."),
  ] {
    enter(tab, typed)
    expect shown(tab, ".refusal") == ["Not noted. {cause}"]
    expect tab.value(line) == typed and tab.stored(:unsent, "diary") is none
  }
}

test "a case may change counsel while it's on trial, but not once it has reached trial" {
  tab = open_tab("/")
  finish_call(tab)
  rise(tab)
  enter(tab, "counsel 144 quill")
  expect tab.has_text(css(".sentence"), "Wade Rhodes, Ms. Quill replaces Mr. Mehta")
  expect shown(tab, "#call-144 small") == ["on trial"]
  enter(tab, "369 6m 15=")
  rise(tab)
  risen = saved_diary(tab)
  enter(tab, "counsel 144 mehta")
  expect shown(tab, ".refusal")
    == ["Not noted. State v. Rhodes has reached trial, and can’t change counsel."]
  expect tab.value(line) == "counsel 144 mehta" and saved_diary(tab) == risen
}

test "a lawyer who would be in two places is refused, until the hearing is moved or the time freed" {
  var diary = small_diary()
  book(edit diary, 412, span(jan(26), 1000, 1030))
  expect engage(edit diary, :quill, span(jan(26), 900, 1100), duty: :traffic_court)
  tab = open_with(diary)
  enter(tab, "counsel 412 quill")
  expect shown(tab, ".refusal") == [
    "Not noted. Ms. Quill is in Traffic Court 9:00–11:00 on Tue Jan 26, during this case’s hearing. Move the hearing, or free that time, first.",
  ]
  expect tab.value(line) == "counsel 412 quill" and saved_diary(tab) == diary

  for typed in [each("412 jan26 30 pm", "free quill jan26 am"), "counsel 412 quill"] {
    enter(tab, typed)
  }

  expect saved_diary(tab).cases[412].defender == :quill
}

test "a lawyer who is away is refused too, and the hearing stands once she's free" {
  tab = open_tab("/")
  for typed in ["412 3w 30", "away quill mar24 am", "counsel 412 quill"] { enter(tab, typed) }
  expect shown(tab, ".refusal") == [
    "Not noted. Ms. Quill is away 9:00–1:00 on Wed Mar 24, during this case’s hearing. Move the hearing, or free that time, first.",
  ]
  for typed in ["free quill mar24 am", "counsel 412 quill"] { enter(tab, typed) }
  expect tab.has_text(css(".sentence"), "Ms. Quill replaces Mr. Pike")
  expect shown(tab, "#call-412 .set") == ["✓ Wed Mar 24, 11:00"]
}

test "a change of counsel takes no ruling, and leaves the case's own alone" {
  tab = open_with(small_diary())
  enter(tab, "412 3w 30=")
  type_more(tab, "=counsel 412 quill=")
  tab.press("f8")
  expect tab.value(line) == "counsel 412 quill" and tab.is_disabled("Delay counts")
  tab.press("enter")
  expect saved_diary(tab).cases[412].defender == :quill and tab.is_enabled("Delay counts")
  expect saved_diary(tab).cases[412].next?.is_counted == false
}

test "the book opens at the case's hearing, and shows the new lawyer's engagements" {
  var diary = small_diary()
  book(edit diary, 412, span(jan(26), 1000, 1030))
  book(edit diary, 420, span(jan(12), 1000, 1030))
  expect engage(edit diary, :quill, span(jan(27), 900, 1700))
  expect engage(edit diary, :pike, span(jan(27), 900, 1700))
  tab = open_with(diary)
  tab.type(line, "counsel 412 quill")
  if each(false, true) { tab.press("enter") }
  expect on_day(tab, "Tue Jan 26", "li") == ["10:00 Hartley 412 30m"]
  expect on_day(tab, "Wed Jan 27", ".note") == ["Ms. Quill on leave"]
}
